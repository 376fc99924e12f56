import test_tabs { css, open_tab }
import ./driving { play, play_cycles, start_watch }

with test_tabs

test "the step that varies is the one that needs more readings" {
  tab = start_watch()
  play_cycles(tab, [11, 9, 10, 11, 9])
  expect tab.texts(css(".advice :is(h2, p)"))
    == ["Watch 13 more cycles", "“Fill” and “Fetch cartons” need more readings."]
  expect tab.texts(css(".meters .count")) == ["5 counted", "5 counted", "5 counted", "0 counted"]
  expect tab.texts(css(".meters .badge")) == ["Enough", "13 more", "Enough", "3 more"]
  expect tab.attribute(css(".meters li:nth-of-type(2) .track span"), "style") == "width: 27%;"
}

test "a steady job is trusted once its chore has been timed too" {
  tab = start_watch()
  play_cycles(tab, [2, 2, 2, 2])
  expect tab.is_visible("Watch 1 more cycle")
  play_cycles(tab, [2])
  expect tab.is_visible("Keep watching for chores")
  for _ in 0..3 { play(tab, [(0, "1"), (5, "1")]) }
  expect tab.is_visible("You've watched enough")
  expect tab.is_visible("Every step's average is within ±5%, at 95% confidence.")
}

test "the example has had a fumble and a missed tap, and can be carried on" {
  tab = open_tab("/")
  tab.click("Try the example")
  tab.click("Stopwatch")
  play(tab, [(0, "space"), (6, "space")])
  expect tab.texts(css(".meters .count")) == [15, 14, 13, 12, 14, 3, 1].map(it => "{it} counted")
}
