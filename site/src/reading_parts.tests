import test_tabs { css }
import ./driving { correct, play, play_cycles, start_watch }

with test_tabs

test "the latest readings are listed newest first, each with its verdict" {
  tab = start_watch()
  play(tab, [(1s, "f"), (4s, "space"), (12s, "m"), (1s, "space"), (4s, "space")])
  expect tab.texts(css(".latest .name")) == ["Fold", "Tape", "Fill", "Fold"]
  expect tab.texts(css(".latest b")) == ["4.00 s", "1.00 s", "12.00 s", "5.00 s"]
  expect tab.texts(css(".latest .badge")) == ["Counted", "Missed tap", "Missed tap", "Fumble"]
}

test "a late tap can be owned up to afterward, and the keys still work" {
  tab = start_watch()
  play_cycles(tab, [10s])
  correct(tab, "Fold in cycle 1", "I missed the tap at its end")
  expect tab.texts(css(".latest .badge")) == ["Counted", "Missed tap", "Missed tap"]
  play(tab, [(0s, "z"), (4s, "space")])
  expect tab.texts(css(".latest .badge")) == ["Counted", "Counted", "Counted", "Counted"]
  expect not tab.is_visible("Leave it out")
}

test "a double tap is pointed out, and counts until it's left out" {
  tab = start_watch()
  play_cycles(tab, [2s, 2s, 2s])
  tab.press("space")
  expect tab.texts(css(".latest .badge"))[0] == "Counted, unusual"
  warning = "The averages include 1 unusual reading. Check under Readings."
  expect tab.is_visible(warning)
  correct(tab, "Fold in cycle 4", "Leave it out")
  expect tab.texts(css(".meters .count"))[0] == "3 counted" and not tab.is_visible(warning)
}
