import test_tabs { css }
import ./driving {
  listed_readings, notice_fetch_late, observed_and_standard, play, play_cycles, start_watch,
}

with test_tabs

test "the latest readings are listed newest first, each with its verdict" {
  tab = start_watch()
  play(tab, [(1, "f"), (4, "space"), (12, "m"), (1, "space"), (4, "space")])
  expect tab.texts(css(".latest .name")) == ["Fold", "Tape", "Fill", "Fold"]
  expect tab.texts(css(".latest b")) == ["4.00 s", "1.00 s", "12.00 s", "5.00 s"]
  expect tab.texts(css(".latest .badge")) == ["Counted", "Missed tap", "Missed tap", "Fumble"]
}

test "a late tap can be owned up to afterward, and the keys still work" {
  tab = start_watch()
  play_cycles(tab, [10])
  tab.click("Correct Fold in cycle 1")
  tab.click("I missed the tap at its end")
  expect tab.texts(css(".latest .badge")) == ["Counted", "Missed tap", "Missed tap"]
  play(tab, [(0, "z"), (4, "space")])
  expect tab.texts(css(".latest .badge")) == ["Counted", "Counted", "Counted", "Counted"]
  expect not tab.is_visible("Leave it out")
}

test "a double tap is pointed out, and counts until it's left out" {
  tab = start_watch()
  play_cycles(tab, [2, 2, 2])
  tab.press("space")
  expect tab.texts(css(".latest .badge"))[0] == "Counted, unusual"
  warning = "The averages include 1 unusual reading. Check under Readings."
  expect tab.is_visible(warning)
  tab.click("Correct Fold in cycle 4")
  tab.click("Leave it out")
  expect tab.texts(css(".meters .count"))[0] == "3 counted" and not tab.is_visible(warning)
}

test "Space picks a correction from its menu, and doesn't end the step" {
  tab = start_watch()
  play(tab, [(4, "space")])
  tab.press_in("Correct Fold in cycle 1", "enter")
  tab.press("space")
  expect tab.texts(css(".doing")) == ["Fill"]
  expect tab.texts(css(".latest .badge")) == ["Missed tap"]
}

test "a chore that's begun three seconds after M was noticed late, and doesn't count" {
  tab = notice_fetch_late(3s)
  expect listed_readings(tab).filter(it => it.ends_with("Missed tap"))
    == ["Fill 36.00 Missed tap", "Fold 7.00 Missed tap", "Fetch 10.00 Missed tap"]
  expect observed_and_standard(tab) == ["113.00 s", "13.80 s"]
}

test "a chore that's begun any later after M counts" {
  expect observed_and_standard(notice_fetch_late(3010ms)) == ["113.01 s", "12.94 s"]
}
