// An interruption that's called the chore whose key ended it, so that the two become one reading.
import test_tabs { BrowserTab, css, wait }
import ./driving {
  call_it, correct, download_csv, listed_readings, observed_and_standard, play,
  save_and_open_elsewhere, start_saved,
}
import ./rules/samples { fold_and_fill }
import ./rules/study { Study }

with test_tabs

const joined_trip: List<Text> = [
  "Fold 4.00 Counted",
  "Fill 8.00 Counted",
  "Fetch 40.00 Counted",
  "Fold 0.00 Unfinished",
]

// A fetch of 40 seconds is taken for an interruption for its first 10.
fn split_trip(study: Study) -> BrowserTab {
  tab = start_saved(study)
  play(tab, [(4s, "space"), (3s, "i"), (10s, "1"), (30s, "1"), (5s, "space"), (0s, "s")])
  tab
}

test "an interruption joins the chore whose key ended it, and one Undo parts them" {
  tab = split_trip(fold_and_fill())
  parted = listed_readings(tab)
  expect parted.size == 5 and observed_and_standard(tab) == ["52.00 s", "15.53 s"]
  call_it(tab, "Fetch")
  expect observed_and_standard(tab) == ["52.00 s", "16.10 s"]
  expect tab.is_visible("“Fetch” needs 2 more readings, about 40 cycles.")

  tab.press("z")
  expect listed_readings(tab) == parted and observed_and_standard(tab) == ["52.00 s", "15.53 s"]
  tab.press("y")
  expect listed_readings(tab) == joined_trip
  expect observed_and_standard(tab) == ["52.00 s", "16.10 s"]
}

test "a joined trip is one reading in the CSV file, after a reload and in a saved file" {
  tab = split_trip(fold_and_fill())
  tab.click("Readings")
  call_it(tab, "Fetch")
  expect download_csv(tab)[3..]
    == ["3,1,Fetch,40.00,Counted,Worker 1", "4,2,Fold,0.00,Unfinished,Worker 1"]

  tab.reload()
  for opened in [tab, save_and_open_elsewhere(tab)] {
    expect listed_readings(opened) == joined_trip
    expect observed_and_standard(opened) == ["52.00 s", "16.10 s"]
  }
}

test "a joined trip's start is the interruption's, and goes with the same tap, if any" {
  (gap, fold, fill) = each((3010ms, "Counted", "8.01"), (3s, "Missed tap", "8.00"))
  tab = start_saved(fold_and_fill())
  play(tab, [(4s, "space")])
  play(tab, [(gap, "i"), (10s, "1"), (30s, "1"), (5s, "space"), (0s, "s")])
  call_it(tab, "Fetch")
  correct(tab, "Fetch in cycle 1", "I missed the tap at its start")
  expect listed_readings(tab)[..3]
    == ["Fold 4.00 {fold}", "Fill {fill} Missed tap", "Fetch 40.00 Missed tap"]
}

test "a trip can be joined while it's under way, and then finished or cut short" {
  tab = start_saved(fold_and_fill())
  play(tab, [(4s, "space"), (3s, "i"), (10s, "1")])
  wait(2s)
  call_it(tab, "Fetch")
  expect tab.texts(css(".face p")) == ["Fetch", "12.0", "Then back to: Fill"]
  if each(true, false) {
    play(tab, [(28s, "1"), (5s, "space"), (0s, "s")])
    expect listed_readings(tab) == joined_trip
  } else {
    play(tab, [(28s, "s")])
    expect listed_readings(tab)[2..] == ["Fetch 40.00 Unfinished"]
  }
}

test "an interruption doesn't join a chore other than the one that it's called" {
  var study = fold_and_fill()
  study.job.add("Change tape", :chore(50))
  tab = split_trip(study)
  call_it(tab, "Change tape")
  expect listed_readings(tab)[2..4] == ["Change tape 10.00 Counted", "Fetch 30.00 Counted"]
  expect observed_and_standard(tab) == ["52.00 s", "15.76 s"]
}
