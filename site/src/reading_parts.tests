import test_tabs { BrowserTab, css, wait }
import ./driving {
  choose_worker, listed_readings, notice_fetch_late, observed_and_standard, open_elsewhere, play,
  play_cycles, start_saved, start_watch,
}
import ./rules/samples { day, day_and_night, fold_and_fill, night }
import ./rules/study { Study }

with test_tabs

test "the latest readings are listed newest first, each with its verdict" {
  tab = start_watch()
  play(tab, [(1, "f"), (4, "space"), (12, "m"), (1, "space"), (4, "space")])
  expect tab.texts(css(".latest .name")) == ["Fold", "Tape", "Fill", "Fold"]
  expect tab.texts(css(".latest b")) == ["4.00 s", "1.00 s", "12.00 s", "5.00 s"]
  expect tab.texts(css(".latest .badge")) == ["Counted", "Missed tap", "Missed tap", "Fumble"]
}

test "a late tap can be owned up to afterward, and the keys still work" {
  tab = start_watch()
  play_cycles(tab, [10])
  tab.click("Correct Fold in cycle 1")
  tab.click("I missed the tap at its end")
  expect tab.texts(css(".latest .badge")) == ["Counted", "Missed tap", "Missed tap"]
  play(tab, [(0, "z"), (4, "space")])
  expect tab.texts(css(".latest .badge")) == ["Counted", "Counted", "Counted", "Counted"]
  expect not tab.is_visible("Leave it out")
}

test "a double tap is pointed out, and counts until it's left out" {
  tab = start_watch()
  play_cycles(tab, [2, 2, 2])
  tab.press("space")
  expect tab.texts(css(".latest .badge"))[0] == "Counted, unusual"
  warning = "The averages include 1 unusual reading. Check under Readings."
  expect tab.is_visible(warning)
  tab.click("Correct Fold in cycle 4")
  tab.click("Leave it out")
  expect tab.texts(css(".meters .count"))[0] == "3 counted" and not tab.is_visible(warning)
}

test "a chore that's begun three seconds after M was noticed late, and doesn't count" {
  tab = notice_fetch_late(3s)
  expect listed_readings(tab).filter(it => it.ends_with("Missed tap"))
    == ["Fill 36.00 Missed tap", "Fold 7.00 Missed tap", "Fetch 10.00 Missed tap"]
  expect observed_and_standard(tab) == ["113.00 s", "13.80 s"]
}

test "a chore that's begun any later after M counts" {
  expect observed_and_standard(notice_fetch_late(3010ms)) == ["113.01 s", "12.94 s"]
}

test "a chore that was on time after all counts, and the steps beside M still don't" {
  tab = notice_fetch_late(3s)
  for control in ["Correct Fetch in cycle 3", "The tap at its start was on time"] {
    tab.click(control)
  }

  expect listed_readings(tab)[4..7]
    == ["Fill 36.00 Missed tap", "Fold 7.00 Missed tap", "Fetch 10.00 Counted"]
  expect observed_and_standard(tab) == ["113.00 s", "12.94 s"]
}

test "M still makes a chore late after a reload, but not once it's undone" {
  is_undone = each(false, true)
  tab = start_saved(fold_and_fill())
  play(tab, [(4, "m")])
  if is_undone { tab.press("z") } else { tab.reload() }
  play(tab, [(1, "1"), (2, "1")])
  expect tab.texts(css(".latest .badge"))[0] == if is_undone { "Counted" } else { "Missed tap" }
}

test "a chore's missed start can be marked afterward, undone, reloaded and saved" {
  tab = start_saved(fold_and_fill())
  play(tab, [(34, "1"), (10, "1"), (2, "space"), (6, "space"), (0, "s")])
  for control in ["Correct Fetch in cycle 1", "I missed the tap at its start"] {
    tab.click(control)
  }

  marked = listed_readings(tab)
  expect marked[..3] == ["Fold 36.00 Missed tap", "Fetch 10.00 Missed tap", "Fill 6.00 Counted"]

  play(tab, [(3600, "z")])
  expect listed_readings(tab)[..2] == ["Fold 36.00 Counted", "Fetch 10.00 Counted"]
  play(tab, [(3600, "y")])

  tab.reload()
  for control in ["Study", "Save as a file"] { tab.click(control) }
  for opened in [tab, open_elsewhere(tab.downloads()[0].body)] {
    expect listed_readings(opened) == marked and observed_and_standard(opened) == ["52.00 s"]
  }
}

test "an interruption's missed start excludes the step, and it stays set aside" {
  tab = start_saved(fold_and_fill())
  play(tab, [(34, "i"), (10, "i"), (2, "space"), (6, "space"), (0, "s")])
  tab.click("Correct Interruption in cycle 1")
  tab.click("I missed the tap at its start")
  expect listed_readings(tab)[..3]
    == ["Fold 36.00 Missed tap", "Interruption 10.00 Set aside", "Fill 6.00 Counted"]
  expect observed_and_standard(tab) == ["52.00 s"]
}

test "an interruption's start can be marked while it lasts, and a step's can't" {
  tab = start_saved(fold_and_fill())
  play(tab, [(1, "1"), (2, "i")])
  for control in ["Readings", "Correct Fold in cycle 1"] { tab.click(control) }
  expect tab.is_visible("Leave it out") and not tab.is_visible("I missed the tap at its start")
  tab.press("escape")
  tab.click("Correct Interruption in cycle 1")
  tab.click("I missed the tap at its start")
  expect listed_readings(tab)
    == ["Fold 1.00 Under way", "Fetch 2.00 Missed tap", "Interruption 0.00 Set aside"]
}

test "the tap between two chores has one mark, which either menu can take back" {
  var study = fold_and_fill()
  study.job.add("Tape", :chore(50))
  tab = start_saved(study)
  play(tab, [(2, "1"), (5, "2"), (7, "2"), (2, "space"), (0, "s")])
  for control in ["Correct Tape in cycle 1", "I missed the tap at its start"] { tab.click(control) }
  expect listed_readings(tab)[..3]
    == ["Fold 4.00 Counted", "Fetch 5.00 Missed tap", "Tape 7.00 Missed tap"]
  for control in ["Correct Fetch in cycle 1", "The tap at its end was on time"] {
    tab.click(control)
  }

  expect listed_readings(tab)[..3]
    == ["Fold 4.00 Counted", "Fetch 5.00 Counted", "Tape 7.00 Counted"]
}

fn correct(tab: BrowserTab, reading: Str, item: Str) {
  tab.click("Correct {reading}")
  tab.click(item)
}

fn missed_readings(tab: BrowserTab) -> List<Text> {
  listed_readings(tab).filter_map(it => it.strip_suffix(" Missed tap").map(rest => "{rest}"))
}

// The worker leaves after 8 seconds of Fill, and that's noticed 30 seconds late.
fn notice_late_with_space(key: Str) -> BrowserTab {
  tab = start_saved(fold_and_fill())
  play(tab, [(4, "space"), (38, "space"), (0, key), (10, key), (4, "space"), (8, "space")])
  tab.press("s")
  tab
}

const beside_both_taps: List<Text> = ["Fill 38.00", "Fold 4.00", "Fetch 10.00"]

test "a step's end and a chore's start that go together are marked together, from either menu" {
  tab = notice_late_with_space("1")
  if each(true, false) {
    correct(tab, "Fetch in cycle 2", "I missed the tap at its start")
  } else {
    correct(tab, "Fill in cycle 1", "I missed the tap at its end")
  }

  expect missed_readings(tab) == beside_both_taps
  tab.reload()
  expect missed_readings(tab) == beside_both_taps
  tab.click("Results")
  expect tab.is_visible("13.80 s per piece")
  expect tab.is_visible("This is too low, since it has no time yet for “Fetch”.")
}

test "taps that go together are taken back together, by one Undo or from either menu" {
  tab = notice_late_with_space("1")
  counted = listed_readings(tab)
  correct(tab, "Fetch in cycle 2", "I missed the tap at its start")
  expect missed_readings(tab) == beside_both_taps
  match each(1..=3) {
    1 => tab.press("z")
    2 => correct(tab, "Fetch in cycle 2", "The tap at its start was on time")
    else => correct(tab, "Fill in cycle 1", "The tap at its end was on time")
  }

  expect listed_readings(tab) == counted
}

test "an interruption's start and a step's end go together too, even in a saved file" {
  tab = notice_late_with_space("i")
  for control in ["Study", "Save as a file"] { tab.click(control) }
  for opened in [tab, open_elsewhere(tab.downloads()[0].body)] {
    opened.click("Stopwatch")
    correct(opened, "Interruption in cycle 2", "I missed the tap at its start")
    expect missed_readings(opened) == ["Fill 38.00", "Fold 4.00"]
  }
}

test "taps go together up to three seconds apart, and no further" {
  (gap, standard) = each((3s, "13.80 s"), (3010ms, "31.05 s"))
  tab = start_saved(fold_and_fill())
  play(tab, [(4, "space"), (38, "space")])
  wait(gap)
  play(tab, [(0, "1"), (10, "1"), (1, "space"), (8, "space"), (0, "s")])
  correct(tab, "Fetch in cycle 2", "I missed the tap at its start")
  expect observed_and_standard(tab)[1] == standard
}

test "a start doesn't go with a step's end once an interruption has come between them" {
  tab = start_saved(fold_and_fill())
  play(tab, [(4, "space"), (1, "i"), (1, "1"), (30, "1"), (7, "space"), (0, "s")])
  correct(tab, "Fetch in cycle 1", "I missed the tap at its start")
  expect missed_readings(tab) == ["Fetch 30.00"]
  expect listed_readings(tab)[..2] == ["Fold 4.00 Counted", "Fill 8.00 Counted"]
}

fn interrupt_once() -> BrowserTab {
  tab = start_saved(fold_and_fill())
  play(tab, [(4, "space"), (3, "i"), (40, "i"), (5, "space"), (0, "s")])
  tab
}

fn call_it(tab: BrowserTab, chore: Str, cycle: Int = 1) {
  tab.click("Correct Interruption in cycle {cycle}")
  tab.click("It was a chore: {chore}")
}

fn menu_of(tab: BrowserTab, reading: Str) -> List<Text> {
  tab.click("Correct {reading}")
  items = tab.texts(css("[role=menuitem]"))
  tab.press("escape")
  items
}

const tap_items: List<Text> = ["I missed the tap at its start", "I missed the tap at its end"]

// Returns the lines of "Every second accounted for", and turns to the stopwatch.
fn ledger(tab: BrowserTab) -> List<Text> {
  tab.click("Results")
  lines = tab.texts(css(".ledger dd"))
  tab.click("Stopwatch")
  lines
}

test "an interruption that's called a chore is in the standard, the drawings and the CSV file" {
  tab = interrupt_once()
  too_low = "This is too low, since it has no time yet for “Fetch”."
  tab.click("Results")
  expect tab.is_visible("13.80 s per piece") and tab.is_visible(too_low)

  tab.click(each("Stopwatch", "Readings"))
  call_it(tab, "Fetch")
  tab.click("Results")
  expect tab.is_visible("16.10 s per piece") and not tab.is_visible(too_low)
  expect tab.is_visible("“Fetch” needs 2 more readings, about 40 cycles.")
  expect tab.attribute(css(".lane .color-chore"), "data-tip") == "Fetch: 40.00 s · Counted"
  expect tab.attribute(css(".strip.color-chore circle"), "data-tip") == "Cycle 1: 40.00 s · Counted"
  expect ledger(tab) == ["12.00 s", "40.00 s", "0.00 s", "0.00 s", "52.00 s"]

  for control in ["Readings", "Download all as CSV"] { tab.click(control) }
  text = tab.downloads()[0].text()
  expect text.lines()[3] == "3,1,Fetch,40.00,Counted,Worker 1"
}

test "calling an interruption a chore can be undone, redone, reloaded and saved" {
  tab = interrupt_once()
  call_it(tab, "Fetch")
  play(tab, [(3600, "z")])
  expect observed_and_standard(tab) == ["52.00 s", "13.80 s"]
  play(tab, [(3600, "y")])
  expect observed_and_standard(tab) == ["52.00 s", "16.10 s"]

  tab.reload()
  for control in ["Study", "Save as a file"] { tab.click(control) }
  for opened in [tab, open_elsewhere(tab.downloads()[0].body)] {
    expect listed_readings(opened)[2] == "Fetch 40.00 Counted"
    expect observed_and_standard(opened) == ["52.00 s", "16.10 s"]
  }
}

test "an interruption that's called a chore has a chore's menu, and can be left out" {
  tab = interrupt_once()
  call_it(tab, "Fetch")
  expect menu_of(tab, "Fetch in cycle 1") == tap_items + ["It was a fumble", "Leave it out"]
  for control in ["Correct Fetch in cycle 1", "Leave it out"] { tab.click(control) }
  expect observed_and_standard(tab) == ["52.00 s", "13.80 s"]
  expect ledger(tab) == ["12.00 s", "0.00 s", "40.00 s", "0.00 s", "52.00 s"]
}

test "an interruption's menu offers a chore that was added since, and not one that's removed" {
  tab = interrupt_once()
  tab.click("Job")
  tab.type("New chore", "Change tape")
  tab.type("Pieces per new chore", "50")
  for control in ["Add chore", "Remove Fetch", "Readings"] { tab.click(control) }
  expect menu_of(tab, "Interruption in cycle 1") == tap_items + ["It was a chore: Change tape"]
  call_it(tab, "Change tape")
  expect observed_and_standard(tab) == ["52.00 s", "14.72 s"]
}

test "an interruption's menu doesn't offer the chore that it broke into" {
  var study = fold_and_fill()
  study.job.add("Change tape", :chore(50))
  tab = start_saved(study)
  play(tab, [(4, "space"), (3, "1"), (10, "i"), (50, "i"), (22, "1"), (5, "space"), (0, "s")])
  expect observed_and_standard(tab) == ["94.00 s", "15.64 s"]
  expect menu_of(tab, "Interruption in cycle 1") == tap_items + ["It was a chore: Change tape"]
  call_it(tab, "Change tape")
  expect observed_and_standard(tab) == ["94.00 s", "16.79 s"]
  expect listed_readings(tab).filter(it => it.starts_with("Fetch")) == ["Fetch 32.00 Counted"]
}

test "an interruption can be called a chore as the watch runs, unless it's under way or cut short" {
  tab = start_saved(fold_and_fill())
  play(tab, [(4, "space"), (3, "i")])
  tab.click("Readings")
  expect menu_of(tab, "Interruption in cycle 1") == ["I missed the tap at its start"]
  tab.click("Stopwatch")
  play(tab, [(40, "i")])
  wait(2s)
  call_it(tab, "Fetch")
  play(tab, [(3, "space"), (1, "i"), (5, "s")])
  expect listed_readings(tab)[1..3] == ["Fill 8.00 Counted", "Fetch 40.00 Counted"]
  expect observed_and_standard(tab) == ["58.00 s", "16.10 s"]
  expect menu_of(tab, "Interruption in cycle 2") == ["I missed the tap at its start"]
}

test "an interruption that's called a chore is rated at its own worker's pace for that chore" {
  var study = day_and_night()
  study.crew.set_pace(day, 100)
  study.crew.set_task_pace(night, 3, 50)
  tab = start_saved(study)
  play(tab, [(4, "space"), (8, "space"), (0, "1"), (32, "1"), (0, "s")])
  choose_worker(tab, "Night")
  play(tab, [(0, "space"), (5, "space"), (2, "i"), (128, "i"), (8, "space"), (0, "s")])
  expect observed_and_standard(tab) == ["187.00 s", "15.64 s"]

  choose_worker(tab, "Day")
  call_it(tab, "Fetch", cycle: 3)
  tab.click("Results")
  expect tab.is_visible("16.56 s per piece")
  average_and_count = css(".spreads tbody tr:last-child > :is(:nth-child(3), :nth-child(6))")
  expect tab.texts(average_and_count) == ["80.00 s", "2"]
  expect tab.texts(css(".tally dl > :first-child dd")) == ["44.00 s", "143.00 s"]
}

test "an interruption just after M counts as a chore, until its start is marked as missed" {
  tab = start_saved(fold_and_fill())
  play(tab, [(4, "space"), (38, "m"), (1, "i"), (10, "i"), (3, "space"), (8, "space"), (0, "s")])
  call_it(tab, "Fetch", cycle: 2)
  expect listed_readings(tab)[3] == "Fetch 10.00 Counted"
  expect observed_and_standard(tab)[1] == "14.38 s"
  correct(tab, "Fetch in cycle 2", "I missed the tap at its start")
  expect observed_and_standard(tab)[1] == "13.80 s"
}

// A fetch of 40 seconds is taken for an interruption for its first 10.
fn split_trip(study: Study) -> BrowserTab {
  tab = start_saved(study)
  play(tab, [(4, "space"), (3, "i"), (10, "1"), (30, "1"), (5, "space"), (0, "s")])
  tab
}

const joined_trip: List<Text> = [
  "Fold 4.00 Counted",
  "Fill 8.00 Counted",
  "Fetch 40.00 Counted",
  "Fold 0.00 Unfinished",
]

test "an interruption joins the chore whose key ended it, and one Undo parts them" {
  tab = split_trip(fold_and_fill())
  parted = listed_readings(tab)
  expect parted.size == 5 and observed_and_standard(tab) == ["52.00 s", "15.53 s"]
  call_it(tab, "Fetch")
  expect observed_and_standard(tab) == ["52.00 s", "16.10 s"]
  expect tab.is_visible("“Fetch” needs 2 more readings, about 40 cycles.")

  tab.press("z")
  expect listed_readings(tab) == parted and observed_and_standard(tab) == ["52.00 s", "15.53 s"]
  tab.press("y")
  expect listed_readings(tab) == joined_trip
  expect observed_and_standard(tab) == ["52.00 s", "16.10 s"]
}

test "a joined trip is one reading in the CSV file, after a reload and in a saved file" {
  tab = split_trip(fold_and_fill())
  tab.click("Readings")
  call_it(tab, "Fetch")
  tab.click("Download all as CSV")
  text = tab.downloads()[0].text()
  expect text.lines()[3..]
    == ["3,1,Fetch,40.00,Counted,Worker 1", "4,2,Fold,0.00,Unfinished,Worker 1"]

  tab.reload()
  for control in ["Study", "Save as a file"] { tab.click(control) }
  for opened in [tab, open_elsewhere(tab.downloads()[1].body)] {
    expect listed_readings(opened) == joined_trip
    expect observed_and_standard(opened) == ["52.00 s", "16.10 s"]
  }
}

test "a joined trip's start is the interruption's, and goes with the same tap, if any" {
  (gap, fold, fill) = each((3010ms, "Counted", "8.01"), (3s, "Missed tap", "8.00"))
  tab = start_saved(fold_and_fill())
  play(tab, [(4, "space")])
  wait(gap)
  play(tab, [(0, "i"), (10, "1"), (30, "1"), (5, "space"), (0, "s")])
  call_it(tab, "Fetch")
  correct(tab, "Fetch in cycle 1", "I missed the tap at its start")
  expect listed_readings(tab)[..3]
    == ["Fold 4.00 {fold}", "Fill {fill} Missed tap", "Fetch 40.00 Missed tap"]
}

test "a trip can be joined while it's under way, and then finished or cut short" {
  tab = start_saved(fold_and_fill())
  play(tab, [(4, "space"), (3, "i"), (10, "1")])
  wait(2s)
  call_it(tab, "Fetch")
  expect tab.texts(css(".face p")) == ["Fetch", "12.0", "Then back to: Fill"]
  if each(true, false) {
    play(tab, [(28, "1"), (5, "space"), (0, "s")])
    expect listed_readings(tab) == joined_trip
  } else {
    play(tab, [(28, "s")])
    expect listed_readings(tab)[2..] == ["Fetch 40.00 Unfinished"]
  }
}

test "an interruption doesn't join a chore other than the one that it's called" {
  var study = fold_and_fill()
  study.job.add("Change tape", :chore(50))
  tab = split_trip(study)
  call_it(tab, "Change tape")
  expect listed_readings(tab)[2..4] == ["Change tape 10.00 Counted", "Fetch 30.00 Counted"]
  expect observed_and_standard(tab) == ["52.00 s", "15.76 s"]
}
