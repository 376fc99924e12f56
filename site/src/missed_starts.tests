// A chore or an interruption that was noticed late, and the tap at its start.
import test_tabs { css }
import ./driving {
  correct, listed_readings, notice_fetch_late, observed_and_standard, play, save_and_open_elsewhere,
  start_saved,
}
import ./rules/samples { fold_and_fill }

with test_tabs

test "a chore that's begun three seconds after M was noticed late, and doesn't count" {
  tab = notice_fetch_late(3s)
  expect listed_readings(tab).filter(it => it.ends_with("Missed tap"))
    == ["Fill 36.00 Missed tap", "Fold 7.00 Missed tap", "Fetch 10.00 Missed tap"]
  expect observed_and_standard(tab) == ["113.00 s", "13.80 s"]
}

test "a chore that's begun any later after M counts" {
  expect observed_and_standard(notice_fetch_late(3010ms)) == ["113.01 s", "12.94 s"]
}

test "a chore that was on time after all counts, and the steps beside M still don't" {
  tab = notice_fetch_late(3s)
  correct(tab, "Fetch in cycle 3", "The tap at its start was on time")
  expect listed_readings(tab)[4..7]
    == ["Fill 36.00 Missed tap", "Fold 7.00 Missed tap", "Fetch 10.00 Counted"]
  expect observed_and_standard(tab) == ["113.00 s", "12.94 s"]
}

test "M still makes a chore late after a reload, but not once it's undone" {
  is_undone = each(false, true)
  tab = start_saved(fold_and_fill())
  play(tab, [(4s, "m")])
  if is_undone { tab.press("z") } else { tab.reload() }
  play(tab, [(1s, "1"), (2s, "1")])
  expect tab.texts(css(".latest .badge"))[0] == if is_undone { "Counted" } else { "Missed tap" }
}

test "a chore's missed start can be marked afterward, undone, reloaded and saved" {
  tab = start_saved(fold_and_fill())
  play(tab, [(34s, "1"), (10s, "1"), (2s, "space"), (6s, "space"), (0s, "s")])
  correct(tab, "Fetch in cycle 1", "I missed the tap at its start")
  marked = listed_readings(tab)
  expect marked[..3] == ["Fold 36.00 Missed tap", "Fetch 10.00 Missed tap", "Fill 6.00 Counted"]

  play(tab, [(1h, "z")])
  expect listed_readings(tab)[..2] == ["Fold 36.00 Counted", "Fetch 10.00 Counted"]
  play(tab, [(1h, "y")])

  tab.reload()
  for opened in [tab, save_and_open_elsewhere(tab)] {
    expect listed_readings(opened) == marked and observed_and_standard(opened) == ["52.00 s"]
  }
}

test "an interruption's missed start excludes the step, and it stays set aside" {
  tab = start_saved(fold_and_fill())
  play(tab, [(34s, "i"), (10s, "i"), (2s, "space"), (6s, "space"), (0s, "s")])
  correct(tab, "Interruption in cycle 1", "I missed the tap at its start")
  expect listed_readings(tab)[..3]
    == ["Fold 36.00 Missed tap", "Interruption 10.00 Set aside", "Fill 6.00 Counted"]
  expect observed_and_standard(tab) == ["52.00 s"]
}

test "an interruption's start can be marked while it lasts, and a step's can't" {
  tab = start_saved(fold_and_fill())
  play(tab, [(1s, "1"), (2s, "i")])
  for control in ["Readings", "Correct Fold in cycle 1"] { tab.click(control) }
  expect tab.is_visible("Leave it out") and not tab.is_visible("I missed the tap at its start")
  tab.press("escape")
  correct(tab, "Interruption in cycle 1", "I missed the tap at its start")
  expect listed_readings(tab)
    == ["Fold 1.00 Under way", "Fetch 2.00 Missed tap", "Interruption 0.00 Set aside"]
}

test "the tap between two chores has one mark, which either menu can take back" {
  var study = fold_and_fill()
  study.job.add("Tape", :chore(50))
  tab = start_saved(study)
  play(tab, [(2s, "1"), (5s, "2"), (7s, "2"), (2s, "space"), (0s, "s")])
  correct(tab, "Tape in cycle 1", "I missed the tap at its start")
  expect listed_readings(tab)[..3]
    == ["Fold 4.00 Counted", "Fetch 5.00 Missed tap", "Tape 7.00 Missed tap"]
  correct(tab, "Fetch in cycle 1", "The tap at its end was on time")
  expect listed_readings(tab)[..3]
    == ["Fold 4.00 Counted", "Fetch 5.00 Counted", "Tape 7.00 Counted"]
}
