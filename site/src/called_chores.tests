// An interruption that's called a chore afterward.
import test_tabs { BrowserTab, css, wait }
import ./driving {
  call_it, choose_worker, correct, download_csv, listed_readings, observed_and_standard, play,
  save_and_open_elsewhere, start_saved,
}
import ./rules/samples { day, day_and_night, fetching, fold_and_fill, night }

with test_tabs

const tap_items: List<Text> = ["I missed the tap at its start", "I missed the tap at its end"]

fn interrupt_once() -> BrowserTab {
  tab = start_saved(fold_and_fill())
  play(tab, [(4s, "space"), (3s, "i"), (40s, "i"), (5s, "space"), (0s, "s")])
  tab
}

fn menu_of(tab: BrowserTab, reading: Str) -> List<Text> {
  tab.click("Correct {reading}")
  items = tab.texts(css("[role=menuitem]"))
  tab.press("escape")
  items
}

// Returns the lines of "Every second accounted for", and turns to the stopwatch.
fn ledger(tab: BrowserTab) -> List<Text> {
  tab.click("Results")
  lines = tab.texts(css(".ledger dd"))
  tab.click("Stopwatch")
  lines
}

test "an interruption that's called a chore is in the standard, the drawings and the CSV file" {
  tab = interrupt_once()
  too_low = "This is too low, since it has no time yet for “Fetch”."
  tab.click("Results")
  expect tab.is_visible("13.80 s per piece") and tab.is_visible(too_low)

  tab.click(each("Stopwatch", "Readings"))
  call_it(tab, "Fetch")
  tab.click("Results")
  expect tab.is_visible("16.10 s per piece") and not tab.is_visible(too_low)
  expect tab.is_visible("“Fetch” needs 2 more readings, about 40 cycles.")
  expect tab.attribute(css(".lane .color-chore"), "data-tip") == "Fetch: 40.00 s · Counted"
  expect tab.attribute(css(".strip.color-chore circle"), "data-tip") == "Cycle 1: 40.00 s · Counted"
  expect ledger(tab) == ["12.00 s", "40.00 s", "0.00 s", "0.00 s", "52.00 s"]
  expect download_csv(tab)[3] == "3,1,Fetch,40.00,Counted,Worker 1"
}

test "calling an interruption a chore can be undone, redone, reloaded and saved" {
  tab = interrupt_once()
  call_it(tab, "Fetch")
  play(tab, [(1h, "z")])
  expect observed_and_standard(tab) == ["52.00 s", "13.80 s"]
  play(tab, [(1h, "y")])
  expect observed_and_standard(tab) == ["52.00 s", "16.10 s"]

  tab.reload()
  for opened in [tab, save_and_open_elsewhere(tab)] {
    expect listed_readings(opened)[2] == "Fetch 40.00 Counted"
    expect observed_and_standard(opened) == ["52.00 s", "16.10 s"]
  }
}

test "an interruption that's called a chore has a chore's menu, and can be left out" {
  tab = interrupt_once()
  call_it(tab, "Fetch")
  expect menu_of(tab, "Fetch in cycle 1") == tap_items + ["It was a fumble", "Leave it out"]
  correct(tab, "Fetch in cycle 1", "Leave it out")
  expect observed_and_standard(tab) == ["52.00 s", "13.80 s"]
  expect ledger(tab) == ["12.00 s", "0.00 s", "40.00 s", "0.00 s", "52.00 s"]
}

test "an interruption's menu offers a chore that was added since, and not one that's removed" {
  tab = interrupt_once()
  tab.click("Job")
  tab.type("New chore", "Change tape")
  tab.type("Pieces per new chore", "50")
  for control in ["Add chore", "Remove Fetch", "Readings"] { tab.click(control) }
  expect menu_of(tab, "Interruption in cycle 1") == tap_items + ["It was a chore: Change tape"]
  call_it(tab, "Change tape")
  expect observed_and_standard(tab) == ["52.00 s", "14.72 s"]
}

test "an interruption's menu doesn't offer the chore that it broke into" {
  var study = fold_and_fill()
  study.job.add("Change tape", :chore(50))
  tab = start_saved(study)
  play(tab, [
    (4s, "space"), (3s, "1"), (10s, "i"), (50s, "i"),
    (22s, "1"), (5s, "space"), (0s, "s"),
  ])
  expect observed_and_standard(tab) == ["94.00 s", "15.64 s"]
  expect menu_of(tab, "Interruption in cycle 1") == tap_items + ["It was a chore: Change tape"]
  call_it(tab, "Change tape")
  expect observed_and_standard(tab) == ["94.00 s", "16.79 s"]
  expect listed_readings(tab).filter(it => it.starts_with("Fetch")) == ["Fetch 32.00 Counted"]
}

test "an interruption can be called a chore as the watch runs, unless it's under way or cut short" {
  tab = start_saved(fold_and_fill())
  play(tab, [(4s, "space"), (3s, "i")])
  tab.click("Readings")
  expect menu_of(tab, "Interruption in cycle 1") == ["I missed the tap at its start"]
  tab.click("Stopwatch")
  play(tab, [(40s, "i")])
  wait(2s)
  call_it(tab, "Fetch")
  play(tab, [(3s, "space"), (1s, "i"), (5s, "s")])
  expect listed_readings(tab)[1..3] == ["Fill 8.00 Counted", "Fetch 40.00 Counted"]
  expect observed_and_standard(tab) == ["58.00 s", "16.10 s"]
  expect menu_of(tab, "Interruption in cycle 2") == ["I missed the tap at its start"]
}

test "an interruption that's called a chore is rated at its own worker's pace for that chore" {
  var study = day_and_night()
  study.crew.set_pace(day, 100)
  study.crew.set_task_pace(night, fetching, 50)
  tab = start_saved(study)
  play(tab, [(4s, "space"), (8s, "space"), (0s, "1"), (32s, "1"), (0s, "s")])
  choose_worker(tab, "Night")
  play(tab, [(0s, "space"), (5s, "space"), (2s, "i"), (128s, "i"), (8s, "space"), (0s, "s")])
  expect observed_and_standard(tab) == ["187.00 s", "15.64 s"]

  choose_worker(tab, "Day")
  call_it(tab, "Fetch", cycle: 3)
  tab.click("Results")
  expect tab.is_visible("16.56 s per piece")
  average_and_count = css(".spreads tbody tr:last-child > :is(:nth-child(3), :nth-child(6))")
  expect tab.texts(average_and_count) == ["80.00 s", "2"]
  expect tab.texts(css(".tally dl > :first-child dd")) == ["44.00 s", "143.00 s"]
}

test "an interruption just after M counts as a chore, until its start is marked as missed" {
  tab = start_saved(fold_and_fill())
  play(tab, [
    (4s, "space"), (38s, "m"), (1s, "i"), (10s, "i"),
    (3s, "space"), (8s, "space"), (0s, "s"),
  ])
  call_it(tab, "Fetch", cycle: 2)
  expect listed_readings(tab)[3] == "Fetch 10.00 Counted"
  expect observed_and_standard(tab)[1] == "14.38 s"
  correct(tab, "Fetch in cycle 2", "I missed the tap at its start")
  expect observed_and_standard(tab)[1] == "13.80 s"
}
