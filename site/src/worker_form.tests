import test_tabs { BrowserTab, css }
import ./driving {
  enter, listed_readings, open_saved, play, save_and_open_elsewhere, set_up_job, start_saved,
}
import ./rules/samples { day, day_and_night, night, uneven_runs }

with test_tabs

fn names(tab: BrowserTab) -> List<Text> {
  List.filled_by(
    tab.count(css("div.worker")),
    at => tab.value(css("div.worker:nth-of-type({at + 1}) > input")),
  )
}

fn reasons(tab: BrowserTab) -> List<Text> { tab.texts(css(".workers [role=alert]")) }

test "a study begins with Worker 1, and names are trimmed and kept" {
  tab = set_up_job()
  expect names(tab) == ["Worker 1"] and tab.is_disabled("Remove Worker 1")
  enter(tab, "Name of Worker 1", " day\u{a0}")
  enter(tab, "Name of day", "Day")
  enter(tab, "New worker", "  Night ")
  expect reasons(tab).is_empty() and tab.value("New worker") == ""
  tab.reload()
  expect names(tab) == ["Day", "Night"]
}

test "a blank name, or another's in any capitals, is refused with a reason" {
  field = each("New worker", "Name of Night")
  (typed, reason) = each(
    ("", "A worker needs a name."),
    (" \u{3000}", "A worker needs a name."),
    (" day ", "Another worker has that name."),
    ("ZOË", "Another worker has that name."),
  )
  tab = open_saved(day_and_night())
  enter(tab, "New worker", "Zoë")
  enter(tab, field, typed)
  expect names(tab) == ["Day", "Night", "Zoë"] and reasons(tab) == [reason]
  enter(tab, field, "Late")
  expect names(tab).has("Late") and reasons(tab).is_empty()
}

test "a tenth worker is refused, until another is removed" {
  tab = open_saved(day_and_night())
  for number in 3..=10 { enter(tab, "New worker", "Temp {number}") }
  expect names(tab).size == 9 and reasons(tab) == ["A study can have up to 9 workers."]
  tab.click("Remove Temp 4")
  expect reasons(tab).is_empty()
  tab.click("Add worker")
  expect names(tab)[2..] == [3, 5, 6, 7, 8, 9, 10].map(it => "Temp {it}")
}

test "only a worker with no readings can be removed, and that clears Undo and Redo" {
  tab = start_saved(day_and_night())
  play(tab, [(2s, "space"), (1s, "z")])
  expect not tab.is_disabled("Undo") and not tab.is_disabled("Redo")
  tab.click("Job")
  expect tab.is_disabled("Remove Day")
  tab.click("Remove Night")
  expect names(tab) == ["Day"]
  tab.click("Stopwatch")
  expect tab.is_disabled("Undo") and tab.is_disabled("Redo")
}

test "a worker who's typed and not added is pointed out" {
  tab = open_saved(day_and_night())
  tab.type("New worker", "Late")
  tab.click("Stopwatch")
  expect tab.is_visible("“Late” is typed under Job, but hasn't been added yet.")
  for control in ["Job", "Add worker"] { tab.click(control) }
  expect names(tab) == ["Day", "Night", "Late"]
}

test "a worker who's left out stays out after a reload and in a file, but not in a new study" {
  tab = open_saved(uneven_runs(night))
  for control in ["Job", "Leave out Night"] { tab.click(control) }
  tab.reload()
  for opened in [tab, save_and_open_elsewhere(tab)] {
    expect opened.is_visible("19.55 s per piece")
    expect opened.texts(css(".tally :is(h2, .badge)")) == ["Day", "Night", "Left out"]
    expect opened.texts(css(".ledger dd"))
      == ["24.00 s", "32.00 s", "80.00 s", "0.00 s", "136.00 s"]
    expect listed_readings(opened)[6..] == [
      "Fold 10.00 Worker left out",
      "Fill 10.00 Worker left out",
      "Fold 0.00 Unfinished",
      "Fetch 60.00 Worker left out",
    ]
    expect opened.is_visible("Watching: Night (left out)")
  }

  for control in ["Study", "New study of this job"] { tab.click(control) }
  expect names(tab) == ["Day", "Night"] and not tab.is_checked("Leave out Night")
  tab.click("Results")
  expect ["Day's pace", "Night's pace", "Night's pace for Fill"].map(it => tab.value(it))
    == ["100", "100", ""]

  tab.back()
  for control in ["Job", "Leave out Night", "Results"] { tab.click(control) }
  expect tab.is_visible("19.78 s per piece")
}

test "a left-out worker's other readings keep their status" {
  var study = day_and_night()
  study.crew.set_left_out(day, true)
  tab = start_saved(study)
  for key in ["space", "f", "space", "m", "space", "i"] { tab.press(key) }
  expect listed_readings(tab) == [
    "Fold 0.00 Worker left out", "Fill 0.00 Fumble", "Fold 0.00 Missed tap", "Fill 0.00 Missed tap",
    "Fold 0.00 Under way", "Interruption 0.00 Set aside",
  ]
}
