import test_tabs { BrowserTab, css }
import ./driving { enter, open_saved, play, set_up_job, start_saved }
import ./rules/samples { day_and_night }

with test_tabs

fn names(tab: BrowserTab) -> List<Text> {
  List.filled_by(
    tab.count(css("div.worker")),
    at => tab.value(css("div.worker:nth-of-type({at + 1}) > input")),
  )
}

fn reasons(tab: BrowserTab) -> List<Text> { tab.texts(css(".workers [role=alert]")) }

test "a study begins with Worker 1, and names are trimmed and kept" {
  tab = set_up_job()
  expect names(tab) == ["Worker 1"] and tab.is_disabled("Remove Worker 1")
  enter(tab, "Name of Worker 1", " day\u{a0}")
  enter(tab, "Name of day", "Day")
  enter(tab, "New worker", "  Night ")
  expect reasons(tab).is_empty() and tab.value("New worker") == ""
  tab.reload()
  expect names(tab) == ["Day", "Night"]
}

test "a blank name, or another's in any capitals, is refused with a reason" {
  field = each("New worker", "Name of Night")
  (typed, reason) = each(
    ("", "A worker needs a name."),
    (" \u{3000}", "A worker needs a name."),
    (" day ", "Another worker has that name."),
    ("ZOË", "Another worker has that name."),
  )
  tab = open_saved(day_and_night())
  enter(tab, "New worker", "Zoë")
  enter(tab, field, typed)
  expect names(tab) == ["Day", "Night", "Zoë"] and reasons(tab) == [reason]
  enter(tab, field, "Late")
  expect names(tab).has("Late") and reasons(tab).is_empty()
}

test "a tenth worker is refused, until another is removed" {
  tab = open_saved(day_and_night())
  for number in 3..=10 { enter(tab, "New worker", "Temp {number}") }
  expect names(tab).size == 9 and reasons(tab) == ["A study can have up to 9 workers."]
  tab.click("Remove Temp 4")
  expect reasons(tab).is_empty()
  tab.click("Add worker")
  expect names(tab)[2..] == [3, 5, 6, 7, 8, 9, 10].map(it => "Temp {it}")
}

test "only a worker with no readings can be removed, and that clears Undo and Redo" {
  tab = start_saved(day_and_night())
  play(tab, [(2, "space"), (1, "z")])
  expect not tab.is_disabled("Undo") and not tab.is_disabled("Redo")
  tab.click("Job")
  expect tab.is_disabled("Remove Day")
  tab.click("Remove Night")
  expect names(tab) == ["Day"]
  tab.click("Stopwatch")
  expect tab.is_disabled("Undo") and tab.is_disabled("Redo")
}

test "a worker who's typed and not added is pointed out" {
  tab = open_saved(day_and_night())
  tab.type("New worker", "Late")
  tab.click("Stopwatch")
  expect tab.is_visible("“Late” is typed under Job, but hasn't been added yet.")
  for control in ["Job", "Add worker"] { tab.click(control) }
  expect names(tab) == ["Day", "Night", "Late"]
}
