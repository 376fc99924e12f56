import test_tabs { BrowserTab, css, open_tab, wait }
import ./driving { add_step, enter, eventful_results, set_up_job }

with test_tabs

fn step_names(tab: BrowserTab) -> List<Text> {
  List.filled_by(tab.count(css("li input")), at => tab.value(css("li:nth-of-type({at + 1}) input")))
}

test "a job is still there after a reload, and is listed on the first screen" {
  tab = set_up_job()
  enter(tab, "Name of Fill", " Fill the box ")
  enter(tab, "Pieces per Fetch cartons", "25")
  tab.reload()
  tab.click("All studies")
  tab.click("Mugs")
  expect step_names(tab) == ["Fold", "Fill the box", "Tape"]
  expect tab.value("Pieces per Fetch cartons") == "25"
}

test "blank names and impossible counts are turned down" {
  tab = set_up_job()
  add_step(tab, "  ")
  enter(tab, "Name of Fold", "")
  enter(tab, "Pieces per Fetch cartons", "0")
  tab.type("New chore", "Sweep")
  tab.click("Add chore")
  expect step_names(tab) == ["Fold", "Fill", "Tape"]
  expect tab.value("Pieces per Fetch cartons") == "20" and not tab.is_visible("Remove Sweep")
}

test "a removed step can be put back in its place" {
  tab = set_up_job()
  tab.click("Remove Fill")
  expect step_names(tab) == ["Fold", "Tape"] and not tab.is_visible("Put back Fill")
  tab.click("Put it back")
  expect step_names(tab) == ["Fold", "Fill", "Tape"]
}

test "the steps can be put in another order" {
  tab = set_up_job()
  tab.focus(css("li:first-of-type > button"))
  for key in ["space", "down", "down", "space"] { tab.press(key) }
  expect step_names(tab) == ["Fill", "Tape", "Fold"]
}

test "a link to someone else's study says that it isn't here" {
  expect open_tab("/?study=theirs").is_visible("That study isn't saved in this browser.")
}

test "a step that's typed and not added isn't left behind unnoticed" {
  tab = set_up_job()
  tab.type("New step", "Label")
  tab.click("Go to the stopwatch")
  expect tab.is_visible("“Label” hasn't been added yet. Add it or clear it.")
  expect tab.value("New step") == "Label"
}

test "a step's readings aren't lost when the notice of its removal goes" {
  tab = eventful_results()
  for control in ["Job", "Remove Fill"] { tab.click(control) }
  wait(15s)
  for control in ["Put back Fill", "Results"] { tab.click(control) }
  expect tab.is_visible("23.00 s per piece")
}

test "whichever timed tasks are removed, a later visit can get the same results back" {
  names: List<Text> = ["Fold", "Fill", "Tape", "Fetch cartons"]
  var removed = List<Text>()
  for name in names {
    if each(false, true) { removed.push(name) }
  }

  tab = eventful_results()
  results = tab.texts(css(".card"))
  tab.click("Job")
  for name in removed { tab.press_in("Remove {name}", "enter") }
  tab.reload()
  tab.click("Job")
  for name in removed { tab.press_in("Put back {name}", "enter") }
  tab.click("Results")
  expect tab.texts(css(".card")) == results
}

test "a chore that's typed and not added isn't lost on the way to the Stopwatch tab" {
  tab = set_up_job()
  tab.type("New chore", "Sweep")
  for control in ["Stopwatch", "Job"] { tab.click(control) }
  expect tab.value("New chore") == "Sweep"
}

test "however Job is left for another part, what's typed is pointed out and can still be added" {
  (field, button) = each(("New step", "Add step"), ("New chore", "Add chore"))
  way_out: List<Text> =
    each(["Stopwatch"], ["Results"], ["Readings"], ["Study", "Print the results"])
  tab = eventful_results()
  tab.click("Job")
  tab.type("Pieces per new chore", "50")
  tab.type(field, "Sweep")
  warning = "“Sweep” is typed under Job, but hasn't been added yet."
  for control in way_out { tab.click(control) }
  expect tab.is_visible(warning)
  for control in ["Job", button, "Stopwatch"] { tab.click(control) }
  expect tab.texts(css(".meters .name")).has("Sweep") and not tab.is_visible(warning)
}
