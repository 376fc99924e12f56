import test_tabs { BrowserTab, css, open_tab }
import ./driving {
  enter, eventful_results, open_elsewhere, open_stored, play_cycles, save_and_open_elsewhere,
  start_watch,
}

with test_tabs

const older_example: [u8] = embed "testdata/example_before_workers.json"

fn choose(tab: BrowserTab, item: Str) {
  tab.click("Study")
  tab.click(item)
}

fn paces(tab: BrowserTab) -> List<Text> {
  ["Worker's pace", "Pace for Fold", "Pace for Fill", "Pace for Fetch cartons"].map(
    it => tab.value(it)
  )
}

test "a study saved while its watch runs opens on another device with the watch stopped" {
  tab = start_watch()
  play_cycles(tab, [3s])
  other = save_and_open_elsewhere(tab)
  expect tab.is_visible("End step") and other.is_visible("11.50 s per piece")
  other.click("Stopwatch")
  expect other.texts(css(".stopwatch header p")) == ["Stopped", "Observed 0:10"]
}

test "the example from before there were workers has the same figures, from a file or the browser" {
  tab = if each(true, false) { open_elsewhere(older_example) } else { open_stored(older_example) }
  if each(false, true) {
    enter(tab, "Pieces in the order", "100")  // This saves it in today's layout.
    tab.reload()
  }

  expect tab.is_visible("55.89 s per piece") and tab.is_visible("Watch 15 more cycles")
  expect tab.texts(css(".ledger dd")).last() == "690.13 s" and tab.value("Worker's pace") == "105"
  fold = tab.texts(css(".spreads tbody tr:first-of-type > *"))
  expect fold[0] == "Fold the carton" and fold[2] == "6.25 s" and fold[4] == "±3.8%"
}

test "a file that isn't a study is refused" {
  tab = open_elsewhere(`{"name":"some-package"}`)
  expect tab.is_visible("That file isn't a study from this page, or it has been damaged.")
}

test "a new study of a job has its steps and no readings, and leaves the first alone" {
  tab = eventful_results()
  choose(tab, "New study of this job")
  tab.click("Stopwatch")
  expect tab.texts(css(".meters .count")) == List.filled(4, "0 counted")
  tab.back()
  expect tab.is_visible("23.00 s per piece")
}

test "a study with no name is untitled, and so is a new study of its job" {
  tab = open_tab("/")
  for control in ["New study", "Stopwatch"] { tab.click(control) }
  expect tab.texts(css("h1")) == ["Untitled study"] and tab.is_visible("No steps yet")
  choose(tab, "New study of this job")
  expect tab.texts(css("h1")) == ["Untitled study, again"]
}

test "a new study of a job has no pace ratings, and keeps its allowance" {
  tab = eventful_results()
  enter(tab, "Worker's pace", "120")
  enter(tab, "Pace for Fill", "90")
  enter(tab, "Pace for Fetch cartons", "110")
  enter(tab, "Allowance for rest", "12")
  choose(tab, "New study of this job")
  tab.click("Results")
  expect paces(tab) == ["100", "", "", ""] and tab.value("Allowance for rest") == "12"
  tab.back()
  expect paces(tab) == ["120", "", "90", "110"]
}

test "a study is deleted only once that's confirmed" {
  tab = eventful_results()
  choose(tab, "Delete…")
  tab.click("Cancel")
  expect tab.is_visible("Mugs")
  choose(tab, "Delete…")
  tab.click("Delete")
  tab.reload()
  expect tab.is_visible("New study") and not tab.is_visible("Mugs")
}

test "printing turns to the results" {
  tab = start_watch()
  choose(tab, "Print the results")
  expect tab.is_visible("Standard time")
}

test "deleting a study leaves the others" {
  tab = eventful_results()
  choose(tab, "New study of this job")
  choose(tab, "Delete…")
  tab.click("Delete")
  tab.reload()
  expect tab.texts(css(".studies a")) == ["Mugs"]
}
