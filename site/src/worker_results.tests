import test_tabs { BrowserTab, css }
import ./driving { choose_worker, enter, eventful_results, open_saved, play }
import ./rules/samples { day, day_and_night, uneven_runs }

with test_tabs

// Each row's name, count, average and normal time.
fn rows(tab: BrowserTab, name: Str) -> List<Text> {
  cells = tab.texts(css("[aria-label=\"{name}'s results\"] tbody tr > :not(:nth-child(4))"))
  cells.chunks(4).map(it => it.join(", "))
}

test "each reading is rated at its own worker's pace, and weighs the same" {
  tab = open_saved(day_and_night())
  tab.click("Results")
  enter(tab, "Night's pace for Fill", "70")
  tab.click("Stopwatch")
  play(tab, [(0, "space"), (4, "space"), (8, "space"), (4, "space"), (8, "space")])
  play(tab, [(0, "1"), (32, "1"), (0, "s")])
  choose_worker(tab, "Night")
  play(tab, [(0, "space"), (10, "space"), (10, "space"), (0, "1"), (60, "1"), (0, "s")])
  tab.reload()

  expect tab.texts(css(".build-up tbody tr > *")).chunks(5).map(it => it.join(", "))
    == ["Fold, 3, 6.00 s, 1, 6.00 s", "Fill, 3, 9.00 s, 1, 9.00 s", "Fetch, 2, 44.00 s, 20, 2.20 s"]
  expect tab.is_visible("19.78 s per piece")
  expect rows(tab, "Day")
    == ["Fold, 2, 4.00 s, 5.00 s", "Fill, 2, 8.00 s, 10.00 s", "Fetch, 1, 32.00 s, 40.00 s"]
  expect rows(tab, "Night")
    == ["Fold, 1, 10.00 s, 8.00 s", "Fill, 1, 10.00 s, 7.00 s", "Fetch, 1, 60.00 s, 48.00 s"]
  expect tab.texts(css(".tally dl > :first-child dd")) == ["56.00 s", "80.00 s"]
  expect tab.value("Night's pace") == "80" and tab.value("Night's pace for Fill") == "70"
  expect tab.value("Day's pace for Fill") == ""
    and tab.attribute("Day's pace for Fill", "placeholder") == "125"
}

test "the paces of a worker with no readings change nothing" {
  tab = open_saved(uneven_runs(day))
  expect tab.is_visible("24.39 s per piece")
  enter(tab, "Night's pace", "200")
  enter(tab, "Night's pace for Fetch", "10")
  expect tab.is_visible("24.39 s per piece")
  expect rows(tab, "Night") == ["Fold, 0, –, –", "Fill, 0, –, –", "Fetch, 0, –, –"]
}

test "with one worker, the results name nobody" {
  tab = eventful_results()
  expect tab.count(css(".tally")) == 0 and not tab.screen().contains("Worker 1")
}
