import test_tabs { BrowserTab, css }
import ./driving { choose_worker, enter, eventful_results, open_saved, play }
import ./rules/samples { brisk_and_slow, day, day_and_night, uneven_runs }

with test_tabs

// Each row's name, count, average and normal time.
fn rows(tab: BrowserTab, name: Str) -> List<Text> {
  cells = tab.texts(css("[aria-label=\"{name}'s results\"] tbody tr > :not(:nth-child(4))"))
  cells.chunks(4).map(it => it.join(", "))
}

fn normal_cycles(tab: BrowserTab) -> List<Text> { tab.texts(css(".tally dl > :nth-child(2) dd")) }
fn warnings(tab: BrowserTab) -> List<Text> { tab.texts(css(".standard p.warning")) }

test "each reading is rated at its own worker's pace, and weighs the same" {
  tab = open_saved(day_and_night())
  tab.click("Results")
  enter(tab, "Night's pace for Fill", "70")
  tab.click("Stopwatch")
  play(tab, [(0s, "space"), (4s, "space"), (8s, "space"), (4s, "space"), (8s, "space")])
  play(tab, [(0s, "1"), (32s, "1"), (0s, "s")])
  choose_worker(tab, "Night")
  play(tab, [(0s, "space"), (10s, "space"), (10s, "space"), (0s, "1"), (60s, "1"), (0s, "s")])
  tab.reload()

  expect tab.texts(css(".build-up tbody tr > *")).chunks(5).map(it => it.join(", "))
    == ["Fold, 3, 6.00 s, 1, 6.00 s", "Fill, 3, 9.00 s, 1, 9.00 s", "Fetch, 2, 44.00 s, 20, 2.20 s"]
  expect tab.is_visible("19.78 s per piece")
  expect rows(tab, "Day")
    == ["Fold, 2, 4.00 s, 5.00 s", "Fill, 2, 8.00 s, 10.00 s", "Fetch, 1, 32.00 s, 40.00 s"]
  expect rows(tab, "Night")
    == ["Fold, 1, 10.00 s, 8.00 s", "Fill, 1, 10.00 s, 7.00 s", "Fetch, 1, 60.00 s, 48.00 s"]
  expect tab.texts(css(".tally dl > :first-child dd")) == ["56.00 s", "80.00 s"]
  expect tab.value("Night's pace") == "80" and tab.value("Night's pace for Fill") == "70"
  expect tab.value("Day's pace for Fill") == ""
    and tab.attribute("Day's pace for Fill", "placeholder") == "125"
}

test "the paces of a worker with no readings change nothing" {
  tab = open_saved(uneven_runs(day))
  expect tab.is_visible("24.39 s per piece")
  enter(tab, "Night's pace", "200")
  enter(tab, "Night's pace for Fetch", "10")
  expect tab.is_visible("24.39 s per piece")
  expect rows(tab, "Night") == ["Fold, 0, –, –", "Fill, 0, –, –", "Fetch, 0, –, –"]
}

test "with one worker, the results name nobody" {
  tab = eventful_results()
  expect tab.count(css(".tally")) == 0 and not tab.screen().contains("Worker 1")
}

test "the ratings are questioned just when the normal cycles are over 10% apart" {
  (pace, cycle, is_questioned) = each(
    ("80", "15.00 s", false),
    ("100", "18.75 s", true),
    ("89", "16.69 s", true),
    ("88", "16.50 s", false),
  )
  tab = open_saved(brisk_and_slow())
  enter(tab, "Night's pace", pace)
  expect normal_cycles(tab) == ["15.00 s", cycle]
  warning = "Check Day's and Night's ratings. Their normal cycles, 15.00 s and {cycle}, are more than 10% apart."
  expect warnings(tab).join("") == if is_questioned { warning } else { "" }
}

test "ratings that are questioned don't affect trust, and a left-out worker's aren't" {
  tab = open_saved(brisk_and_slow())
  enter(tab, "Night's pace", "89")
  for control in ["Job", "Remove Fetch", "Results"] { tab.click(control) }
  expect tab.is_visible("Trusted") and warnings(tab).size == 1
  for control in ["Job", "Leave out Night", "Results"] { tab.click(control) }
  expect normal_cycles(tab) == ["15.00 s"] and warnings(tab).is_empty()
}
