import test_tabs { BrowserTab, css, open_tab, wait }
import ./driving { choose_worker, correct, enter, listed_readings, open_saved, play, start_saved }
import ./rules/samples { day_and_night, fold_and_fill }

with test_tabs

fn watched(tab: BrowserTab) -> List<Text> { tab.texts(css(".watching .chosen")) }

test "with one worker, there's nobody to choose" {
  expect watched(start_saved(fold_and_fill())).is_empty()
}

test "undoing a Stop brings the run back with its worker" {
  tab = start_saved(day_and_night())
  play(tab, [(2s, "s")])
  choose_worker(tab, "Night")
  expect watched(tab) == ["Night"]
  play(tab, [(5s, "z"), (1s, "space")])
  expect listed_readings(tab)[0] == "Fold 8.00 Counted"
  expect watched(tab) == ["Day"] and tab.is_disabled("Watching: Day")

  tab.press("s")
  expect not tab.is_disabled("Watching: Day")
  tab.click("Job")
  expect tab.is_disabled("Remove Day") and not tab.is_disabled("Remove Night")
}

test "Space starts the chosen worker's run, and redoing that Start brings them back" {
  tab = open_saved(day_and_night())
  tab.click("Stopwatch")
  choose_worker(tab, "Night")
  play(tab, [(0s, "space"), (1s, "z")])
  choose_worker(tab, "Day")
  play(tab, [(1s, "y")])
  expect watched(tab) == ["Night"]
  tab.click("Job")
  expect tab.is_disabled("Remove Night") and not tab.is_disabled("Remove Day")
}

test "the choice outlasts a reload, and any Undo or Redo that brings no run back" {
  tab = start_saved(day_and_night())
  play(tab, [(1s, "space"), (0s, "s")])
  correct(tab, "Fold in cycle 1", "Leave it out")
  choose_worker(tab, "Night")
  play(tab, [(11s, "z"), (0s, "z"), (0s, "y")])
  tab.reload()
  tab.click("Stopwatch")
  expect watched(tab) == ["Night"]
}

test "the choice falls to the first worker only if the chosen one is removed" {
  (removed, expected) = each(("Late", "Day"), ("Day", "Late"), ("Night", "Late"))
  tab = open_saved(day_and_night())
  enter(tab, "New worker", "Late")
  tab.click("Stopwatch")
  choose_worker(tab, "Late")
  for control in ["Job", "Remove {removed}", "Stopwatch"] { tab.click(control) }
  expect watched(tab) == [expected]
}

test "a menu that's left open can't change the worker once another tab has started the watch" {
  first = open_saved(day_and_night())
  for control in ["Stopwatch", "Watching: Day"] { first.click(control) }
  second = open_tab(first.address())
  for control in ["Stopwatch", "Start the watch"] { second.click(control) }
  wait(1s)
  first.click(css("[role=menuitemradio]", text: "Night"))
  expect watched(first) == ["Day"] and watched(second) == ["Day"]
}

test "Redo can't bring back a worker that another tab has removed" {
  first = start_saved(day_and_night())
  first.press("z")
  open_tab(first.address()).click("Remove Day")
  play(first, [(1s, "y")])
  expect first.is_visible("Stopped") and watched(first).is_empty()
}
