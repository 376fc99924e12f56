import test_tabs { BrowserTab, css, open_tab, wait }
import ./driving {
  enter, face, menu, open_phone, open_saved, play, scrolled, set_up_job, start_saved, start_watch,
  visit_saved,
}
import ./rules/samples { fold_and_fill, packing, timed }

with test_tabs

test "Space starts the watch, and goes round the steps" {
  tab = set_up_job()
  tab.click("Stopwatch")
  expect face(tab) == ["Ready", "0.0", "First: Fold"] and tab.is_disabled("Missed tap")
  play(tab, [(30, "space"), (4, "space"), (10, "space"), (3, "space"), (4, "space")])
  wait(2s)
  expect face(tab) == ["Fill", "2.0", "Next: Tape"]
  expect tab.texts(css(".stopwatch header p")) == ["Cycle 2", "Observed 0:23"]
  expect tab.attribute(css(".arc.current"), "stroke-dashoffset") == "-121.5"
}

test "a step waits through an interruption and a chore" {
  tab = start_watch()
  play(tab, [(2, "i")])
  wait(7s)
  expect face(tab) == ["Interruption", "7.0", "Then back to: Fold"] and tab.is_disabled("Fumble")
  tab.click("Back to work")
  play(tab, [(1, "1")])
  wait(5s)
  expect face(tab) == ["Fetch cartons", "5.0", "Then back to: Fold"]
  tab.click("End chore")
  expect face(tab) == ["Fold", "3.0", "Next: Fill"]
}

test "Undo gives an early tap's time back, and Redo restores the tap where it was" {
  tab = start_watch()
  play(tab, [(4, "space"), (2, "z")])
  expect face(tab) == ["Fold", "6.0", "Next: Fill"]
  play(tab, [(1, "y")])
  expect face(tab) == ["Fill", "3.0", "Next: Tape"]
}

test "after a click on Stop, Space starts a new cycle, and the break isn't observed" {
  tab = start_watch()
  play(tab, [(4, "space")])
  tab.click("Stop")
  play(tab, [(600, "space")])
  expect face(tab)[0] == "Fold"
  expect tab.texts(css(".stopwatch header p")) == ["Cycle 2", "Observed 0:04"]
}

test "the watch runs on through a reload" {
  tab = start_watch()
  play(tab, [(4, "space")])
  wait(2s)
  tab.reload()
  wait(1s)
  expect face(tab) == ["Fill", "3.0", "Next: Tape"]
}

test "two tabs work one watch, and neither can undo over the other's taps" {
  first = start_watch()
  second = open_tab(first.address())
  play(second, [(4, "space")])
  wait(1s)
  expect face(first) == ["Fill", "1.0", "Next: Tape"] and first.is_disabled("Undo")
  first.press("space")
  wait(1s)
  expect face(second) == ["Tape", "1.0", "Next: Fold"] and second.is_disabled("Undo")
}

test "Undo doesn't reach into the study that was open before" {
  tab = start_watch()
  play(tab, [(4, "space")])
  for control in ["All studies", "New study", "Stopwatch"] { tab.click(control) }
  tab.press("z")
  expect face(tab) == ["Ready", "0.0", "Add a step under Job"]
}

test "a tenth chore has a button, though it has no key" {
  var study = timed([(4, :stop)])
  for number in 3..=10 { study.job.add("Chore {number}", :chore(50)) }
  tab = open_saved(study)
  for control in ["Stopwatch", "Start the watch", "Chore 10"] { tab.click(control) }
  expect face(tab)[0] == "Chore 10"
}

test "a step is timed to the hundredth of a second" {
  tab = start_watch()
  wait(4370ms)
  tab.press("space")
  expect tab.texts(css(".latest b")) == ["4.37 s"]
}

test "Undo and Redo leave a later change to the job alone" {
  tab = start_watch()
  play(tab, [(4, "space")])
  tab.click("Results")
  enter(tab, "Allowance for rest", "10")
  for control in ["Stopwatch", "Undo"] { tab.click(control) }
  expect face(tab)[0] == "Fold"
  for control in ["Redo", "Results"] { tab.click(control) }
  expect tab.value("Allowance for rest") == "10"
}

test "Undo passes over a key that did nothing" {
  tab = start_watch()
  play(tab, [(2, "i"), (1, "f"), (1, "z")])
  expect face(tab) == ["Fold", "4.0", "Next: Fill"]
}

// The page is longer than the screen, and the watch has just been started.
fn start_on_phone() -> BrowserTab {
  tab = open_phone(390, 664)
  visit_saved(tab, fold_and_fill())
  for control in ["Stopwatch", "Start the watch"] { tab.tap(control) }
  tab
}

fn rest_thumb(tab: BrowserTab) { tab.finger_down(css("html"), 3.0, 300.0, finger: 2) }

test "a finger that slips sideways ends a step, and so does one beside a resting thumb" {
  tab = start_on_phone()
  wait(4s)
  tab.finger_down("End step", 150.0, 30.0)
  tab.finger_move("End step", 170.0, 30.0)
  tab.finger_up()
  expect face(tab)[0] == "Fill"

  wait(8s)
  rest_thumb(tab)
  tab.finger_down("End step", 150.0, 30.0)
  tab.finger_up()
  tab.finger_up(finger: 2)
  expect tab.texts(css(".latest li")) == ["Fill Counted 8.00 s", "Fold Counted 4.00 s"]
  expect face(tab)[0] == "Fold" and tab.texts(css(".stopwatch .cycle")) == ["Cycle 2"]
}

test "a swipe that begins on a button scrolls the page, and ends no step" {
  tab = start_on_phone()
  tab.finger_down("End step", 150.0, 30.0)
  tab.finger_move("End step", 150.0, -120.0)
  tab.finger_up()
  expect scrolled(tab) > 100.0 and face(tab)[0] == "Fold"
}

// The points that a finger slides through before it lifts, from where it landed on a button.
const paths: List<List<(F64, F64)>> = [
  [],
  [(20.0, 0.0)],
  [(-30.0, -6.0)],
  [(-180.0, 0.0)],
  [(-180.0, 0.0), (0.0, 0.0)],
  [(0.0, 20.0)],  // The page is at its top, so this can't scroll it.
  [(0.0, 80.0)],
  [(0.0, -20.0)],
  [(0.0, -150.0)],
  [(0.0, -150.0), (0.0, 0.0), (0.0, 10.0)],
]

fn steps_ended(tab: BrowserTab) -> Int {
  cycle = tab.texts(css(".cycle b"))[0].to_int() else panic("the watch is running")
  2 * (cycle - 1) + if face(tab)[0] == "Fill" { 1 } else { 0 }
}

test "a touch presses a button once as it lifts, unless it has scrolled the page or slid off" {
  set_time_limit(120s)
  (button, has_thumb) = (each("End step", "Missed tap"), each(false, true))
  tab = start_on_phone()
  box = tab.bounding_box(button)
  for path in paths {
    before = steps_ended(tab)
    if has_thumb { rest_thumb(tab) }
    var has_scrolled = false, is_on_button = true
    tab.finger_down(button, box.width / 2.0, box.height / 2.0)
    for (x, y) in path {
      // The button may have scrolled, so these go by where it was.
      tab.finger_move(button, box.width / 2.0 + x, box.height / 2.0 + y + scrolled(tab))
      has_scrolled = has_scrolled or scrolled(tab) != 0.0
      is_on_button = x.abs() < box.width / 2.0 and y.abs() < box.height / 2.0
    }

    expect steps_ended(tab) == before
    tab.finger_up()
    presses = if is_on_button and not has_scrolled { 1 } else { 0 }
    expect (path, steps_ended(tab)) == (path, before + presses)
    if has_thumb { tab.finger_up(finger: 2) }
    wait(1s)
    expect steps_ended(tab) == before + presses
    if has_scrolled { tab.scroll_by(css(".dial"), 0.0, -1000.0) }
  }
}

test "a touch that's interrupted presses nothing, and a click after a touch still counts" {
  tab = start_on_phone()
  tab.finger_down("End step", 150.0, 30.0)
  tab.cancel_touch()
  expect steps_ended(tab) == 0
  tab.tap("End step")
  tab.click("End step")
  expect steps_ended(tab) == 2
}

test "two fingers on two buttons press each once" {
  tab = start_on_phone()
  tab.finger_down("End step", 150.0, 30.0)
  tab.finger_down("Fumble", 20.0, 20.0, finger: 2)
  tab.finger_up(finger: 2)
  tab.finger_up()
  expect tab.texts(css(".latest li")) == ["Fold Fumble 0.00 s"]
}

test "a finger that slips presses a button with a menu open, and closes the menu" {
  tab = start_on_phone()
  tab.tap("Study")
  expect tab.count(menu) == 1
  tab.finger_down("End step", 150.0, 30.0)
  tab.finger_move("End step", 170.0, 30.0)
  tab.finger_up()
  expect steps_ended(tab) == 1 and tab.count(menu) == 0
}
