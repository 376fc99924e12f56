import test_tabs { BrowserTab, css, wait }
import ./driving {
  face, go_button, job_on_phone, menu, open_phone, saved_study, scroll_to_foot, scrolled,
  visit_saved,
}
import ./rules/samples { fold_and_fill }

with test_tabs

// The points that a finger slides through before it lifts, from where it landed on a button.
const paths: List<List<(F64, F64)>> = [
  [],
  [(20.0, 0.0)],
  [(-30.0, -6.0)],
  [(-180.0, 0.0)],
  [(-180.0, 0.0), (0.0, 0.0)],
  [(0.0, 20.0)],  // The page is at its top, so this can't scroll it.
  [(0.0, 80.0)],
  [(0.0, -20.0)],
  [(0.0, -150.0)],
  [(0.0, -150.0), (0.0, 0.0), (0.0, 10.0)],
]

// The page is longer than the screen, and the watch has just been started.
fn start_on_phone() -> BrowserTab {
  tab = open_phone(390, 664)
  visit_saved(tab, fold_and_fill())
  for control in ["Stopwatch", "Start the watch"] { tab.tap(control) }
  tab
}

fn rest_thumb(tab: BrowserTab) { tab.finger_down(css("html"), 3.0, 300.0, finger: 2) }

fn steps_ended(tab: BrowserTab) -> Int {
  cycle = tab.texts(css(".cycle b"))[0].to_int() else panic("the watch is running")
  2 * (cycle - 1) + if face(tab)[0] == "Fill" { 1 } else { 0 }
}

// Touches whatever is at a point of the screen.
fn touch_at(tab: BrowserTab, x: F64, y: F64) {
  tab.finger_down(css("html"), x, y + scrolled(tab))
  tab.finger_up()
}

// Goes to Job and touches its last button. Returns the point of the screen that was touched.
fn touch_go(tab: BrowserTab) -> (F64, F64) {
  tab.click("Job")
  scroll_to_foot(tab)
  box = tab.bounding_box(go_button)
  (x, y) = (box.x + box.width - 40.0, box.y + box.height / 2.0)
  touch_at(tab, x, y)
  (x, y)
}

test "a finger that slips sideways ends a step, and so does one beside a resting thumb" {
  tab = start_on_phone()
  wait(4s)
  tab.finger_down("End step", 150.0, 30.0)
  tab.finger_move("End step", 170.0, 30.0)
  tab.finger_up()
  expect face(tab)[0] == "Fill"

  wait(8s)
  rest_thumb(tab)
  tab.finger_down("End step", 150.0, 30.0)
  tab.finger_up()
  tab.finger_up(finger: 2)
  expect tab.texts(css(".latest li")) == ["Fill Counted 8.00 s", "Fold Counted 4.00 s"]
  expect face(tab)[0] == "Fold" and tab.texts(css(".stopwatch .cycle")) == ["Cycle 2"]
}

test "a swipe that begins on a button scrolls the page, and ends no step" {
  tab = start_on_phone()
  tab.finger_down("End step", 150.0, 30.0)
  tab.finger_move("End step", 150.0, -120.0)
  tab.finger_up()
  expect scrolled(tab) > 100.0 and face(tab)[0] == "Fold"
}

test "a touch presses a button once as it lifts, unless it has scrolled the page or slid off" {
  set_time_limit(120s)
  (button, has_thumb) = (each("End step", "Missed tap"), each(false, true))
  tab = start_on_phone()
  box = tab.bounding_box(button)
  for path in paths {
    before = steps_ended(tab)
    if has_thumb { rest_thumb(tab) }
    var has_scrolled = false, is_on_button = true
    tab.finger_down(button, box.width / 2.0, box.height / 2.0)
    for (x, y) in path {
      // The button may have scrolled, so these go by where it was.
      tab.finger_move(button, box.width / 2.0 + x, box.height / 2.0 + y + scrolled(tab))
      has_scrolled = has_scrolled or scrolled(tab) != 0.0
      is_on_button = x.abs() < box.width / 2.0 and y.abs() < box.height / 2.0
    }

    expect steps_ended(tab) == before
    tab.finger_up()
    presses = if is_on_button and not has_scrolled { 1 } else { 0 }
    expect (path, steps_ended(tab)) == (path, before + presses)
    if has_thumb { tab.finger_up(finger: 2) }
    wait(1s)
    expect steps_ended(tab) == before + presses
    if has_scrolled { tab.scroll_by(css(".dial"), 0.0, -1000.0) }
  }
}

test "a touch that's interrupted presses nothing, and a click after a touch still counts" {
  tab = start_on_phone()
  tab.finger_down("End step", 150.0, 30.0)
  tab.cancel_touch()
  expect steps_ended(tab) == 0
  tab.tap("End step")
  tab.click("End step")
  expect steps_ended(tab) == 2
}

test "two fingers on two buttons press each once" {
  tab = start_on_phone()
  tab.finger_down("End step", 150.0, 30.0)
  tab.finger_down("Fumble", 20.0, 20.0, finger: 2)
  tab.finger_up(finger: 2)
  tab.finger_up()
  expect tab.texts(css(".latest li")) == ["Fold Fumble 0.00 s"]
}

test "a finger that slips presses a button with a menu open, and closes the menu" {
  tab = start_on_phone()
  tab.tap("Study")
  expect tab.count(menu) == 1
  tab.finger_down("End step", 150.0, 30.0)
  tab.finger_move("End step", 170.0, 30.0)
  tab.finger_up()
  expect steps_ended(tab) == 1 and tab.count(menu) == 0
}

test "a double tap on Go to the stopwatch doesn't start the watch" {
  tab = open_phone(375, 553)
  visit_saved(tab, fold_and_fill())
  (x, y) = touch_go(tab)
  wait(150ms)
  touch_at(tab, x, y)
  expect face(tab)[0] == "Ready"

  // The big button really is under that finger.
  wait(1s)
  touch_at(tab, x, y)
  expect face(tab)[0] == "Fold"
}

test "whichever button comes up under a double tap, it's pressed only by a touch of its own" {
  set_time_limit(120s)
  (height, button) = each((553, "End step"), (610, "Missed tap"), (664, "Fetch"), (790, "Stop"))
  tab = open_phone(390, height)
  visit_saved(tab, fold_and_fill())
  for control in ["Stopwatch", "Start the watch"] { tab.tap(control) }

  // These are the second touch's delay, how far to the left it lands, and whether it's meant.
  touches = [(50ms, 0.0, false), (450ms, 15.0, false), (550ms, 0.0, true)]
  for (delay, offset, is_meant) in touches {
    before = saved_study(tab)
    (x, y) = touch_go(tab)
    box = tab.bounding_box(button)
    expect box.x < x - offset < box.x + box.width and box.y < y < box.y + box.height
    wait(delay)
    touch_at(tab, x - offset, y)
    wait(1s)
    expect (delay, saved_study(tab) != before) == (delay, is_meant)
  }
}

test "a touch elsewhere counts straight after Go to the stopwatch, and a double click doesn't" {
  tab = job_on_phone()
  _ = touch_go(tab)
  tab.tap("Start the watch")
  expect face(tab)[0] == "Fold"

  tab.click("Job")
  scroll_to_foot(tab)
  tab.double_click(go_button)
  expect face(tab)[0] == "Fold"
}
