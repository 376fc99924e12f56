import test_tabs { BrowserTab, css, open_tab, wait }
import ./driving { add_step, face, listed_readings, open_phone, play, scrolled, visit_saved }
import ./rules/samples { day_and_night, fold_and_fill }

with test_tabs

const go = "Go to the stopwatch"

// A step scrolls to its target by itself, so only this says whether a person could have seen it.
fn is_on_screen(tab: BrowserTab, target: Str, screen_height: Int) -> Bool {
  box = tab.bounding_box(target)
  box.y >= 0.0 and box.y + box.height <= F64(screen_height)
}

fn scroll_to_foot(tab: BrowserTab) {
  tab.scroll_by("Add worker", 0.0, 5000.0)
  expect scrolled(tab) > 0.0
}

fn job_on_phone() -> BrowserTab {
  tab = open_phone(390, 664)
  visit_saved(tab, fold_and_fill())
  tab
}

test "once a job is set up, Go to the stopwatch shows the tabs, the dial and Start the watch" {
  set_time_limit(120s)
  (width, height, steps, is_phone) = each(
    (390, 664, 2, true),
    (390, 844, 2, true),
    (360, 740, 2, true),
    (1366, 650, 2, false),
    (390, 664, 12, true),
  )
  tab = if is_phone { open_phone(width, height) } else { open_tab("/") }
  tab.resize(width, height)
  tab.click("New study")
  for name in ["Fold", "Fill"] { add_step(tab, name) }
  for number in 3..=steps { add_step(tab, "Step {number}") }
  tab.type("New chore", "Fetch")
  tab.type("Pieces per new chore", "20")
  tab.click("Add chore")
  scroll_to_foot(tab)

  if is_phone { tab.tap(go) } else { tab.click(go) }
  expect scrolled(tab) == 0.0
  for target in [css("[role=tablist]"), css(".dial"), "Start the watch"] {
    expect is_on_screen(tab, target, height)
  }

  expect face(tab)[0] == "Ready" and listed_readings(tab).is_empty()
}

test "Enter on Go to the stopwatch shows the page's top, and Space then starts the watch" {
  tab = job_on_phone()
  scroll_to_foot(tab)
  tab.press_in(go, "enter")
  expect scrolled(tab) == 0.0
  tab.press("space")
  expect face(tab)[0] == "Fold" and tab.texts(css(".cycle")) == ["Cycle 1"]
}

test "coming back from Job shows End step, and the step has been timed all along" {
  tab = job_on_phone()
  for control in ["Stopwatch", "Start the watch"] { tab.tap(control) }
  wait(4s)
  for control in ["End step", "Job"] { tab.tap(control) }
  scroll_to_foot(tab)
  wait(2s)
  tab.tap(go)
  expect is_on_screen(tab, "End step", 664)
  wait(6s)
  tab.tap("End step")
  expect tab.texts(css(".latest li")) == ["Fill Counted 8.00 s", "Fold Counted 4.00 s"]
  expect face(tab)[0] == "Fold" and tab.texts(css(".cycle")) == ["Cycle 2"]
}

test "when Go to the stopwatch is refused, the page stays where it is" {
  tab = job_on_phone()
  tab.type("New worker", "Ann")
  scroll_to_foot(tab)
  before = scrolled(tab)
  tab.tap(go)
  expect tab.is_visible("“Ann” hasn't been added yet. Add it or clear it.")
  expect scrolled(tab) == before and is_on_screen(tab, go, 664)
}

test "a correction or a key leaves Latest readings on the screen" {
  tab = job_on_phone()
  tab.tap(go)
  play(tab, [(0, "space"), (4, "space")])
  tab.scroll_by(css(".dial"), 0.0, 600.0)
  for control in ["Correct Fold in cycle 1", "Leave it out"] { tab.tap(control) }
  expect is_on_screen(tab, css(".latest"), 664)
  play(tab, [(8, "space")])
  expect is_on_screen(tab, css(".latest"), 664)
  expect tab.texts(css(".latest li")) == ["Fill Counted 8.00 s", "Fold Left out 4.00 s"]
}

// What a browser's bars leave of upright phones, from the smallest up, and then a laptop's window.
const screens: List<(Int, Int)> = [
  (320, 449), (320, 520), (375, 553), (360, 600), (390, 664), (360, 740), (430, 932), (1366, 650),
]

// Any key changes what's saved, so this shows whether the watch or a reading was touched.
fn saved_study(tab: BrowserTab) -> List<u8> {
  tab.stored_file("studies/saved")?.body else panic("the study is saved")
}

test "on any screen, by any press, Go to the stopwatch shows the big button and changes nothing" {
  set_time_limit(120s)
  (study, big_button) =
    (each(fold_and_fill(), day_and_night()), each("Start the watch", "End step"))
  tab = open_phone(390, 664)
  visit_saved(tab, study)
  tab.click("Stopwatch")
  play(tab, [(0, "space"), (4, "space")])
  if big_button == "Start the watch" { tab.press("s") }
  before = saved_study(tab)

  for (width, height) in screens {
    tab.resize(width, height)
    for press in ["touch", "click", "enter", "space"] {
      tab.click("Job")
      scroll_to_foot(tab)
      match press {
        "touch" => tab.tap(go)
        "click" => tab.click(go)
        else => tab.press_in(go, press)
      }

      expect (height, press, scrolled(tab)) == (height, press, 0.0)
      expect (height, is_on_screen(tab, big_button, height)) == (height, true)
      expect saved_study(tab) == before
    }
  }
}

test "no tab and no key of the watch sends the page to its top" {
  tab = job_on_phone()
  tab.scroll_by("Stopwatch", 0.0, 40.0)
  for part in ["Stopwatch", "Results", "Job", "Stopwatch"] {
    tab.tap(part)
    expect (part, scrolled(tab)) == (part, 40.0)
  }

  for key in ["space", "space", "f", "i", "i", "1", "1", "m", "z", "y", "s"] {
    tab.press(key)
    expect (key, scrolled(tab)) == (key, 40.0)
  }
}

// Touches whatever is at a point of the screen.
fn touch_at(tab: BrowserTab, x: F64, y: F64) {
  tab.finger_down(css("html"), x, y + scrolled(tab))
  tab.finger_up()
}

test "a double tap on Go to the stopwatch doesn't start the watch" {
  tab = open_phone(375, 553)
  visit_saved(tab, fold_and_fill())
  scroll_to_foot(tab)
  box = tab.bounding_box(go)
  (x, y) = (box.x + box.width / 2.0, box.y + box.height / 2.0)
  touch_at(tab, x, y)
  wait(150ms)
  touch_at(tab, x, y)
  expect face(tab)[0] == "Ready"

  // The big button really is under that finger.
  wait(1s)
  touch_at(tab, x, y)
  expect face(tab)[0] == "Fold"
}

// Goes to Job and touches its last button. Returns the point of the screen that was touched.
fn touch_go(tab: BrowserTab) -> (F64, F64) {
  tab.click("Job")
  scroll_to_foot(tab)
  box = tab.bounding_box(go)
  (x, y) = (box.x + box.width - 40.0, box.y + box.height / 2.0)
  touch_at(tab, x, y)
  (x, y)
}

test "whichever button comes up under a double tap, it's pressed only by a touch of its own" {
  set_time_limit(120s)
  (height, button) = each((553, "End step"), (610, "Missed tap"), (664, "Fetch"), (790, "Stop"))
  tab = open_phone(390, height)
  visit_saved(tab, fold_and_fill())
  for control in ["Stopwatch", "Start the watch"] { tab.tap(control) }

  // These are the second touch's delay, how far to the left it lands, and whether it's meant.
  touches = [(50ms, 0.0, false), (450ms, 15.0, false), (550ms, 0.0, true)]
  for (delay, offset, is_meant) in touches {
    before = saved_study(tab)
    (x, y) = touch_go(tab)
    box = tab.bounding_box(button)
    expect box.x < x - offset < box.x + box.width and box.y < y < box.y + box.height
    wait(delay)
    touch_at(tab, x - offset, y)
    wait(1s)
    expect (delay, saved_study(tab) != before) == (delay, is_meant)
  }
}

test "a touch elsewhere counts straight after Go to the stopwatch, and a double click doesn't" {
  tab = job_on_phone()
  _ = touch_go(tab)
  tab.tap("Start the watch")
  expect face(tab)[0] == "Fold"

  tab.click("Job")
  scroll_to_foot(tab)
  tab.double_click(go)
  expect face(tab)[0] == "Fold"
}
