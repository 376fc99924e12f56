import test_tabs { BrowserTab, css, open_tab, wait }
import ./driving {
  add_step, face, go_button, job_on_phone, listed_readings, open_phone, play, saved_study,
  scroll_to_foot, scrolled, visit_saved,
}
import ./rules/samples { day_and_night, fold_and_fill }

with test_tabs

// What a browser's bars leave of upright phones, from the smallest up, and then a laptop's window.
const screens: List<(Int, Int)> = [
  (320, 449), (320, 520), (375, 553), (360, 600), (390, 664), (360, 740), (430, 932), (1366, 650),
]

// A step scrolls to its target by itself, so only this says whether a person could have seen it.
fn is_on_screen(tab: BrowserTab, target: Str, screen_height: Int) -> Bool {
  box = tab.bounding_box(target)
  box.y >= 0.0 and box.y + box.height <= F64(screen_height)
}

test "once a job is set up, Go to the stopwatch shows the tabs, the dial and Start the watch" {
  set_time_limit(120s)
  (width, height, steps, is_phone) = each(
    (390, 664, 2, true),
    (390, 844, 2, true),
    (360, 740, 2, true),
    (1366, 650, 2, false),
    (390, 664, 12, true),
  )
  tab = if is_phone { open_phone(width, height) } else { open_tab("/") }
  tab.resize(width, height)
  tab.click("New study")
  for name in ["Fold", "Fill"] { add_step(tab, name) }
  for number in 3..=steps { add_step(tab, "Step {number}") }
  tab.type("New chore", "Fetch")
  tab.type("Pieces per new chore", "20")
  tab.click("Add chore")
  scroll_to_foot(tab)

  if is_phone { tab.tap(go_button) } else { tab.click(go_button) }
  expect scrolled(tab) == 0.0
  for target in [css("[role=tablist]"), css(".dial"), "Start the watch"] {
    expect is_on_screen(tab, target, height)
  }

  expect face(tab)[0] == "Ready" and listed_readings(tab).is_empty()
}

test "Enter on Go to the stopwatch shows the page's top, and Space then starts the watch" {
  tab = job_on_phone()
  scroll_to_foot(tab)
  tab.press_in(go_button, "enter")
  expect scrolled(tab) == 0.0
  tab.press("space")
  expect face(tab)[0] == "Fold" and tab.texts(css(".cycle")) == ["Cycle 1"]
}

test "coming back from Job shows End step, and the step has been timed all along" {
  tab = job_on_phone()
  for control in ["Stopwatch", "Start the watch"] { tab.tap(control) }
  wait(4s)
  for control in ["End step", "Job"] { tab.tap(control) }
  scroll_to_foot(tab)
  wait(2s)
  tab.tap(go_button)
  expect is_on_screen(tab, "End step", 664)
  wait(6s)
  tab.tap("End step")
  expect tab.texts(css(".latest li")) == ["Fill Counted 8.00 s", "Fold Counted 4.00 s"]
  expect face(tab)[0] == "Fold" and tab.texts(css(".cycle")) == ["Cycle 2"]
}

test "when Go to the stopwatch is refused, the page stays where it is" {
  tab = job_on_phone()
  tab.type("New worker", "Ann")
  scroll_to_foot(tab)
  before = scrolled(tab)
  tab.tap(go_button)
  expect tab.is_visible("“Ann” hasn't been added yet. Add it or clear it.")
  expect scrolled(tab) == before and is_on_screen(tab, go_button, 664)
}

test "a correction or a key leaves Latest readings on the screen" {
  tab = job_on_phone()
  tab.tap(go_button)
  play(tab, [(0s, "space"), (4s, "space")])
  tab.scroll_by(css(".dial"), 0.0, 600.0)
  for control in ["Correct Fold in cycle 1", "Leave it out"] { tab.tap(control) }
  expect is_on_screen(tab, css(".latest"), 664)
  play(tab, [(8s, "space")])
  expect is_on_screen(tab, css(".latest"), 664)
  expect tab.texts(css(".latest li")) == ["Fill Counted 8.00 s", "Fold Left out 4.00 s"]
}

test "on any screen, by any press, Go to the stopwatch shows the big button and changes nothing" {
  set_time_limit(120s)
  (study, big_button) =
    (each(fold_and_fill(), day_and_night()), each("Start the watch", "End step"))
  tab = open_phone(390, 664)
  visit_saved(tab, study)
  tab.click("Stopwatch")
  play(tab, [(0s, "space"), (4s, "space")])
  if big_button == "Start the watch" { tab.press("s") }
  before = saved_study(tab)

  for (width, height) in screens {
    tab.resize(width, height)
    for press in ["touch", "click", "enter", "space"] {
      tab.click("Job")
      scroll_to_foot(tab)
      match press {
        "touch" => tab.tap(go_button)
        "click" => tab.click(go_button)
        else => tab.press_in(go_button, press)
      }

      expect (height, press, scrolled(tab)) == (height, press, 0.0)
      expect (height, is_on_screen(tab, big_button, height)) == (height, true)
      expect saved_study(tab) == before
    }
  }
}

test "no tab and no key of the watch sends the page to its top" {
  tab = job_on_phone()
  tab.scroll_by("Stopwatch", 0.0, 40.0)
  for part in ["Stopwatch", "Results", "Job", "Stopwatch"] {
    tab.tap(part)
    expect (part, scrolled(tab)) == (part, 40.0)
  }

  for key in ["space", "space", "f", "i", "i", "1", "1", "m", "z", "y", "s"] {
    tab.press(key)
    expect (key, scrolled(tab)) == (key, 40.0)
  }
}
