import test_tabs
import ./driving { face, open_saved, start_watch }
import ./rules/samples { packing, timed }

with test_tabs

// The job has nine chores, and there's a tap to undo and another to redo.
fn screen_after(key: Str) -> Text {
  var study = packing()
  for number in 3..=9 { study.job.add("Chore {number}", :chore(50)) }
  tab = open_saved(study)
  tab.click("Stopwatch")
  for earlier in ["space", "space", "z"] { tab.press(earlier) }
  before = tab.screen()
  tab.press(key)
  expect tab.screen() != before
  tab.screen()
}

test "Space ends the step even when another button has the focus" {
  tab = start_watch()
  tab.click("Fumble")
  expect tab.attribute("Fumble", "aria-pressed") == "true"
  tab.press("space")
  expect face(tab)[0] == "Fill" and tab.attribute("Fumble", "aria-pressed") == "false"
}

test "a key that's held down counts once" {
  tab = start_watch()
  tab.key_down("space")
  tab.key_repeat("space")
  tab.key_up("space")
  expect face(tab)[0] == "Fill"
}

test "the keys do nothing under Job, which says that the watch is running" {
  tab = start_watch()
  tab.click("Job")
  tab.press("space")
  expect tab.is_visible("The watch is still timing “Fold”. Its keys work under Stopwatch.")
}

test "a second press takes a fumble back, even as a capital letter" {
  tab = start_watch()
  tab.press("f")
  tab.press("F")
  expect tab.attribute("Fumble", "aria-pressed") == "false"
}

test "the number keys go by the order of the chores" {
  (key, chore) = each(("1", "Fetch cartons"), ("2", "Change roll"), ("3", "Fold"))
  tab = open_saved(timed([(4s, :stop)]))
  for control in ["Stopwatch", "Start the watch"] { tab.click(control) }
  tab.press(key)
  expect face(tab)[0] == chore
}

test "a chore's key is heard while Shift is held" {
  tab = start_watch()
  tab.press("shift+1")
  expect face(tab)[0] == "Fetch cartons"
}

test "every key does something, and does the same with Shift" {
  key = each("space", "f", "i", "m", "s", "z", "y", "1", "2", "3", "4", "5", "6", "7", "8", "9")
  expect screen_after("shift+{key}") == screen_after(key)
}

test "no key reaches the watch from a dialog, and the next key after it does" {
  tab = open_saved(packing())
  tab.click("Stopwatch")
  for key in ["space", "space", "space", "z"] { tab.press(key) }
  for control in ["Study", "Delete…"] { tab.press_in(control, "enter") }
  tab.press(each("space", "f", "i", "m", "s", "z", "y", "1"))
  tab.press("escape")
  expect face(tab)[0] == "Fill" and tab.attribute("Fumble", "aria-pressed") == "false"
  tab.press("space")
  expect face(tab)[0] == "Tape"
}
