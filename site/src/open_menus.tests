// The watch's keys and buttons while a menu is open, which keyboard.stet and menu_backdrop.stet
// see to.
import test_tabs { BrowserTab, css, wait }
import ./driving { face, listed_readings, menu, open_saved, play, start_saved, start_watch }
import ./rules/samples { fold_and_fill, packing }

with test_tabs

// Every key and its button, in an order in which each one has something to do.
const every_control: List<(Text, Text)> = [
  ("space", "End step"), ("f", "Fumble"), ("i", "Interruption"), ("space", "Back to work"),
  ("1", "Fetch"), ("space", "End chore"), ("m", "Missed tap"), ("z", "Undo"), ("y", "Redo"),
  ("s", "Stop"),
]

fn open_menu(tab: BrowserTab, button: Str, is_by_key: Bool) {
  if is_by_key { tab.press_in(button, "enter") } else { tab.click(button) }
  expect tab.count(menu) == 1
}

// Clicks whatever is over the target's middle. Measuring it moves the test to Chromium, since the
// simulated browser would click a button that's covered.
fn click_over(tab: BrowserTab, target: Str) {
  box = tab.bounding_box(target)
  page = tab.bounding_box(css("html"))
  tab.point_at(css("html"), box.x + box.width / 2.0 - page.x, box.y + box.height / 2.0 - page.y)
  tab.pointer_down()
  tab.pointer_up()
}

// Returns what the page shows after each control, which `use_control` is to press.
fn screens_after(use_control: fn(BrowserTab, Str, Str)) -> List<Text> {
  tab = start_saved(fold_and_fill())
  tab.press("space")
  var screens = List<Text>()
  for (key, label) in every_control {
    use_control(tab, key, css(".stopwatch button", showing: label))
    screens.push(tab.screen())
  }

  tab.close()
  screens
}

test "Space or End step ends the step with a menu open, and closes the menu" {
  (button, is_by_key, is_clicked) = each(
    ("Correct Fold in cycle 1", false, false),
    ("Correct Fold in cycle 1", true, false),
    ("Study", false, false),
    ("Correct Fold in cycle 1", false, true),
  )
  tab = start_saved(fold_and_fill())
  play(tab, [(4s, "space")])
  open_menu(tab, button, is_by_key)
  wait(8s)
  if is_clicked { click_over(tab, "End step") } else { tab.press("space") }
  expect tab.count(menu) == 0
  play(tab, [(4s, "space"), (0s, "s")])
  expect listed_readings(tab)
    == ["Fold 4.00 Counted", "Fill 8.00 Counted", "Fold 4.00 Counted", "Fill 0.00 Unfinished"]
}

test "while the watch runs, every key and button does with a menu open what it does without" {
  set_time_limit(120s)
  (button, is_clicked) = (each("Study", "Correct Fold in cycle 1"), each(false, true))
  expected = screens_after((tab, key, _) => tab.press(key))
  screens = screens_after((tab, key, target) => {
    open_menu(tab, button, not is_clicked)
    if is_clicked { click_over(tab, target) } else { tab.press(key) }
  })

  for at, screen in screens { expect screen == expected[at] }
}

test "a key that's held down in a menu counts once, and doesn't open the menu again" {
  tab = start_saved(fold_and_fill())
  open_menu(tab, "Study", true)
  tab.key_down("space")
  tab.key_repeat("space")
  tab.key_up("space")
  expect face(tab)[0] == "Fill" and tab.count(menu) == 0
}

test "while the watch runs, the arrows, Enter and Escape still work a menu" {
  tab = start_watch()
  play(tab, [(4s, "space")])
  for last_key in ["escape", "enter"] {
    expect tab.texts(css(".latest .badge")) == ["Counted"]
    tab.press_in("Correct Fold in cycle 1", "enter")
    for key in ["down", "down", "up", last_key] { tab.press(key) }
    expect tab.count(css("[role=menu]")) == 0 and tab.texts(css(".doing")) == ["Fill"]
  }

  expect tab.texts(css(".latest .badge")) == ["Fumble"]
}

test "a menu keeps the keys that aren't the watch's, and its dialog keeps them all" {
  tab = start_watch()
  tab.click("Study")
  tab.press("d")
  expect tab.is_focused("Delete…")
  tab.click("Delete…")
  for key in ["s", "escape"] { tab.press(key) }
  expect tab.texts(css(".doing")) == ["Fold"]
}

test "a menu still keeps the keys under Readings, and those with Ctrl under Stopwatch" {
  (part, key) = each(("Readings", "s"), ("Stopwatch", "ctrl+s"))
  tab = start_saved(fold_and_fill())
  tab.click(part)
  open_menu(tab, "Study", false)
  tab.press(key)
  expect tab.count(menu) == 1
  tab.press("escape")
  tab.click("Stopwatch")
  expect face(tab)[0] == "Fold"
}

test "a click on anything but a running watch's button only closes an open menu" {
  tab = start_saved(fold_and_fill())
  for target in ["Results", "Redo", "Study", css(".dial")] {
    open_menu(tab, "Study", false)
    click_over(tab, target)
    expect tab.count(menu) == 0 and face(tab)[0] == "Fold"
  }

  tab.press("s")
  open_menu(tab, "Study", false)
  click_over(tab, "Start the watch")
  expect tab.count(menu) == 0 and face(tab)[0] == "Ready"
}

test "no key reaches a stopped watch from an open menu, and the next key after it does" {
  tab = open_saved(packing())
  tab.click("Stopwatch")
  for key in ["space", "space", "s", "space", "z"] { tab.press(key) }
  tab.press_in(each("Study", "Correct Fold in cycle 1"), "enter")
  tab.press("down")  // The Study menu's first item would turn to the results.
  tab.press(each("space", "z", "y"))
  tab.press("escape")
  expect face(tab)[0] == "Ready"
  tab.press("space")
  expect face(tab)[0] == "Fold"
}

test "with the watch stopped, Space picks a correction from its menu, and doesn't start it" {
  tab = start_watch()
  play(tab, [(4s, "space"), (0s, "s")])
  tab.press_in("Correct Fold in cycle 1", "enter")
  tab.press("space")
  expect tab.texts(css(".doing")) == ["Ready"]
  expect tab.texts(css(".latest .badge")) == ["Unfinished", "Missed tap"]
}
