// Undo and Redo on the page. rules/history.tests has their model.
import test_tabs { BrowserTab, css, open_tab, wait }
import ./driving {
  enter, face, listed_readings, observed_and_standard, play, start_saved, start_watch,
}
import ./rules/samples { fold_and_fill }

with test_tabs

const late_undo = "It's too late to undo that Stop. Space begins a new cycle."
const late_redo = "It's too late to redo that Start. Space begins a new cycle."

fn header(tab: BrowserTab) -> List<Text> { tab.texts(css(".stopwatch header p")) }

test "Undo gives an early tap's time back, and Redo restores the tap where it was" {
  tab = start_watch()
  play(tab, [(4s, "space"), (2s, "z")])
  expect face(tab) == ["Fold", "6.0", "Next: Fill"]
  play(tab, [(1s, "y")])
  expect face(tab) == ["Fill", "3.0", "Next: Tape"]
}

test "Undo passes over a key that did nothing" {
  tab = start_watch()
  play(tab, [(2s, "i"), (1s, "f"), (1s, "z")])
  expect face(tab) == ["Fold", "4.0", "Next: Fill"]
}

test "Undo and Redo leave a later change to the job alone" {
  tab = start_watch()
  play(tab, [(4s, "space")])
  tab.click("Results")
  enter(tab, "Allowance for rest", "10")
  for control in ["Stopwatch", "Undo"] { tab.click(control) }
  expect face(tab)[0] == "Fold"
  for control in ["Redo", "Results"] { tab.click(control) }
  expect tab.value("Allowance for rest") == "10"
}

test "Undo doesn't reach into the study that was open before" {
  tab = start_watch()
  play(tab, [(4s, "space")])
  for control in ["All studies", "New study", "Stopwatch"] { tab.click(control) }
  tab.press("z")
  expect face(tab) == ["Ready", "0.0", "Add a step under Job"]
}

test "two tabs work one watch, and neither can undo over the other's taps" {
  first = start_watch()
  second = open_tab(first.address())
  play(second, [(4s, "space")])
  wait(1s)
  expect face(first) == ["Fill", "1.0", "Next: Tape"] and first.is_disabled("Undo")
  first.press("space")
  wait(1s)
  expect face(second) == ["Tape", "1.0", "Next: Fold"] and second.is_disabled("Undo")
}

test "Undo goes back 100 keys, and no further" {
  set_time_limit(120s)
  tab = start_saved(fold_and_fill())
  for key in ["space", "z"] {
    for _ in 0..101 { tab.press(key) }
  }

  expect tab.is_disabled("Undo") and face(tab)[0] == "Fill" and header(tab)[0] == "Cycle 1"
  expect listed_readings(tab) == ["Fold 0.00 Counted", "Fill 0.00 Under way"]
}

test "a Stop can't be undone after a break, though the keys since then can" {
  tab = start_saved(fold_and_fill())
  play(tab, [(4s, "space"), (6s, "space"), (2s, "s"), (1h, "z")])
  expect header(tab) == ["Stopped", "Observed 0:12"] and tab.is_visible(late_undo)
  expect observed_and_standard(tab) == ["12.00 s", "11.50 s"]

  play(tab, [(60s, "space"), (1s, "z")])
  expect header(tab) == ["Stopped", "Observed 0:12"] and not tab.is_visible(late_undo)
  for _ in 0..3 { tab.click("Undo") }
  expect header(tab) == ["Stopped", "Observed 0:12"] and tab.is_visible(late_undo)
  expect observed_and_standard(tab) == ["12.00 s", "11.50 s"]
}

test "a Stop that's undone after ten seconds was a slip" {
  tab = start_saved(fold_and_fill())
  play(tab, [(2s, "s"), (10s, "z"), (1s, "space")])
  expect not tab.is_visible(late_undo)
  expect listed_readings(tab) == ["Fold 13.00 Counted", "Fill 0.00 Under way"]
}

test "a hundredth of a second later, the Stop stands" {
  tab = start_saved(fold_and_fill())
  play(tab, [(2s, "s")])
  wait(10ms)
  play(tab, [(10s, "z"), (1s, "space")])
  expect header(tab) == ["Cycle 2", "Observed 0:02"]
  expect listed_readings(tab) == ["Fold 2.00 Unfinished", "Fold 0.00 Under way"]
}

test "a Start can be redone ten seconds after its Undo, however long the watch had run" {
  tab = start_saved(fold_and_fill())
  play(tab, [(20s, "z"), (10s, "y"), (1s, "space")])
  expect not tab.is_visible(late_redo)
  expect listed_readings(tab) == ["Fold 31.00 Counted", "Fill 0.00 Under way"]
}

test "a Start can't be redone any later" {
  tab = start_saved(fold_and_fill())
  play(tab, [(20s, "z")])
  wait(each(10_010ms, 1h))
  tab.press("y")
  expect header(tab) == ["Stopped", "Observed 0:00"] and tab.is_visible(late_redo)
  play(tab, [(1s, "space")])
  expect header(tab) == ["Cycle 1", "Observed 0:00"]
}

test "late presses show one notice, for five seconds from the last of them" {
  (stop, late, notice) = each(("s", "z", late_undo), ("z", "y", late_redo))
  tab = start_saved(fold_and_fill())
  play(tab, [(2s, stop), (11s, late), (0s, late), (4s, late)])
  wait(4s)
  expect tab.count(css(".toast")) == 1 and tab.is_visible(notice)
  wait(2s)
  expect tab.count(css(".toast")) == 0

  play(tab, [(0s, late), (0s, late), (0s, late)])
  expect tab.count(css(".toast")) == 1
  tab.click("OK")
  expect tab.count(css(".toast")) == 0
  tab.press(late)
  expect tab.count(css(".toast")) == 1
}

test "on a phone, being told that it's too late covers none of the watch's buttons" {
  tab = start_saved(fold_and_fill())
  tab.resize(360, 740)
  play(tab, [(0s, "s"), (11s, "z"), (0s, "z"), (0s, "z"), (0s, "z")])
  wait(1s)
  notices = tab.bounding_boxes(css(".toast"))
  top_button = tab.bounding_box("Start the watch")
  expect not notices.is_empty() and notices.all(it => 0.0 <= it.y <= top_button.y - it.height)
}
