import test_tabs { css, wait }
import ./driving { face, open_saved, play, set_up_job, start_saved, start_watch }
import ./rules/samples { fold_and_fill, timed }

with test_tabs

test "Space starts the watch, and goes round the steps" {
  tab = set_up_job()
  tab.click("Stopwatch")
  expect face(tab) == ["Ready", "0.0", "First: Fold"] and tab.is_disabled("Missed tap")
  play(tab, [(30s, "space"), (4s, "space"), (10s, "space"), (3s, "space"), (4s, "space")])
  wait(2s)
  expect face(tab) == ["Fill", "2.0", "Next: Tape"]
  expect tab.texts(css(".stopwatch header p")) == ["Cycle 2", "Observed 0:23"]
  expect tab.attribute(css(".arc.current"), "stroke-dashoffset") == "-121.5"
}

test "a step waits through an interruption and a chore" {
  tab = start_watch()
  play(tab, [(2s, "i")])
  wait(7s)
  expect face(tab) == ["Interruption", "7.0", "Then back to: Fold"] and tab.is_disabled("Fumble")
  tab.click("Back to work")
  play(tab, [(1s, "1")])
  wait(5s)
  expect face(tab) == ["Fetch cartons", "5.0", "Then back to: Fold"]
  tab.click("End chore")
  expect face(tab) == ["Fold", "3.0", "Next: Fill"]
}

test "after a click on Stop, Space starts a new cycle, and the break isn't observed" {
  tab = start_watch()
  play(tab, [(4s, "space")])
  tab.click("Stop")
  play(tab, [(600s, "space")])
  expect face(tab)[0] == "Fold"
  expect tab.texts(css(".stopwatch header p")) == ["Cycle 2", "Observed 0:04"]
}

test "the watch runs on through a reload" {
  tab = start_watch()
  play(tab, [(4s, "space")])
  wait(2s)
  tab.reload()
  wait(1s)
  expect face(tab) == ["Fill", "3.0", "Next: Tape"]
}

test "a tenth chore has a button, though it has no key" {
  var study = timed([(4s, :stop)])
  for number in 3..=10 { study.job.add("Chore {number}", :chore(50)) }
  tab = open_saved(study)
  for control in ["Stopwatch", "Start the watch", "Chore 10"] { tab.click(control) }
  expect face(tab)[0] == "Chore 10"
}

test "a step is timed to the hundredth of a second" {
  tab = start_watch()
  wait(4370ms)
  tab.press("space")
  expect tab.texts(css(".latest b")) == ["4.37 s"]
}

test "the guide to the keys gives both limits" {
  tab = start_saved(fold_and_fill())
  expect tab.has_text(css(".guide"), "within 3 seconds")
  expect tab.has_text(css(".guide"), "undone for 10 seconds")
}
