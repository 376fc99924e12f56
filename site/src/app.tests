import test_tabs { css, open_tab }
import ./driving { eventful_results, open_saved }
import ./rules/example { example_study }
import ./rules/samples { brisk_and_slow, night, timed, uneven_runs }

with test_tabs

test "every screen fits a phone, where the watch's buttons need no scrolling" {
  tab = open_tab("/")
  tab.resize(360, 740)
  expect not tab.overflows_horizontally(css("html"))
  for control in ["Try the example", "Job", "Readings", "Stopwatch"] {
    tab.click(control)
    expect not tab.overflows_horizontally(css("html"))
  }

  last_chore = tab.bounding_box(css(".keys button:last-of-type"))
  expect last_chore.y + last_chore.height <= 740.0
}

test "nothing that's clicked or typed at random breaks the page" {
  set_time_limit(120s)
  tab = eventful_results()
  tab.click(each("Job", "Stopwatch", "Results", "Readings"))
  tab.run_random_steps(40)
}

test "the example's results fit a sheet of paper" {
  tab = open_tab("/")
  tab.click("Try the example")
  tab.resize(680, 1000)  // This is A4, with margins of 15 mm.
  tab.set_printing(true)
  expect not tab.overflows_horizontally(css("html, .card"))
}

test "with names of any length, the results fit paper and a phone" {
  (width, is_printing) = each((680, true), (360, false))
  letters = each(12, 30, 60)
  var study = example_study(Moment.epoch())
  for edit task in study.job.tasks { task.name = "{"x".repeat(letters)} {task.id}" }

  tab = open_saved(study)
  tab.resize(width, 1000)
  tab.set_printing(is_printing)
  expect tab.is_visible("Standard time") and not tab.overflows_horizontally(css("html, .card"))
}

test "nine workers with names of any length fit a phone and paper" {
  set_time_limit(120s)
  name = "W".repeat(each(5, 60))
  var study = brisk_and_slow()
  study.crew.rename(night, name)
  study.crew.set_pace(night, 100)
  for number in 3..=9 { study.crew.add("{name} {number}") }

  tab = open_saved(study)
  tab.resize(360, 740)
  for part in ["Results", "Job", "Readings", "Stopwatch"] {
    tab.click(part)
    expect not tab.overflows_horizontally(css("html, .card, .stopwatch"))
  }

  stop = tab.bounding_box("Stop")
  expect stop.y + stop.height <= 740.0
  tab.click("Watching: {name}")
  menu = tab.bounding_box(css("[role=menu]"))
  expect menu.x >= 0.0 and menu.x + menu.width <= 360.0
  expect not tab.overflows_horizontally(css("[role=menu]"))
  tab.press("escape")

  tab.click("Results")
  tab.resize(680, 1000)
  tab.set_printing(true)
  expect tab.count(css(".tally")) == 9 and not tab.overflows_horizontally(css("html, .card"))
}

test "nothing that's clicked or typed at random breaks a study of several workers" {
  set_time_limit(120s)
  var study = uneven_runs(night)
  study.crew.add("Late")
  tab = open_saved(study)
  tab.click(each("Job", "Stopwatch", "Results", "Readings"))
  tab.run_random_steps(40)
}

test "an interruption's menu fits a phone, with many chores and long names" {
  var study = timed([(3s, :interruption), (40s, :tap), (5s, :stop)])
  for number in 1..=25 { study.job.add("{"W".repeat(60)} {number}", :chore(50)) }

  tab = open_saved(study)
  tab.resize(360, 740)
  tab.click(each("Stopwatch", "Readings"))
  tab.click("Correct Interruption in cycle 1")
  menu = tab.bounding_box(css("[role=menu]"))
  expect menu.x >= 0.0 and menu.x + menu.width <= 360.0
  expect not tab.overflows_horizontally(css("html, [role=menu]"))

  last_chore = "{"W".repeat(60)} 25"
  tab.click("It was a chore: {last_chore}")
  expect tab.is_visible("Correct {last_chore} in cycle 1")
}
