import test_tabs { css, open_tab }
import ./driving { eventful_results, open_saved }
import ./rules/example { example_study }

with test_tabs

test "every screen fits a phone, where the watch's buttons need no scrolling" {
  tab = open_tab("/")
  tab.resize(360, 740)
  expect not tab.overflows_horizontally(css("html"))
  for control in ["Try the example", "Job", "Readings", "Stopwatch"] {
    tab.click(control)
    expect not tab.overflows_horizontally(css("html"))
  }

  last_chore = tab.bounding_box(css(".keys button:last-of-type"))
  expect last_chore.y + last_chore.height <= 740.0
}

test "nothing that's clicked or typed at random breaks the page" {
  set_time_limit(120s)
  tab = eventful_results()
  tab.click(each("Job", "Stopwatch", "Results", "Readings"))
  tab.run_random_steps(40)
}

test "the example's results fit a sheet of paper" {
  tab = open_tab("/")
  tab.click("Try the example")
  tab.resize(680, 1000)  // This is A4, with margins of 15 mm.
  tab.set_printing(true)
  expect not tab.overflows_horizontally(css("html, .card"))
}

test "with names of any length, the results fit paper and a phone" {
  (width, is_printing) = each((680, true), (360, false))
  letters = each(12, 30, 60)
  var study = example_study(Moment.epoch())
  for edit task in study.job.tasks { task.name = "{"x".repeat(letters)} {task.id}" }

  tab = open_saved(study)
  tab.resize(width, 1000)
  tab.set_printing(is_printing)
  expect tab.is_visible("Standard time") and not tab.overflows_horizontally(css("html, .card"))
}
