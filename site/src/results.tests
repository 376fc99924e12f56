import test_tabs { BrowserTab, css }
import ./driving { enter, eventful_results, open_saved, play, play_cycles, start_watch }
import ./rules/samples { after_cycles, timed }

with test_tabs

fn column(tab: BrowserTab, number: Int) -> List<Text> {
  tab.texts(css(".build-up tbody tr > :nth-child({number})"))
}

test "the standard has a twentieth of the chore, and none of what was set aside" {
  tab = eventful_results()
  expect column(tab, 2) == ["5.00 s", "11.00 s", "3.00 s", "20.00 s"]
  expect column(tab, 4) == ["1", "1", "1", "20"]
  expect column(tab, 5) == ["5.00 s", "11.00 s", "3.00 s", "1.00 s"]
  expect tab.texts(css(".build-up dd")) == ["20.00 s", "3.00 s", "23.00 s"]
  expect tab.texts(css(".standard :is(.badge, .figure)")) == ["Provisional", "23.00 s per piece"]
  widths = tab.bounding_boxes(css(".standard .bar span")).map(it => it.width)
  expect widths.map(it => (it / widths.sum() * 23.0).round()) == [5.0, 11.0, 3.0, 1.0, 3.0]
}

test "each part of the standard is shown under its own name" {
  tab = eventful_results()
  enter(tab, "Allowance for rest", "10")
  tips = [1, 2, 3, 4, 5].map(
    it => tab.attribute(css(".standard .bar span:nth-of-type({it})"), "data-tip") else ""
  )
  expect tips
    == ["Fold: 5.00 s", "Fill: 11.00 s", "Tape: 3.00 s", "Fetch cartons: 1.00 s", "Rest: 2.00 s"]
  expect tab.texts(css(".build-up dt"))
    == ["Normal time (added before rounding)", "Rest, at 10%", "Standard time per piece"]
}

test "the pace and the allowance change the standard, and a row's own pace can be cleared" {
  tab = eventful_results()
  enter(tab, "Worker's pace", "120")
  enter(tab, "Pace for Fill", "80")
  enter(tab, "Allowance for rest", "10")
  expect column(tab, 5) == ["6.00 s", "8.80 s", "3.60 s", "1.20 s"]
  expect tab.texts(css(".build-up dd")) == ["19.60 s", "1.96 s", "21.56 s"]
  enter(tab, "Pace for Fill", "")
  expect tab.is_visible("26.40 s per piece")
}

test "a pace or an allowance that makes no sense changes nothing" {
  tab = eventful_results()
  enter(tab, "Pace for Tape", "200")
  enter(
    tab,
    each("Worker's pace", "Allowance for rest", "Pace for Tape"),
    each("-5", "1100", "fast"),
  )
  expect tab.is_visible("26.45 s per piece")
}

test "no time is given for half a cycle" {
  tab = start_watch()
  play(tab, [(4s, "space"), (1s, "s")])
  tab.click("Results")
  expect tab.is_visible("There will be a time here once every step has a reading that counts.")
  expect column(tab, 5) == ["4.00 s", "–", "–", "–"] and tab.count(css(".build-up dd")) == 0
}

test "a chore that hasn't been timed is named beside the standard" {
  tab = start_watch()
  play_cycles(tab, [3s])
  tab.click("Results")
  expect tab.is_visible("This is too low, since it has no time yet for “Fetch cartons”.")
}

test "a cycle that finishes two pieces halves the steps, but not the chore" {
  tab = eventful_results()
  tab.click("Job")
  enter(tab, "Pieces finished in each cycle", "2")
  tab.click("Results")
  expect column(tab, 5) == ["2.50 s", "5.50 s", "1.50 s", "1.00 s"]
}

test "a long job has all of its rows on one page" {
  var study = timed([(4s, :stop)])
  for number in 6..=30 { study.job.add("Step {number}", :step) }
  expect column(open_saved(study), 1).size == 30
}

test "the standard is provisional for as long as any chore needs readings" {
  tab = open_saved(after_cycles([10s, 10s, 10s, 10s, 10s]))
  expect tab.texts(css(".standard .badge")) == ["Provisional"]
  for control in ["Job", "Remove Fetch cartons", "Remove Change roll", "Results"] {
    tab.click(control)
  }

  expect tab.texts(css(".standard .badge")) == ["Trusted"]
}
