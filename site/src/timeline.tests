import test_tabs { css }
import ./driving { eventful_results, open_saved }
import ./rules/samples { timed }
import ./rules/study { Press }

with test_tabs

test "the ledger's lines add up to the time observed, even when a step is removed" {
  tab = eventful_results()
  expect tab.texts(css(".ledger dt")) == [
    "Steps that count",
    "Chores that count",
    "Excluded or unfinished",
    "Interruptions",
    "Time observed (1:39)",
  ]
  expect tab.texts(css(".ledger dd")) == ["38.00 s", "20.00 s", "26.00 s", "15.00 s", "99.00 s"]
  for control in ["Job", "Remove Fill", "Results"] { tab.click(control) }
  expect tab.texts(css(".ledger dd")) == ["16.00 s", "20.00 s", "48.00 s", "15.00 s", "99.00 s"]
}

test "the cycles are drawn to one scale, with what's excluded hatched" {
  tab = eventful_results()
  expect tab.texts(css(".cycles .total")) == ["32.00 s", "24.00 s", "41.00 s", "2.00 s"]
  expect [1, 2, 3, 4].map(it => tab.count(css(".cycles li:nth-of-type({it}) .hatched")))
    == [0, 3, 0, 1]
  second = tab.bounding_boxes(css(".lane"))[0].width / 41.0
  drawn = tab.bounding_boxes(css(".lane span")).map(it => (it.width / second).to_fixed(0))
  expect drawn.join(" ") == "4 10 3 15 9 13 2 6 12 3 20 2"
}

test "a very long cycle runs off the end of its row" {
  presses = List.filled(6, (5s, Press.tap)) + [(0s, Press.interruption), (1800s, Press.stop)]
  tab = open_saved(timed(presses))
  expect tab.texts(css(".runs-off + .total")) == ["1800.00 s"]
}

test "the ledger's bar is split as its figures are" {
  widths = eventful_results().bounding_boxes(css(".ledger .bar span")).map(it => it.width)
  expect widths.map(it => (it / widths.sum() * 99.0).round()) == [38.0, 20.0, 26.0, 15.0]
}
