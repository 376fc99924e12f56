import test_tabs { BrowserTab, css, open_tab }
import ./driving {
  choose_worker, correct, enter, listed_readings, notice_fetch_late, open_saved, play, play_cycles,
  start_saved, start_watch,
}
import ./rules/samples { add_run, day, day_and_night, fetching, fold_and_fill, night, packing }
import ./rules/study { Press }

with test_tabs

// Neither worker has been rated. Night has been watched to the end of Fold.
fn watch_unrated_workers() -> BrowserTab {
  var study = day_and_night()
  for worker in [day, night] { study.crew.set_pace(worker, 100) }
  tab = start_saved(study)
  play(tab, [(4s, "space"), (8s, "space"), (0s, "s")])
  choose_worker(tab, "Night")
  play(tab, [(0s, "space"), (5s, "space")])
  tab
}

// Returns the warning by Stopwatch's advice, which has to be the same as the one under Results.
fn rating_warning(tab: BrowserTab) -> List<Text> {
  tab.click("Results")
  under_results = tab.texts(css(".standard p.warning"))
  tab.click("Stopwatch")
  expect tab.texts(css(".card:has(> .advice) > p.warning")) == under_results
  under_results
}

// Fetch is once per 100 pieces. A cycle follows each fetch.
fn after_fetches(fetches: [Duration]) -> BrowserTab {
  var study = fold_and_fill()
  study.job.change_task(fetching, it => it.kind = :chore(100))
  cycle: List<(Duration, Press)> = [(4s, :tap), (8s, :tap)]
  var presses = cycle + cycle
  for fetch in fetches {
    presses.extend([(0s, :chore(fetching)), (fetch, :chore(fetching))])
    presses.extend(cycle)
  }

  add_run(edit study, day, presses)
  open_saved(study)
}

test "the step that varies is the one that needs more readings" {
  tab = start_watch()
  play_cycles(tab, [11s, 9s, 10s, 11s, 9s])
  expect tab.texts(css(".advice :is(h2, p)")) == [
    "Watch 13 more cycles",
    "“Fill” and “Fetch cartons” need more readings.",
    "“Fetch cartons” needs 3 more readings, about 60 cycles.",
  ]
  expect tab.texts(css(".meters .count")) == ["5 counted", "5 counted", "5 counted", "0 counted"]
  expect tab.texts(css(".meters .badge")) == ["Enough", "13 more", "Enough", "3 more"]
  expect tab.attribute(css(".meters li:nth-of-type(2) .track span"), "style") == "width: 27%;"
}

test "the advice gives the least to watch, and then an estimate while many tasks need readings" {
  var study = fold_and_fill()
  study.job.add("Sweep", :chore(50))
  tab = open_saved(study)
  tab.click("Stopwatch")
  expect tab.is_visible("Watch at least 5 cycles")
  play(tab, [(0s, "space"), (4s, "space"), (0s, "s")])
  expect tab.is_visible("Watch 5 more cycles")
  expect tab.is_visible("The count is an estimate, and moves as readings come in.")
}

test "a steady job is trusted once its chore has been timed too" {
  tab = start_watch()
  play_cycles(tab, [2s, 2s, 2s, 2s])
  expect tab.is_visible("Watch 1 more cycle")
  play_cycles(tab, [2s])
  expect tab.is_visible("Keep watching for chores")
  for _ in 0..3 { play(tab, [(0s, "1"), (5s, "1")]) }
  expect tab.is_visible("You've watched enough")
  expect tab.is_visible("Every step's average is within ±5%, at 95% confidence.")
}

test "the example has had a fumble and a missed tap, and can be carried on" {
  tab = open_tab("/")
  tab.click("Try the example")
  tab.click("Stopwatch")
  play(tab, [(0s, "space"), (6s, "space")])
  expect tab.texts(css(".meters .count")) == [15, 14, 13, 12, 14, 3, 1].map(it => "{it} counted")
}

test "the headline counts the steps, and a chore's cycles go by the pieces in each" {
  tab = notice_fetch_late(3s)
  expect tab.is_visible("Watch 3 more cycles")
  expect tab.is_visible("“Fetch” needs 2 more readings, about 40 cycles.")
  tab.click("Job")
  enter(tab, "Pieces finished in each cycle", "12")
  tab.click("Results")
  expect tab.is_visible("Watch 3 more cycles")
  expect tab.is_visible("“Fetch” needs 2 more readings, about 4 cycles.")
}

test "each chore has a line from the first reading until it has enough" {
  var study = packing()
  study.job.pieces_per_cycle = 30
  tab = open_saved(study)
  tab.click("Stopwatch")
  lines = css(".advice p + p")
  expect tab.texts(lines).is_empty()

  play(tab, [(0s, "space"), (0s, "1"), (1s, "1"), (0s, "1"), (1s, "1")])
  roll = "“Change roll” needs 3 more readings, about 10 cycles."
  expect tab.texts(lines) == ["“Fetch cartons” needs 1 more reading, about 1 cycle.", roll]
  play(tab, [(0s, "1"), (1s, "1")])
  expect tab.texts(lines) == [roll]
}

test "Stopwatch says to check two workers' ratings whenever Results does" {
  warning = "Check Day's and Night's ratings. Their normal cycles, 12.00 s and 15.00 s, are more than 10% apart."
  tab = watch_unrated_workers()
  expect rating_warning(tab).is_empty()
  play(tab, [(10s, "space")])
  expect tab.is_visible(warning)
  play(tab, [(0s, "s")])
  expect rating_warning(tab) == [warning]

  if each(false, true) {
    for control in ["Job", "Leave out Night"] { tab.click(control) }
  } else {
    tab.click("Results")
    enter(tab, "Night's pace", "80")
  }

  expect rating_warning(tab).is_empty()
}

test "the warning keeps each figure on a line with its unit, however wide the screen" {
  set_time_limit(120s)
  tab = watch_unrated_workers()
  play(tab, [(10s, "space"), (0s, "s")])
  tab.click(each("Stopwatch", "Results"))
  figures = css("p.warning span")
  expect tab.texts(figures) == ["12.00 s", "15.00 s"]

  // A unit is wider than these steps, so at one of them it's the first thing that doesn't fit.
  for width in 320..560 by 8 {
    tab.resize(width, 740)
    expect tab.bounding_boxes(figures).all(it => it.height < 30.0)
  }
}

test "a double press is pointed out among three fetches, and counts until it's left out" {
  tab = after_fetches([40s, 40s, 200ms])
  warning = "The averages include 1 unusual reading. Check under Readings."
  expect tab.is_visible("14.11 s per piece") and tab.is_visible("Trusted")
  expect tab.is_visible(warning)
  expect listed_readings(tab).filter(it => it.ends_with("unusual"))
    == ["Fetch 0.20 Counted, unusual"]

  correct(tab, "Fetch in cycle 5", "Leave it out")
  tab.click("Results")
  expect tab.is_visible("14.26 s per piece") and tab.is_visible("Provisional")
  expect not tab.is_visible(warning)
}

test "a double press isn't unusual among just two fetches" {
  expect listed_readings(after_fetches([40s, 200ms])).filter(it => it.starts_with("Fetch"))
    == ["Fetch 40.00 Counted", "Fetch 0.20 Counted"]
}
