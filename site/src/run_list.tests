import test_tabs { BrowserTab, css, wait }
import ./driving { call_it, observed_and_standard, open_saved, play, start_saved }
import ./rules/samples { add_cycles, day, day_and_night, fold_and_fill, night, uneven_runs }

with test_tabs

fn runs(tab: BrowserTab) -> List<Text> {
  tab.click("Readings")
  tab.texts(css(".runs tbody tr > *")).chunks(4).map(it => it.join(", "))
}

fn give(tab: BrowserTab, run: Int, from: Str, to: Str) {
  tab.click("Worker of run {run}: {from}")
  tab.click(css("[role=menuitemradio]", text: to))
}

test "the runs are listed with their cycles, time and worker" {
  expect runs(open_saved(uneven_runs(night)))
    == ["Run 1, 1–3, 56.00 s, Day", "Run 2, 4–5, 80.00 s, Night"]
  expect runs(open_saved(day_and_night())).is_empty()
}

test "a run can be given to another worker an hour later, and that can be undone and redone" {
  tab = open_saved(uneven_runs(day))
  expect observed_and_standard(tab) == ["136.00 s", "24.39 s"]
  wait(1h)
  tab.click("Readings")
  give(tab, 2, "Day", "Night")
  expect observed_and_standard(tab) == ["136.00 s", "19.78 s"] and tab.is_visible("Watching: Day")
  tab.press("z")
  expect observed_and_standard(tab) == ["136.00 s", "24.39 s"]
  play(tab, [(60s, "y")])
  tab.reload()
  expect observed_and_standard(tab) == ["136.00 s", "19.78 s"]
}

test "while the watch runs, only the earlier runs can be given away" {
  tab = start_saved(uneven_runs(day))
  expect runs(tab)[2] == "Run 3, under way, 6, 0.00 s, Day"
  expect tab.is_disabled("Worker of run 3: Day")
  give(tab, 2, "Day", "Night")
  expect tab.texts(css(".runs .chosen")) == ["Day", "Night", "Day"]
}

test "a run on a later page is the one that's given" {
  var study = day_and_night()
  for _ in 0..27 { add_cycles(edit study, day, 1, 4s, 8s) }
  tab = open_saved(study)
  tab.click("Readings")
  tab.click(css(".runs [aria-label='Next page']"))
  give(tab, 26, "Day", "Night")
  expect runs(tab) == ["Run 26, 51–52, 12.00 s, Night", "Run 27, 53–54, 12.00 s, Day"]
}

test "a run can be given away after a trip in an earlier run has been joined" {
  var study = fold_and_fill()
  study.crew.add("Night")
  tab = start_saved(study)
  play(tab, [(4s, "space"), (4s, "i"), (10s, "1"), (30s, "1"), (4s, "space"), (0s, "s")])
  play(tab, [(0s, "space"), (5s, "space"), (10s, "space"), (0s, "s")])
  tab.click("Readings")
  call_it(tab, "Fetch")
  give(tab, 2, "Worker 1", "Night")
  expect runs(tab) == ["Run 1, 1–2, 52.00 s, Worker 1", "Run 2, 3–4, 15.00 s, Night"]
  expect tab.texts(css(".readings tbody tr > :nth-child(6)"))
    == List<Text>.filled(4, "Worker 1") + List<Text>.filled(3, "Night")
  expect observed_and_standard(tab)[1] == "17.83 s"
}
