import test_tabs { BrowserTab, css, role }
import ./driving { correct, download_csv, eventful_results, open_saved }
import ./rules/samples { after_cycles, night, uneven_runs }

with test_tabs

fn open_readings() -> BrowserTab {
  tab = eventful_results()
  tab.click("Readings")
  tab
}

test "every reading is listed in the order that it began" {
  tab = open_readings()
  times = [4, 10, 15, 3, 9, 13, 2, 6, 20, 12, 3, 2]
  expect tab.texts(css(".readings tbody tr > :nth-child(4)")) == times.map(it => "{it}.00")
  expect tab.texts(css(".readings tbody .badge")).filter(it => it != "Counted")
    == ["Set aside", "Fumble", "Missed tap", "Missed tap", "Unfinished"]
}

test "a correction in a sorted table changes its own reading, and the results" {
  tab = open_readings()
  tab.click(role(:button, "Seconds"))
  correct(tab, "Fill in cycle 3", "Leave it out")
  tab.click("Results")
  expect tab.is_visible("21.85 s per piece")
}

test "taking back a missed tap lets both steps count" {
  tab = open_readings()
  correct(tab, "Fill in cycle 2", "The tap at its end was on time")
  expect tab.texts(css(".readings tbody .badge"))[5..7] == ["Counted", "Counted"]
}

test "owning up to a late end of an interruption excludes the step that it broke into" {
  tab = open_readings()
  correct(tab, "Interruption in cycle 1", "I missed the tap at its end")
  expect tab.texts(css(".readings tbody .badge"))[..4]
    == ["Counted", "Missed tap", "Set aside", "Counted"]
  tab.click("Results")
  expect tab.is_visible("24.15 s per piece")
}

test "a fumble can be marked afterward, and another taken back" {
  tab = open_readings()
  correct(tab, "Fold in cycle 1", "It was a fumble")
  correct(tab, "Fold in cycle 2", "It was ordinary work")
  expect tab.texts(css(".readings tbody .badge"))[..5]
    == ["Fumble", "Counted", "Set aside", "Counted", "Counted"]
}

test "the CSV file has a line for each reading" {
  tab = eventful_results()
  lines = download_csv(tab)
  expect tab.downloads().map(it => it.name) == ["Mugs.csv"] and lines.size == 13
  expect lines[6].replace("\"", "") == "6,2,Fill,13.00,Missed tap,Worker 1"
}

test "the CSV file points out an unusual reading, unless a fumble explains it" {
  var study = after_cycles([10s, 10s, 10s, 30s, 40s])
  study.tape.mark_reading(13, :fumble)
  study.job.counts_fumbles = true
  lines = download_csv(open_saved(study)).map(it => it.replace("\"", ""))
  expect lines[11] == "11,4,Fill,30.00,Counted, unusual,Worker 1"
  expect lines[14] == "14,5,Fill,40.00,Counted fumble,Worker 1"
}

test "the table can be filtered by worker, and the CSV file ends each line with theirs" {
  tab = open_saved(uneven_runs(night))
  tab.click("Readings")
  tab.click("Filter by Worker")
  tab.click(css("label", text: "Night 4"))
  tab.press("escape")
  lines = download_csv(tab)
  expect tab.texts(css(".readings tbody tr > :nth-child(2)")) == ["7", "8", "9", "10"]
  expect lines[0].ends_with("number,cycle,activity,seconds,status,worker")

  // Fold's normal times are 5, 5 and 8 seconds, so Night's is unusual.
  expect lines[6..8] == ["6,3,Fetch,32.00,Counted,Day", `7,4,Fold,10.00,"Counted, unusual",Night`]
}
