import test_tabs { BrowserTab, css }
import ./driving { enter, eventful_results, listed_readings, open_saved }
import ./rules/samples { add_cycles, after_cycles, brisk_and_slow, day, day_and_night, night }

with test_tabs

fn figures(tab: BrowserTab, row: Int) -> List<Text> {
  tab.texts(css(".spreads tbody tr:nth-of-type({row}) > :nth-child(n + 3)"))
}

// Two readings that are 2 seconds apart have a margin of 12.706 seconds. For Fill to be within 0.55
// takes 28 readings, as 2.052 × √2 / √28 is 0.548.
test "each row's figures come from its counted readings alone" {
  tab = eventful_results()
  expect figures(tab, 2) == ["11.00 s", "10.00–12.00 s", "±115.5%", "2", "26 more"]
  expect figures(tab, 3) == ["3.00 s", "3.00–3.00 s", "±0.0%", "2", "3 more"]
  expect figures(tab, 4) == ["20.00 s", "20.00–20.00 s", "–", "1", "2 more"]
}

test "a dot is placed by its distance from the average, and a fumble's is hollow" {
  tab = eventful_results()
  dot = ".spreads tbody tr:first-of-type circle"
  places = [1, 2, 3].map(it => tab.attribute(css("{dot}:nth-of-type({it})"), "cx") else "")
  expect places == ["30.0%", "100.0%", "70.0%"] and tab.count(css(dot)) == 3
  expect tab.attribute(css("{dot}.excluded"), "data-tip") == "Cycle 2: 9.00 s · Fumble"
}

test "a looser margin widens the target, and needs fewer readings" {
  tab = eventful_results()
  enter(tab, "Margin to trust", "10")
  expect figures(tab, 2)[4] == "7 more"
  expect tab.attribute(css(".spreads tbody tr:nth-of-type(2) .target"), "width") == "20.0%"
}

test "fumbles can be counted, but missed taps never are" {
  tab = eventful_results()
  tab.click("Count fumbles")
  expect figures(tab, 1)[0] == "6.33 s" and figures(tab, 2)[0] == "11.00 s"
}

// Fills of 11, 9, 10, 11 and 9 seconds have a margin of 12.4%.
test "the line under the dots reaches as far as the margin" {
  tab = open_saved(after_cycles([11s, 9s, 10s, 11s, 9s]))
  line = css(".spreads tbody tr:nth-of-type(2) .margin")
  expect tab.attribute(line, "x1") == "37.6%" and tab.attribute(line, "x2") == "62.4%"
}

test "two workers who agree once they're rated need no more cycles" {
  tab = open_saved(brisk_and_slow())
  expect tab.is_visible("17.25 s per piece") and tab.is_visible("Keep watching for chores")
  expect figures(tab, 1) == ["5.13 s", "4.00–6.25 s", "±0.0%", "10", "Enough"]
  expect tab.texts(css(".tally dl > :first-child dd")) == ["60.00 s", "93.75 s"]
  expect tab.texts(css(".ledger dd")).last() == "153.75 s"
  expect tab.has_text(css(".spreads"), "go by normal times")

  dot = ".spreads tbody tr:first-of-type circle"
  expect tab.count(css("{dot}[cx='50.0%']")) == 10
  expect tab.attribute(css("{dot}:last-of-type"), "data-tip")
    == "Cycle 11: 6.25 s by Night, 5.00 s normal · Counted"

  enter(tab, "Night's pace", "100")
  expect tab.is_visible("19.41 s per piece") and tab.is_visible("Watch 14 more cycles")
  expect figures(tab, 1) == ["5.13 s", "4.00–6.25 s", "±8.4%", "10", "14 more"]
}

test "a slow worker's readings are unusual only if their rating doesn't explain them" {
  var study = day_and_night()
  study.crew.set_pace(night, 50)
  add_cycles(edit study, day, 5, 4s, 8s)
  add_cycles(edit study, night, 1, 10s, 20s)
  tab = open_saved(study)
  expect tab.is_visible("17.25 s per piece")
  expect not listed_readings(tab).any(it => it.ends_with("unusual"))

  tab.click("Results")
  enter(tab, "Night's pace", "90")
  expect tab.is_visible("19.55 s per piece")
  expect listed_readings(tab).filter(it => it.ends_with("unusual"))
    == ["Fold 10.00 Counted, unusual", "Fill 20.00 Counted, unusual"]
}
