import test_tabs { BrowserTab, css }
import ./driving { enter, eventful_results, open_saved }
import ./rules/samples { after_cycles }

with test_tabs

fn figures(tab: BrowserTab, row: Int) -> List<Text> {
  tab.texts(css(".spreads tbody tr:nth-of-type({row}) > :nth-child(n + 3)"))
}

// Two readings that are 2 seconds apart have a margin of 12.706 seconds. For Fill to be within 0.55
// takes 28 readings, as 2.052 × √2 / √28 is 0.548.
test "each row's figures come from its counted readings alone" {
  tab = eventful_results()
  expect figures(tab, 2) == ["11.00 s", "10.00–12.00 s", "±115.5%", "2", "26 more"]
  expect figures(tab, 3) == ["3.00 s", "3.00–3.00 s", "±0.0%", "2", "3 more"]
  expect figures(tab, 4) == ["20.00 s", "20.00–20.00 s", "–", "1", "2 more"]
}

test "a dot is placed by its distance from the average, and a fumble's is hollow" {
  tab = eventful_results()
  dot = ".spreads tbody tr:first-of-type circle"
  places = [1, 2, 3].map(it => tab.attribute(css("{dot}:nth-of-type({it})"), "cx") else "")
  expect places == ["30.0%", "100.0%", "70.0%"] and tab.count(css(dot)) == 3
  expect tab.attribute(css("{dot}.excluded"), "data-tip") == "Cycle 2: 9.00 s · Fumble"
}

test "a looser margin widens the target, and needs fewer readings" {
  tab = eventful_results()
  enter(tab, "Margin to trust", "10")
  expect figures(tab, 2)[4] == "7 more"
  expect tab.attribute(css(".spreads tbody tr:nth-of-type(2) .target"), "width") == "20.0%"
}

test "fumbles can be counted, but missed taps never are" {
  tab = eventful_results()
  tab.click("Count fumbles")
  expect figures(tab, 1)[0] == "6.33 s" and figures(tab, 2)[0] == "11.00 s"
}

// Fills of 11, 9, 10, 11 and 9 seconds have a margin of 12.4%.
test "the line under the dots reaches as far as the margin" {
  tab = open_saved(after_cycles([11, 9, 10, 11, 9]))
  line = css(".spreads tbody tr:nth-of-type(2) .margin")
  expect tab.attribute(line, "x1") == "37.6%" and tab.attribute(line, "x2") == "62.4%"
}
