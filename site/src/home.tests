import test_tabs { css, open_tab }
import ./driving { eventful_results }

with test_tabs

test "the first screen's preview is the example that it offers" {
  tab = open_tab("/")
  preview = tab.texts(css(".standard"))
  tab.click("Try the example")
  expect preview.size == 1 and tab.texts(css(".standard")) == preview
}

// README.md gives these figures.
test "the example has a provisional standard, advice and a quote" {
  tab = open_tab("/")
  tab.click("Try the example")
  expect tab.texts(css(".standard :is(.badge, .figure, .advice h2)"))
    == ["Provisional", "55.89 s per piece", "Watch 15 more cycles"]
  expect tab.texts(css(".quote dd")) == ["64.4", "77 h 38 min", "1,668.99"]
}

test "studies are listed newest first, and one whose watch was left running says so" {
  tab = eventful_results()
  for control in ["All studies", "Try the example", "Stopwatch", "Start the watch", "All studies"] {
    tab.click(control)
  }

  expect tab.texts(css(".studies a")) == ["Example: packing gift boxes", "Mugs"]
  expect tab.texts(css(".studies .badge")) == ["Watch running", "Provisional"]
  expect tab.texts(css(".studies b"))[1] == "23.00 s"
}

test "a damaged study is reported, and the others still open" {
  tab = eventful_results()
  tab.store_file("studies/damaged", "not JSON".bytes)
  tab.visit("/")
  expect tab.is_visible("1 saved study couldn't be read.") and tab.is_visible("Mugs")
}
