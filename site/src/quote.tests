import test_tabs { css }
import ./driving { enter, eventful_results }

test "an order is quoted at the standard time, rest included" with test_tabs {
  tab = eventful_results()
  expect tab.texts(css(".quote dd")) == ["156.5", "–", "–"]
  enter(tab, "Pieces in the order", "10000")
  enter(tab, "Labor cost per hour", "18.50")
  tab.reload()
  expect tab.texts(css(".quote dd")) == ["156.5", "63 h 54 min", "1,181.94"]
  enter(tab, "Labor cost per hour", "")
  expect tab.texts(css(".quote dd")) == ["156.5", "63 h 54 min", "–"]
}
