import test_tabs { css }
import ./driving { enter, eventful_results, open_saved, play, start_saved }
import ./rules/samples { fold_and_fill, timed }

test "an order is quoted at the standard time, rest included" with test_tabs {
  tab = eventful_results()
  expect tab.texts(css(".quote dd")) == ["156.5", "–", "–"]
  enter(tab, "Pieces in the order", "10000")
  enter(tab, "Labor cost per hour", "18.50")
  tab.reload()
  expect tab.texts(css(".quote dd")) == ["156.5", "63 h 54 min", "1,181.94"]
  expect tab.texts(css(".quote dt")) == ["Pieces an hour", "Work", "Labor cost"]
  enter(tab, "Labor cost per hour", "18")
  expect tab.texts(css(".quote dd"))[2] == "1,150.00"
  enter(tab, "Labor cost per hour", "")
  expect tab.texts(css(".quote dd")) == ["156.5", "63 h 54 min", "–"]
}

test "an order and a rate just under their limits are quoted to the cent" with test_tabs {
  tab = eventful_results()
  enter(tab, "Pieces in the order", "9999999")
  enter(tab, "Labor cost per hour", "9999999.99")
  expect tab.texts(css(".quote dd")) == ["156.5", "63,888 h 53 min", "638,888,824,361.11"]
}

test "the allowance is a whole 0 to 100, and a tiny standard is quoted in full" with test_tabs {
  tab = start_saved(fold_and_fill())
  play(tab, [(4s, "space"), (8s, "space"), (0s, "s")])
  tab.click("Results")
  for (allowance, standard) in [("12.5", "13.80 s"), ("0", "12.00 s"), ("100", "24.00 s")] {
    enter(tab, "Allowance for rest", allowance)
    expect tab.is_visible("{standard} per piece")
  }

  enter(tab, "Allowance for rest", "15")
  enter(tab, "Pieces in the order", "100000")
  enter(tab, "Labor cost per hour", "20")
  tab.click("Job")
  enter(tab, "Pieces finished in each cycle", "200")
  tab.click("Results")
  expect tab.is_visible("0.0690 s per piece")
  expect tab.texts(css(".quote dd"))[1..] == ["1 h 55 min", "38.33"]
}

test "half a cycle gets no quote" with test_tabs {
  tab = open_saved(timed([(4s, :tap), (1s, :stop)]))
  enter(tab, "Pieces in the order", "10000")
  expect tab.count(css(".quote dd")) == 0
}
