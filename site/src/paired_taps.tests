// A step's end and the start that comes straight after it, which are marked as missed together.
import test_tabs { BrowserTab }
import ./driving {
  correct, listed_readings, observed_and_standard, play, save_and_open_elsewhere, start_saved,
}
import ./rules/samples { fold_and_fill }

with test_tabs

const beside_both_taps: List<Text> = ["Fill 38.00", "Fold 4.00", "Fetch 10.00"]

fn missed_readings(tab: BrowserTab) -> List<Text> {
  listed_readings(tab).filter_map(it => it.strip_suffix(" Missed tap").map(rest => "{rest}"))
}

// The worker leaves after 8 seconds of Fill, and that's noticed 30 seconds late.
fn notice_late_with_space(key: Str) -> BrowserTab {
  tab = start_saved(fold_and_fill())
  play(tab, [(4s, "space"), (38s, "space"), (0s, key), (10s, key), (4s, "space"), (8s, "space")])
  tab.press("s")
  tab
}

test "a step's end and a chore's start that go together are marked together, from either menu" {
  tab = notice_late_with_space("1")
  if each(true, false) {
    correct(tab, "Fetch in cycle 2", "I missed the tap at its start")
  } else {
    correct(tab, "Fill in cycle 1", "I missed the tap at its end")
  }

  expect missed_readings(tab) == beside_both_taps
  tab.reload()
  expect missed_readings(tab) == beside_both_taps
  tab.click("Results")
  expect tab.is_visible("13.80 s per piece")
  expect tab.is_visible("This is too low, since it has no time yet for “Fetch”.")
}

test "taps that go together are taken back together, by one Undo or from either menu" {
  tab = notice_late_with_space("1")
  counted = listed_readings(tab)
  correct(tab, "Fetch in cycle 2", "I missed the tap at its start")
  expect missed_readings(tab) == beside_both_taps
  match each(1..=3) {
    1 => tab.press("z")
    2 => correct(tab, "Fetch in cycle 2", "The tap at its start was on time")
    else => correct(tab, "Fill in cycle 1", "The tap at its end was on time")
  }

  expect listed_readings(tab) == counted
}

test "an interruption's start and a step's end go together too, even in a saved file" {
  tab = notice_late_with_space("i")
  for opened in [tab, save_and_open_elsewhere(tab)] {
    opened.click("Stopwatch")
    correct(opened, "Interruption in cycle 2", "I missed the tap at its start")
    expect missed_readings(opened) == ["Fill 38.00", "Fold 4.00"]
  }
}

test "taps go together up to three seconds apart, and no further" {
  (gap, standard) = each((3s, "13.80 s"), (3010ms, "31.05 s"))
  tab = start_saved(fold_and_fill())
  play(tab, [(4s, "space"), (38s, "space")])
  play(tab, [(gap, "1"), (10s, "1"), (1s, "space"), (8s, "space"), (0s, "s")])
  correct(tab, "Fetch in cycle 2", "I missed the tap at its start")
  expect observed_and_standard(tab)[1] == standard
}

test "a start doesn't go with a step's end once an interruption has come between them" {
  tab = start_saved(fold_and_fill())
  play(tab, [(4s, "space"), (1s, "i"), (1s, "1"), (30s, "1"), (7s, "space"), (0s, "s")])
  correct(tab, "Fetch in cycle 1", "I missed the tap at its start")
  expect missed_readings(tab) == ["Fetch 30.00"]
  expect listed_readings(tab)[..2] == ["Fold 4.00 Counted", "Fill 8.00 Counted"]
}
