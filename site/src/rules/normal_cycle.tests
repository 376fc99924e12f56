import ./samples {
  add_cycles, add_run, day, day_and_night, filling, fold_and_fill, night, uneven_runs,
}
import ./study { Study }
import ./tallies { tallies_of }

fn cycles(study: Study) -> List<NormalCycle> {
  tallies_of(study).filter_map(it => normal_cycle_of(it))
}

test "a normal cycle has each step at its own pace, and no chore" {
  expect cycles(uneven_runs(night)).map(it => it.time()) == [150_000.0, 150_000.0]
}

test "a worker has no normal cycle until each of their steps has a reading that counts" {
  var study = uneven_runs(day)
  add_run(edit study, night, [(4s, :tap)])
  expect cycles(study).map(it => it.name) == ["Day"]
  study.job.change_task(filling, it => it.is_removed = true)
  expect cycles(study).map(it => it.time()) == [75_000.0, 32_000.0]
}

test "exactly 10% is never too far, however the averages divide, and any more is" (
  first: (u16, u16),
  others: List<(u16, u16)>,
  is_over: Bool,
) {
  var study = day_and_night()
  study.crew.set_pace(day, 100)
  study.crew.set_pace(night, 110)
  for at, (fold, fill) in others + [first] {
    excess = if is_over and at == 0 { 10ms } else { 0s }
    add_cycles(edit study, day, 1, 10ms * fold, 10ms * fill)
    add_cycles(edit study, night, 1, 10ms * fold, 10ms * fill + excess)
  }

  expect (find_mismatch(cycles(study)) is not none) == is_over
}

test "on a tie, the first worker listed is named" {
  var study = fold_and_fill()
  for number in 2..=5 { study.crew.add("Worker {number}") }
  for at, fill in [9s, 12s, 8s, 12s, 8s] { add_cycles(edit study, at + 1, at + 1, 4s, fill) }
  expect find_mismatch(cycles(study)) is some((2, 1))
}
