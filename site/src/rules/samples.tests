// Studies for the tests of the rules.
import ./reading { Centis, WorkerId }
import ./study { Press, Study }

// Its steps have the ids 1 to 3, and its chores 4 and 5.
pub fn packing() -> Study {
  var study = Study { created: Moment.epoch() }
  for name in ["Fold", "Fill", "Tape"] { study.job.add(name, :step) }
  study.job.add("Fetch cartons", :chore(20))
  study.job.add("Change roll", :chore(100))
  study
}

// A shorter job. Its steps have the ids 1 and 2, and its chore 3.
pub fn fold_and_fill() -> Study {
  var study = Study { created: Moment.epoch() }
  for name in ["Fold", "Fill"] { study.job.add(name, :step) }
  study.job.add("Fetch", :chore(20))
  study
}

pub const day: WorkerId = 1
pub const night: WorkerId = 2

// `fold_and_fill`, with Day at a pace of 125 and Night at 80.
pub fn day_and_night() -> Study {
  var study = fold_and_fill()
  study.crew.rename(day, "Day")
  study.crew.add("Night")
  study.crew.set_pace(day, 125)
  study.crew.set_pace(night, 80)
  study
}

// Adds a run, in which each press comes after a wait of so many hundredths.
pub fn add_run(edit study: Study, worker: WorkerId, presses: [(Int, Press)]) {
  var now: Centis = study.tape.last_key_at + 6000
  study.choose_worker(worker)
  study.press(:tap, now)
  for (wait, press) in presses {
    now += wait
    study.press(press, now)
  }

  study.press(:stop, now)
}

// Adds a run of `fold_and_fill` whose cycles are all alike. The times are in hundredths.
pub fn add_cycles(edit study: Study, worker: WorkerId, cycles: Int, fold: Int, fill: Int) {
  var presses = List<(Int, Press)>()
  for _ in 0..cycles { presses.extend([(fold, :tap), (fill, :tap)]) }
  add_run(edit study, worker, presses)
}

// Five brisk cycles and five slow ones, which agree exactly once they're rated.
pub fn brisk_and_slow() -> Study {
  var study = day_and_night()
  add_cycles(edit study, day, 5, 400, 800)
  add_cycles(edit study, night, 5, 625, 1250)
  study
}

// Night has a pace of 70 for Fill. Day does two cycles and a fetch, and then `second` does one of
// each, more slowly.
pub fn uneven_runs(second: WorkerId) -> Study {
  var study = day_and_night()
  study.crew.set_task_pace(night, 2, 70)
  add_run(edit study, day, [
    (400, :tap), (800, :tap), (400, :tap), (800, :tap), (0, :chore(3)), (3200, :chore(3)),
  ])
  add_run(edit study, second, [(1000, :tap), (1000, :tap), (0, :chore(3)), (6000, :chore(3))])
  study
}

// Starts the watch on `packing`, and makes each press after a wait of so many seconds.
pub fn timed(presses: [(Int, Press)]) -> Study {
  var study = packing(), now: Centis = 5000
  study.press(:tap, now)
  for (seconds, press) in presses {
    now += seconds * 100
    study.press(press, now)
  }

  study
}

// Folding takes 4 seconds, taping takes 3, and filling takes what's given. The watch is then
// stopped.
pub fn after_cycles(fills: [Int]) -> Study {
  var presses = List<(Int, Press)>()
  for fill in fills { presses.extend([(4, :tap), (fill, :tap), (3, :tap)]) }
  timed(presses + [(0, Press.stop)])
}

// The chore is reading 2, and its start goes with the end of Fold, which is reading 0.
pub fn with_paired_taps() -> Study {
  timed([(4, :tap), (0, :chore(4)), (10, :tap), (8, :tap), (1, :stop)])
}
