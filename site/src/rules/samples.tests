// Studies for the tests of the rules.
import ./reading { Centis, WorkerId }
import ./study { Press, Study }

// A task has the same id in every job here. `sweeping` is for a test that adds a third chore to
// `packing`.
pub const folding = 1
pub const filling = 2
pub const fetching = 3
pub const taping = 4
pub const changing_roll = 5
pub const sweeping = 6

pub const day: WorkerId = 1
pub const night: WorkerId = 2

pub fn fold_and_fill() -> Study {
  var study = Study { created: Moment.epoch() }
  for name in ["Fold", "Fill"] { study.job.add(name, :step) }
  study.job.add("Fetch", :chore(20))
  study
}

// A longer job, with three steps and two chores.
pub fn packing() -> Study {
  var study = fold_and_fill()
  study.job.change_task(fetching, it => it.name = "Fetch cartons")
  study.job.add("Tape", :step)
  study.job.add("Change roll", :chore(100))
  study
}

expect packing().job.steps().map(it => it.id) == [folding, filling, taping]
expect packing().job.chores().map(it => it.id) == [fetching, changing_roll]

// `fold_and_fill`, with Day at a pace of 125 and Night at 80.
pub fn day_and_night() -> Study {
  var study = fold_and_fill()
  study.crew.rename(day, "Day")
  study.crew.add("Night")
  study.crew.set_pace(day, 125)
  study.crew.set_pace(night, 80)
  study
}

// Starts the watch, and makes each press after its wait.
fn start_and_press(edit study: Study, start: Centis, presses: [(Duration, Press)]) {
  var now = start
  study.press(:tap, now)
  for (wait, press) in presses {
    now += wait / 10ms
    study.press(press, now)
  }
}

// Starts the watch on `packing`, and leaves it as the presses do.
pub fn timed(presses: [(Duration, Press)]) -> Study {
  var study = packing()
  start_and_press(edit study, 5000, presses)
  study
}

// Adds a run that begins a minute after the last one, and stops straight after its presses.
pub fn add_run(edit study: Study, worker: WorkerId, presses: [(Duration, Press)]) {
  study.choose_worker(worker)
  start_and_press(edit study, study.tape.last_key_at + 6000, presses + [(0s, Press.stop)])
}

// A stopped run of `packing`. Folding takes 4 seconds, taping takes 3, and filling takes what's
// given. Any fetches come after the last cycle.
pub fn after_cycles(fills: [Duration], fetches: [Duration] = []) -> Study {
  var presses = List<(Duration, Press)>()
  for fill in fills { presses.extend([(4s, :tap), (fill, :tap), (3s, :tap)]) }
  for fetch in fetches { presses.extend([(0s, :chore(fetching)), (fetch, :tap)]) }
  timed(presses + [(0s, Press.stop)])
}

// Adds a run of `fold_and_fill` whose cycles are all alike.
pub fn add_cycles(
  edit study: Study,
  worker: WorkerId,
  cycles: Int,
  fold: Duration,
  fill: Duration,
) {
  var presses = List<(Duration, Press)>()
  for _ in 0..cycles { presses.extend([(fold, :tap), (fill, :tap)]) }
  add_run(edit study, worker, presses)
}

// Five brisk cycles and five slow ones, which agree exactly once they're rated.
pub fn brisk_and_slow() -> Study {
  var study = day_and_night()
  add_cycles(edit study, day, 5, 4s, 8s)
  add_cycles(edit study, night, 5, 6250ms, 12500ms)
  study
}

// Night has a pace of 70 for Fill. Day does two cycles and a fetch, and then `second` does one of
// each, more slowly.
pub fn uneven_runs(second: WorkerId) -> Study {
  var study = day_and_night()
  study.crew.set_task_pace(night, filling, 70)
  add_run(edit study, day, [
    (4s, :tap), (8s, :tap), (4s, :tap),
    (8s, :tap), (0s, :chore(fetching)), (32s, :chore(fetching)),
  ])
  add_run(edit study, second, [
    (10s, :tap), (10s, :tap),
    (0s, :chore(fetching)), (60s, :chore(fetching)),
  ])
  study
}

// The chore is reading 2, and its start goes with the end of Fold, which is reading 0.
pub fn with_paired_taps() -> Study {
  timed([(4s, :tap), (0s, :chore(fetching)), (10s, :tap), (8s, :tap), (1s, :stop)])
}
