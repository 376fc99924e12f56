import ./crew { Pace }
import ./reading { Reading }
import ./samples { add_run, day, day_and_night, fetching }
import ./study { Press }
import ./study_file { read_study, write_study }
import ./tape { runs_of }

table Key      | press: Press {
  space        | :tap
  missed       | :missed_tap
  fumble       | :fumble
  interruption | :interruption
  chore        | :chore(fetching)
}

// There are three workers, and three tasks.
type Id = Int where 1 <= it <= 3

// Each key follows a tap, so that many readings count.
data Watched { worker: Id, keys: List<(u16, u8, Key)>, given_to: Id? }
data Rating { worker: Id, task: Id, pace: Pace? }

fn Watched.owner(self) -> Id { @given_to else @worker }

fn Watched.presses(self) -> List<(Duration, Press)> {
  @keys.flat_map(((first, second, key)) => [(10ms * first, Press.tap), (10ms * second, key.press)])
}

fn Watched.time(self) -> Int { @presses().sum(it => it.0 / 10ms) }

// The model times each run as a study of its own, and pools them by hand.
fn counted_alone(run: Watched, task: Int) -> List<Int> {
  var study = day_and_night()
  add_run(edit study, day, run.presses())
  judge(study)
    .filter(it => it.verdict == :counted and it.reading.activity.task_id() == task)
    .map(it => Int(it.reading.time))
}

test "any runs, ratings and corrections come out as they would if pooled by hand" (
  runs: List<Watched>,
  ratings: List<Rating>,
  left_out: Id?,
) {
  var study = day_and_night()
  study.crew.add("Late")
  for run in runs { add_run(edit study, run.worker, run.presses()) }
  for it in ratings { study.crew.set_task_pace(it.worker, it.task, it.pace) }
  if left_out is some(id) { study.crew.set_left_out(id, true) }

  unnamed = study.tape.readings.map(it => Reading { ..it, worker: 1 })
  for at, run in runs_of(study.tape) {
    if runs[at].given_to is some(id) { study.tape.give_run(run.first, id) }
  }

  expect study.tape.readings.map(it => Reading { ..it, worker: 1 }) == unnamed
  expect runs_of(study.tape).map(it => (Int(it.worker), it.time))
    == runs.map(it => (Int(it.owner()), it.time()))
  expect read_study(write_study(study)) == study

  tallies = tallies_of(study)
  for tally in tallies {
    expect tally.observed == runs.filter(it => it.owner() == tally.worker.id).sum(it => it.time())
  }

  for row, share in standard_of(study.job, judge(study)).shares {
    var pooled = List<Int>(), counts = [0, 0, 0]
    for run in runs.filter(it => it.owner() != left_out) {
      own = ratings.last_where(it => it.worker == run.owner() and it.task == share.task.id)?.pace
      pace = own.map(it => Int(it)) else [125, 80, 100][run.owner() - 1]
      for time in counted_alone(run, share.task.id) {
        pooled.push(time * pace)
        counts[run.owner() - 1] += 1
      }
    }

    expect share.normal_times.map(it => Int(it)) == pooled
    expect tallies.map(it => Int(it.alone.shares[row].times.size)) == counts
  }
}
