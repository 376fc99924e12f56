// A run lasts from a Start to its Stop.
import ./reading { WorkerId }
import ./tape { Tape }

// `first` is the position of its first reading.
pub data Run {
  first: Size,
  first_cycle: Size,
  last_cycle: Size,
  time: Int,
  worker: WorkerId,
  is_under_way: Bool,
}

pub fn runs_of(tape: Tape) -> List<Run> {
  claim result.sum(it => it.time) == tape.observed()

  var runs = List<Run>(), first: Size = 0
  while first < tape.readings.size {
    invariant runs.sum(it => it.time) == tape.readings[..first].sum(it => it.time)

    end = tape.end_of_run(first)
    readings = tape.readings[first..end]
    runs.push(Run {
      first,
      first_cycle: readings[0].cycle,
      last_cycle: readings[readings.size - 1].cycle,
      time: readings.sum(it => it.time),
      worker: readings[0].worker,
      is_under_way: readings.any(it => it.is_open()),
    })

    first = end
  }

  runs
}

// Every reading of a run is its first reading's worker's.
pub proof fn run_is_one_workers(tape: Tape, first: Size, at: Size) {
  require first <= at < tape.readings.size
    and tape.begins_run(first)
    and at < tape.end_of_run(first)

  claim tape.readings[at].worker == tape.readings[first].worker
  decreases at

  if at > first {
    if not tape.readings[at].is_step() {
      run_is_one_workers(tape, first, at - 1)
    } else if tape.readings[..at].find_last_where(it => it.is_step()) is some(previous) {
      run_is_one_workers(tape, first, previous)
    }
  }
}
