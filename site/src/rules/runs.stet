// A run lasts from a Start to its Stop.
import ./reading { WorkerId }
import ./tape { Tape }

// `first` is the position of its first reading.
pub data Run {
  first: Size,
  first_cycle: Size,
  last_cycle: Size,
  time: Int,
  worker: WorkerId,
  is_under_way: Bool,
}

pub fn runs_of(tape: Tape) -> List<Run> {
  claim result.sum(it => it.time) == tape.observed()

  var runs = List<Run>(), first: Size = 0
  while first < tape.readings.size {
    end = tape.end_of_run(first)
    readings = tape.readings[first..end]
    runs.push(Run {
      first,
      first_cycle: readings[0].cycle,
      last_cycle: readings[readings.size - 1].cycle,
      time: readings.sum(it => it.time),
      worker: readings[0].worker,
      is_under_way: readings.any(it => it.is_open()),
    })

    first = end
  }

  runs
}
