// A run lasts from a Start to its Stop, and is one worker's.
part of tape

// `first` is the position of its first reading.
pub data Run {
  first: Size,
  first_cycle: Size,
  last_cycle: Size,
  time: Int,
  worker: WorkerId,
  is_under_way: Bool,
}

// A run begins with a step that no tap led to.
pub fn Tape.begins_run(self, at: Size) -> Bool {
  if at == 0 { return true }
  if not @readings[at].is_step() { return false }
  previous = @readings[..at].find_last_where(it => it.is_step()) else return true
  @readings[previous].ending is not :tap(_, _)
}

// The position just past the last reading of a run.
pub fn Tape.end_of_run(self, first: Size) -> Size {
  require first < @readings.size
  claim first < result <= @readings.size and (result == @readings.size or @begins_run(result))
  claim every at in first + 1..result { not @begins_run(at) }

  for at in first + 1..@readings.size {
    if @begins_run(at) { return at }
  }

  @readings.size
}

pub fn runs_of(tape: Tape) -> List<Run> {
  claim result.sum(it => it.time) == tape.observed()

  var runs = List<Run>(), first: Size = 0
  while first < tape.readings.size {
    invariant runs.sum(it => it.time) == tape.readings[..first].sum(it => it.time)

    end = tape.end_of_run(first)
    readings = tape.readings[first..end]
    runs.push(Run {
      first,
      first_cycle: readings[0].cycle,
      last_cycle: readings[readings.size - 1].cycle,
      time: readings.sum(it => it.time),
      worker: readings[0].worker,
      is_under_way: readings.any(it => it.is_open()),
    })

    first = end
  }

  runs
}

// Gives the run that begins at `first` to a worker, unless it's still under way.
pub fn Tape.give_run(edit self, first: Size, worker: WorkerId) {
  require first < @readings.size and @begins_run(first)

  // No reading's time or marks change, and nor does the clock.
  claim @observed() == old @observed() and @last_key_at == old @last_key_at
  claim @readings.size == old @readings.size
    and every at, was in old @readings { Reading { ..@readings[at], worker: was.worker } == was }

  // The whole run is given, and nothing else.
  spec run_end = old @end_of_run(first)
  spec is_stopped = every at in first..run_end { not (old @readings)[at].is_open() }
  claim every at, was in old @readings {
    @readings[at].worker == if is_stopped and first <= at < run_end { worker } else { was.worker }
  }

  end = @end_of_run(first)
  if @readings[first..end].any(it => it.is_open()) { return }
  @readings = List.filled_by(@readings.size, at => {
    it = @readings[at]
    Reading { ..it, worker: if first <= at < end { worker } else { it.worker } }
  })
}

// Every reading of a run is its first reading's worker's.
pub proof fn run_is_one_workers(tape: Tape, first: Size, at: Size) {
  require first <= at < tape.readings.size
    and tape.begins_run(first)
    and at < tape.end_of_run(first)

  claim tape.readings[at].worker == tape.readings[first].worker
  decreases at

  if at > first {
    if not tape.readings[at].is_step() {
      run_is_one_workers(tape, first, at - 1)
    } else if tape.readings[..at].find_last_where(it => it.is_step()) is some(previous) {
      run_is_one_workers(tape, first, previous)
    }
  }
}
