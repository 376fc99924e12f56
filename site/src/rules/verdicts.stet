// Which readings count toward the averages, and why the others don't.
import ./crew { Worker }
import ./job { Job }
import ./reading { Activity, Centis, NormalTime, Reading, WorkerId }
import ./study { Study }

pub table Verdict | label: Str {
  counted         | "Counted"
  missed_tap      | "Missed tap"
  fumble          | "Fumble"
  left_out        | "Left out"
  worker_left_out | "Worker left out"
  interruption    | "Set aside"
  unfinished      | "Unfinished"
  under_way       | "Under way"
  removed         | "Removed from job"
}

pub data Judged { key position: Size, reading: Reading, verdict: Verdict, normal_time: NormalTime }

pub fn Judged.status(self, is_unusual: Bool) -> Text {
  if @verdict is :counted and @reading.mark is :fumble { return "Counted fumble" }
  if is_unusual { "Counted, unusual" } else { @verdict.label }
}

pub spec fn is_beside_missed_tap(readings: [Reading], at: Int) -> Bool {
  any position, it in readings {
    (it.ending is :tap(next, true) and (at == position or at == next))
      or (it.break_in is some(tap) and tap.is_missed and (at == position or at == tap.from))
  }
}

spec fn is_part_of(job: Job, activity: Activity) -> Bool {
  any task in job.tasks {
    not task.is_removed
      and activity == if task.kind is :step { :step(task.id) } else { :chore(task.id) }
  }
}

pub fn judge(study: Study) -> List<Judged> {
  spec all = study.tape.readings
  claim never panics
  claim result.size == all.size
  claim every at, it in result { it.position == at and it.reading == all[at] }

  // A reading counts unless there's a reason against it, and says that its worker is left out only
  // if there's no other.
  claim every at, it in all {
    is_finished_work = is_part_of(study.job, it.activity) and it.ending is :tap(_, _)
    has_true_taps = not is_beside_missed_tap(all, at)
    is_accepted = it.mark is :clean or (it.mark is :fumble and study.job.counts_fumbles)
    would_count = is_finished_work and has_true_taps and is_accepted
    is_left_out = any worker in study.crew.workers { worker.id == it.worker and worker.is_left_out }
    (result[at].verdict == :counted) == (would_count and not is_left_out)
      and (result[at].verdict == :worker_left_out) == (would_count and is_left_out)
  }

  // What's set aside is the interruptions, and only the two sides of a missed tap are called that.
  claim every at, it in all {
    (result[at].verdict == :interruption) == (it.activity is :interruption)
  }

  claim every at, it in result { it.verdict != :missed_tap or is_beside_missed_tap(all, at) }

  // Each reading is rated once, at the pace of the worker who did it.
  claim every at, it in all {
    every worker in study.crew.workers {
      if worker.id == it.worker and it.activity is :step(task) | :chore(task) {
        result[at].normal_time == it.time * (worker.task_paces.get(task) else worker.pace)
      }
    }
  }

  readings = study.tape.readings
  spoiled = find_sides_of_missed_taps(readings)
  List.filled_by(readings.size, position => {
    reading = readings[position]
    worker = study.crew.worker(reading.worker)
    Judged {
      position,
      reading,
      verdict: verdict_on(reading, spoiled.has(position), study.job, worker),
      normal_time: reading.time * worker.pace_for(reading.activity),
    }
  })
}

// Whatever is done to the other workers, a reading's normal time and its verdict stay the same.
pub proof fn nobody_else_affects_a_reading(study: Study, changed: Study, at: Size, id: WorkerId) {
  require study.tape.readings.get(at)?.worker == id
  require changed.tape == study.tape and changed.job == study.job
  require identical(changed.crew.worker(id), study.crew.worker(id))

  claim judge(changed)[at] == judge(study)[at]
}

fn find_sides_of_missed_taps(readings: [Reading]) -> Set<Size> {
  claim every at: Size { result.has(at) == is_beside_missed_tap(readings, at) }

  var positions = Set<Size>()
  for at, reading in readings {
    if reading.ending is :tap(next, true) {
      positions.add(at)
      positions.add(next)
    }

    if reading.break_in is some(tap) and tap.is_missed {
      positions.add(tap.from)
      positions.add(at)
    }
  }

  positions
}

fn verdict_on(reading: Reading, has_missed_tap: Bool, job: Job, worker: Worker) -> Verdict {
  if reading.is_interruption() { return :interruption }
  if not job.includes(reading.activity) { return :removed }
  if reading.ending is :stopped { return :unfinished }
  if has_missed_tap { return :missed_tap }
  if reading.mark is :left_out { return :left_out }
  if reading.mark is :fumble and not job.counts_fumbles { return :fumble }
  if reading.is_open() { return :under_way }
  if worker.is_left_out { :worker_left_out } else { :counted }
}

// The times that go into the average of one step or chore.
pub fn counted_times(judged: [Judged], activity: Activity) -> List<Centis> {
  judged
    .filter(it => it.verdict == :counted and it.reading.activity == activity)
    .map(it => it.reading.time)
}

pub fn counted_normal_times(judged: [Judged], activity: Activity) -> List<NormalTime> {
  judged
    .filter(it => it.verdict == :counted and it.reading.activity == activity)
    .map(it => it.normal_time)
}

// Where the time observed went. `steps` and `chores` are the readings that count, and `not_counted`
// is the rest of the work.
pub data Ledger { steps: Int = 0, chores: Int = 0, not_counted: Int = 0, interruptions: Int = 0 }

spec fn Ledger.total(self) -> Int { @steps + @chores + @not_counted + @interruptions }

spec fn has_each_in_its_line(ledger: Ledger, judged: [Judged]) -> Bool {
  ledger.steps == judged.sum(it => time_in(:steps, it))
    and ledger.chores == judged.sum(it => time_in(:chores, it))
    and ledger.not_counted == judged.sum(it => time_in(:not_counted, it))
    and ledger.interruptions == judged.sum(it => time_in(:interruptions, it))
}

spec type Line = steps | chores | not_counted | interruptions

// The time that one reading gives to one line.
spec fn time_in(line: Line, judged: Judged) -> Int {
  own_line: Line = match (judged.reading.activity, judged.verdict) {
    (:interruption, _) => :interruptions
    (:step(_), :counted) => :steps
    (:chore(_), :counted) => :chores
    else => :not_counted
  }

  if line == own_line { judged.reading.time } else { 0 }
}

pub fn ledger_of(study: Study) -> Ledger {
  claim result.total() == study.tape.observed()
  claim has_each_in_its_line(result, judge(study))

  var ledger = Ledger {}
  for at, it in judge(study) {
    invariant ledger.total() == study.tape.readings[..at].sum(reading => reading.time)
    invariant has_each_in_its_line(ledger, judge(study)[..at])

    match it.verdict {
      :counted if it.reading.is_step() => ledger.steps += it.reading.time
      :counted => ledger.chores += it.reading.time
      :interruption => ledger.interruptions += it.reading.time
      else => ledger.not_counted += it.reading.time
    }
  }

  ledger
}
