// What a study has found so far, and how much more has to be watched before it can be trusted.
import ./job { Job, Task }
import ./spread { Spread, spread_of }
import ./standard { Share, Standard, standard_of }
import ./study { Study }
import ./verdicts { Judged, judge }

// A few readings can agree by luck, so there have to be this many however close they are.
pub const fewest_step_readings = 5
pub const fewest_chore_readings = 3

// What's known of one task. `spread` is that of its normal times, and `watch_spread` that of its
// times on the watch. Both are none if it has no readings that count. `tolerance` is the widest
// margin that can be trusted, as a normal time.
pub data Evidence {
  task: Task,
  spread: Spread?,
  watch_spread: Spread?,
  tolerance: F64 = 0.0,
  needed: Int,
}

pub fn Evidence.count(self) -> Int { @spread?.count else 0 }

pub fn Evidence.more(self) -> Int {
  claim if @count() >= @needed { result == 0 } else { @count() + result == @needed }

  max(0, @needed - @count())
}

// About how many cycles go by before a task has come up as often as it still needs to.
pub fn Evidence.cycles_to_watch(self, job: Job) -> Int {
  claim if @task.kind is :chore(once_per) {
    (result - 1) * job.pieces_per_cycle < @more() * once_per <= result * job.pieces_per_cycle
  }

  (@more() * job.pieces_served(@task)).ceil_div(job.pieces_per_cycle)
}

// `evidence` has the steps in order, and then the chores.
pub data Findings { judged: List<Judged>, standard: Standard, evidence: List<Evidence> }

pub fn findings_of(study: Study) -> Findings {
  claim result.judged == judge(study)
  claim result.standard == standard_of(study.job, result.judged)

  // Each row of spreads and counts comes from the same times as that task's share.
  claim result.evidence.size == result.standard.shares.size
  claim every at, share in result.standard.shares { describes(result.evidence[at], share) }

  // A row says "Enough" just when its task has enough readings.
  claim every at, share in result.standard.shares {
    (result.evidence[at].count() >= result.evidence[at].needed)
      == has_enough(share, study.job, average_cycle(result.standard))
  }

  judged = judge(study)
  standard = standard_of(study.job, judged)
  cycle_time = average_cycle(standard)
  evidence = standard.shares.map(it => evidence_of(it, study.job, cycle_time))
  Findings { judged, standard, evidence }
}

spec fn describes(evidence: Evidence, share: Share) -> Bool {
  evidence.task == share.task
    and evidence.count() == share.times.size
    and identical(evidence.spread, spread_of(share.normal_times))
    and identical(evidence.watch_spread, spread_of(share.times))
}

// A step needs 5 readings, and a margin within the job's percentage of its average. A chore needs
// 3, and a margin within that percentage of its own time and that of the cycles that share it.
// All of these are normal times.
spec fn has_enough(share: Share, job: Job, cycle_time: F64) -> Bool {
  spread = spread_of(share.normal_times) else return false
  (fewest, whole) = match share.task.kind {
    :step => (5, spread.mean)
    :chore(once_per) => (3, spread.mean + cycle_time * F64(once_per) / F64(job.pieces_per_cycle))
  }

  share.times.size >= fewest and spread.is_close_enough(whole * F64(job.precision) / 100.0)
}

// The prover can't compare two sums of floats, so the claims take this as given, and it's tested.
fn average_cycle(standard: Standard) -> F64 {
  standard.shares
    .filter(it => it.task.is_step())
    .sum(it => spread_of(it.normal_times)?.mean else 0.0)
}

pub proof fn trusted_when_every_task_has_enough(study: Study, findings: Findings) {
  spec standard = findings.standard

  require findings_of(study) returns _ and identical(findings_of(study), findings)

  claim findings.is_trusted()
    == (not study.job.steps().is_empty()
      and every share in standard.shares { has_enough(share, study.job, average_cycle(standard)) })

  // A trusted standard never leaves out a task's time, or comes with advice to watch more cycles.
  claim if findings.is_trusted() { standard.shares.all(it => not it.times.is_empty()) }
  claim if findings.is_trusted() { findings.cycles_to_watch() == 0 }

  // The shares and the evidence are in the same order, and have the job's steps first.
  prove findings.evidence.size == standard.shares.size
  if every share in standard.shares { has_enough(share, study.job, average_cycle(standard)) } {
    prove every share in standard.shares { share.times.size == share.normal_times.size }
    if study.job.steps().first() is some(first) { prove standard.covers_every_step() }
  }
}

// No task has enough readings to be trusted before it has enough for a stray one to be pointed out.
pub proof fn enough_to_trust_is_enough_to_warn(
  study: Study,
  findings: Findings,
  at: Size,
  time: Int,
) {
  spec row = findings.evidence[at]

  require findings_of(study) returns _ and identical(findings_of(study), findings)
  require at < findings.evidence.size and row.count() >= row.needed

  claim row.spread is some(spread)
    and spread.is_unusual(time) == ((F64(time) - spread.median).abs() > spread.median / 2.0)
}

// A step's margin is measured against its own time. A chore is too rare to be timed that closely,
// and matters less, so its margin is measured against the whole time of the pieces that it serves.
fn evidence_of(share: Share, job: Job, cycle_time: F64) -> Evidence {
  proved require share.normal_times.size == share.times.size
  claim describes(result, share)
  claim (result.count() >= result.needed) == has_enough(share, job, cycle_time)

  task = share.task
  fewest = if task.is_step() { fewest_step_readings } else { fewest_chore_readings }
  watch_spread = spread_of(share.times)
  spread = spread_of(share.normal_times)
    else return Evidence { task, spread: none, watch_spread, needed: fewest }
  yardstick = match task.kind {
    :step => spread.mean
    :chore(once_per) => spread.mean + cycle_time * F64(once_per) / F64(job.pieces_per_cycle)
  }

  tolerance = yardstick * F64(job.precision) / 100.0
  Evidence {
    task,
    spread,
    watch_spread,
    tolerance,
    needed: max(fewest, spread.readings_needed(tolerance)),
  }
}

pub fn Findings.steps(self) -> List<Evidence> {
  claim identical(result, @evidence.filter(it => it.task.kind is :step))

  @evidence.filter(it => it.task.is_step())
}

pub fn Findings.chores(self) -> List<Evidence> { @evidence.filter(it => not it.task.is_step()) }

// Each cycle gives every step one reading, so the step that's furthest behind decides.
pub fn Findings.cycles_to_watch(self) -> Int {
  claim every step in @steps() { step.count() + result >= step.needed }
  claim result == 0 or any step in @steps() { step.count() + result == step.needed }

  @steps().map(it => it.more()).max() else 0
}

pub fn Findings.is_trusted(self) -> Bool {
  claim result
    == (@standard.covers_every_step() and every it in @evidence { it.count() >= it.needed })

  @standard.covers_every_step() and @evidence.all(it => it.more() == 0)
}

// Whether a reading that counts is far from the others, with no fumble to explain it.
pub fn Findings.is_unusual(self, judged: Judged) -> Bool {
  evidence = @evidence.first_where(it => it.task.activity() == judged.reading.activity)
  spread = evidence?.spread else return false
  judged.verdict is :counted
    and judged.reading.mark is :clean
    and spread.is_unusual(judged.normal_time)
}
