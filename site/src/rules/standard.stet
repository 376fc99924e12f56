// The standard time for one piece: each task's average at a normal pace, shared among the pieces
// that it serves, with the allowance for rest on top.
import ./job { Job, Pieces, Task }
import ./reading { Activity, Centis, NormalTime }
import ./verdicts { Judged, counted_normal_times, counted_times }

// A piece's share of a rare chore is tiny, and is then multiplied by a large order. So shares are
// kept in millionths of a second.
pub type Micros = Int where it >= 0

// `times` and `normal_times` are those of the task's readings that count. With none, its share is
// zero.
pub data Share {
  task: Task,
  times: List<Centis>,
  normal_times: List<NormalTime>,
  per_piece: Micros,
}

pub data Standard { shares: List<Share>, normal: Micros, rest: Micros, per_piece: Micros }

// Whether `value` is `numerator / denominator`, to the nearest whole number.
pub spec fn is_nearest(value: Int, numerator: Int, denominator: Int) -> Bool {
  -denominator <= 2 * (value * denominator - numerator) <= denominator
}

pub fn standard_of(job: Job, judged: [Judged]) -> Standard {
  claim result.shares.map(it => it.task) == job.steps() + job.chores()
  claim every share in result.shares { share.times == times_that_count(share.task, judged) }
  claim every share in result.shares {
    share.normal_times == normal_times_that_count(share.task, judged)
  }

  claim every share in result.shares { is_fair_share(share, job, judged) }
  claim result.normal == result.shares.sum(it => it.per_piece)
  claim is_nearest(result.rest, result.normal * job.allowance, 100)
  claim result.per_piece == result.normal + result.rest
  claim is_nearest(result.per_piece, result.normal * (100 + job.allowance), 100)

  // The worker is never given less time than the work takes.
  claim result.per_piece >= result.shares.sum(it => it.per_piece)

  shares = (job.steps() + job.chores()).map(task => share_of(task, job, judged))
  normal = shares.sum(it => it.per_piece)
  rest = divide_rounding(normal * job.allowance, 100)
  Standard { shares, normal, rest, per_piece: normal + rest }
}

pub spec fn times_that_count(task: Task, judged: [Judged]) -> [Centis] {
  activity: Activity = if task.kind is :step { :step(task.id) } else { :chore(task.id) }
  judged
    .filter(it => it.verdict == :counted and it.reading.activity == activity)
    .map(it => it.reading.time)
}

pub spec fn normal_times_that_count(task: Task, judged: [Judged]) -> [NormalTime] {
  activity: Activity = if task.kind is :step { :step(task.id) } else { :chore(task.id) }
  judged
    .filter(it => it.verdict == :counted and it.reading.activity == activity)
    .map(it => it.normal_time)
}

// A task's share is the average normal time of its counted readings, over the pieces that it
// serves.
spec fn is_fair_share(share: Share, job: Job, judged: [Judged]) -> Bool {
  times = normal_times_that_count(share.task, judged)
  pieces = if share.task.kind is :chore(once_per) { once_per } else { job.pieces_per_cycle }
  if times.is_empty() { return share.per_piece == 0 }
  is_nearest(share.per_piece, times.sum() * 100, times.size * pieces)
}

fn share_of(task: Task, job: Job, judged: [Judged]) -> Share {
  claim result.task == task and is_fair_share(result, job, judged)
  claim result.times == times_that_count(task, judged)
  claim result.normal_times == normal_times_that_count(task, judged)

  normal_times = counted_normal_times(judged, task.activity())
  per_piece = time_per_piece(normal_times, job.pieces_served(task))
  Share { task, times: counted_times(judged, task.activity()), normal_times, per_piece }
}

const micros_per_normal_unit = 100

fn time_per_piece(times: [NormalTime], pieces: Pieces) -> Micros {
  // A chore that's done once per twenty pieces gives each of them exactly a twentieth of its time.
  claim if times is [time] and pieces == 20 { result * 20 == time * 100 }

  if times.is_empty() { return 0 }
  divide_rounding(times.sum() * micros_per_normal_unit, times.size * pieces)
}

fn divide_rounding(numerator: Int, denominator: Int) -> Micros {
  require numerator >= 0 and denominator > 0
  claim is_nearest(result, numerator, denominator)

  (numerator + denominator / 2) / denominator
}

// Until every step has been timed, the total would be the time of only part of the job.
pub fn Standard.covers_every_step(self) -> Bool {
  spec has_a_step = any it in @shares { it.task.kind is :step }
  claim result
    == (has_a_step and every it in @shares { it.task.kind is not :step or it.times.size > 0 })

  steps = @shares.filter(it => it.task.is_step())
  not steps.is_empty() and steps.all(it => not it.times.is_empty())
}
