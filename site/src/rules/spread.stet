// How much a task's readings vary, and so how well their average is known.

// All but `count` are in the times' own unit. `deviation` is the sample's standard deviation.
pub data Spread { count: Int, mean: F64, deviation: F64, median: F64, shortest: Int, longest: Int }

pub fn spread_of(times: [Int]) -> Spread? {
  claim (result is none) == times.is_empty()
  claim if result is some(spread) {
    spread.count == times.size and spread.mean == F64(times.sum()) / F64(times.size)
  }

  claim if result is some(spread) {
    times.all(it => spread.shortest <= it <= spread.longest)
      and times.any(it => it == spread.shortest)
      and times.any(it => it == spread.longest)
  }

  in_order = times.sorted()
  (shortest, longest) = (try in_order.first(), try in_order.last())
  count = times.size
  mean = F64(times.sum()) / F64(count)
  squares = times.sum(time => (F64(time) - mean) * (F64(time) - mean))
  deviation = if count < 2 { 0.0 } else { (squares / F64(count - 1)).sqrt() }
  median = F64(in_order[(count - 1) / 2] + in_order[count / 2]) / 2.0
  Spread { count, mean, deviation, median, shortest, longest }
}

// How far the true average may be from the mean, at 95% confidence. One reading can't tell.
pub fn Spread.margin(self) -> F64? {
  if @count < 2 { none } else { @margin_with(@count) }
}

fn Spread.margin_with(self, count: Int) -> F64 {
  student_t(count - 1) * @deviation / F64(count).sqrt()
}

// Whether the readings all agree, or the margin that the page shows is within `tolerance`.
pub spec fn Spread.is_close_enough(self, tolerance: F64) -> Bool {
  @deviation == 0.0 or (@margin() is some(margin) and margin <= tolerance)
}

// The fewest readings that would bring the margin within `tolerance`, if they varied as these do.
pub fn Spread.readings_needed(self, tolerance: F64) -> Int {
  claim if @count >= 2 { (result <= @count) == @is_close_enough(tolerance) }

  if @deviation == 0.0 { return 1 }

  // The textbook's formula assumes a large sample, so it gives too few, and is a place to start.
  ratio = normal_z * @deviation / tolerance
  estimate = max(2, (ratio * ratio).to_int() else panic("readings that vary have a tolerance"))

  // The margin so far decides whether any more are needed, so that rounding can't make the two
  // disagree.
  is_enough = @margin() is some(margin) and margin <= tolerance
  var count = if is_enough { min(estimate, @count) } else { max(estimate, @count + 1) }
  while @margin_with(count) > tolerance { count += 1 }

  count
}

// Whether a reading is so far from the others that it may be a slip of the finger. Of just two,
// there's no telling which is the odd one.
pub fn Spread.is_unusual(self, time: Int) -> Bool {
  @count >= 3 and (F64(time) - @median).abs() > @median / 2.0
}

const normal_z = 1.96

// Student's t for a two-sided 95% interval, with 1 to 10 degrees of freedom.
const small_sample_t = [12.706, 4.303, 3.182, 2.776, 2.571, 2.447, 2.365, 2.306, 2.262, 2.228]

fn student_t(freedom: Int) -> F64 {
  if freedom <= small_sample_t.size { return small_sample_t[freedom - 1] }

  // This is Fisher's expansion, which is within 0.001 from here on.
  n = F64(freedom)
  normal_z + 2.372 / n + 2.823 / (n * n) + 2.556 / (n * n * n)
}
