// Workers who are rated fairly take about as long as each other at a normal pace.
import big { Integer }
import ./tallies { Tally }

pub const mismatch_percent = 10

// The sum of one worker's steps' average normal times. It's an exact fraction, since rounding could
// put a cycle that's just 10% above another on either side of the limit.
pub type NormalCycle { pub readonly name: Text, numerator: Integer, denominator: Integer }
  claim @denominator.value() > 0

pub fn normal_cycle_of(tally: Tally) -> NormalCycle? {
  claim (result is not none) == tally.alone.covers_every_step()

  if not tally.alone.covers_every_step() { return none }
  var numerator = Integer.from_int(0), denominator = Integer.from_int(1)
  for share in tally.alone.shares {
    if not share.task.is_step() { continue }
    count = share.times.size
    numerator = numerator.mul_int(count).add(denominator.mul_int(share.normal_times.sum()))
    denominator = denominator.mul_int(count)
  }

  NormalCycle { name: tally.worker.name, numerator, denominator }
}

pub fn NormalCycle.time(self) -> F64 {
  @numerator.divide_to_float(@denominator) else panic("every step has a reading")
}

spec fn is_above(one: NormalCycle, other: NormalCycle, percent: Int) -> Bool {
  100 * (one.numerator.value() * other.denominator.value())
    > (100 + percent) * (other.numerator.value() * one.denominator.value())
}

fn NormalCycle.exceeds(self, other: NormalCycle, percent: Int = 0) -> Bool {
  claim result == is_above(self, other, percent)

  limit = other.numerator.mul(@denominator).mul_int(100 + percent)
  @numerator.mul(other.denominator).mul_int(100).compare(limit) > 0
}

// Returns the positions of the shortest cycle and the longest, if they're too far apart.
pub fn find_mismatch(cycles: [NormalCycle]) -> (Size, Size)? {
  claim (result is none) == every one in cycles {
    every other in cycles { not is_above(one, other, 10) }
  }

  claim if result is some((shortest, longest)) {
    is_first_shortest(cycles, shortest) and is_first_longest(cycles, longest)
  }

  if cycles.is_empty() { return none }

  var shortest: Size = 0, longest: Size = 0
  for at, cycle in cycles {
    invariant is_first_shortest(cycles[..max(1, at)], shortest)
    invariant is_first_longest(cycles[..max(1, at)], longest)

    if cycles[shortest].exceeds(cycle) { shortest = at }
    if cycle.exceeds(cycles[longest]) { longest = at }
  }

  if cycles[longest].exceeds(cycles[shortest], mismatch_percent) {
    (shortest, longest)
  } else {
    none
  }
}

spec fn is_first_shortest(cycles: [NormalCycle], found: Size) -> Bool {
  found < cycles.size and every at, it in cycles {
    if at < found { is_above(it, cycles[found], 0) } else { not is_above(cycles[found], it, 0) }
  }
}

spec fn is_first_longest(cycles: [NormalCycle], found: Size) -> Bool {
  found < cycles.size and every at, it in cycles {
    if at < found { is_above(cycles[found], it, 0) } else { not is_above(it, cycles[found], 0) }
  }
}
