// What the Missed tap key and the corrections do to the averages. These are proofs, and never run.
import ./keys { pressed }
import ./reading { Centis, Mark }
import ./study { Study }
import ./verdicts { judge }

spec fn counts(study: Study, at: Size) -> Bool { judge(study)[at].verdict == :counted }

// Neither side of a missed tap counts, whether it ended a step, a chore or an interruption. The
// tape's own claims say which reading `next` is.
pub proof fn missed_tap_excludes_both_sides(study: Study, at: Size, next: Size) {
  require study.tape.readings.get(at)?.ending == :tap(next, true)

  claim next < study.tape.readings.size and next != at
  claim not counts(study, at) and not counts(study, next)
}

// The Missed tap key excludes a chore or an interruption, and the work that it broke into. `later`
// is the study at any time until that tap is taken back, so they stay out once the work is
// finished.
pub proof fn missed_end_excludes_what_it_broke_into(
  study: Study,
  held: Size,
  now: Centis,
  after: Study,
  later: Study,
) {
  require study.tape.in_hand() == held and study.tape.readings[held].activity is not :step(_)
  require pressed(study, :missed_tap, now) == after
  require later.tape.readings.get(held)?.ending == after.tape.readings.get(held)?.ending

  claim study.tape.waiting() is some(work)
    and after.tape.in_hand() == work
    and not counts(later, held)
    and not counts(later, work)
}

// Marking a step's tap as missed afterward excludes that step and the next one timed.
pub proof fn late_correction_excludes_both_steps(
  study: Study,
  first: Size,
  second: Size,
  after: Study,
) {
  spec all = study.tape.readings

  require first < second < all.size and all[first].is_step() and all[second].is_step()
  require every between in first + 1..second { not all[between].is_step() }
  require all[first].ending is :tap(_, _) and with_missed(study, first, true) == after

  claim not counts(after, first) and not counts(after, second)
}

// Marking a tap as missed, or taking that back, affects only the readings on its two sides.
pub proof fn correcting_a_tap_spares_the_rest(
  study: Study,
  at: Size,
  is_missed: Bool,
  other: Size,
  after: Study,
) {
  spec all = study.tape.readings

  require at < all.size and other < all.size and other != at
  require if all[at].ending is :tap(next, _) { other != next }
  require with_missed(study, at, is_missed) == after

  claim counts(after, other) == counts(study, other)
}

pub proof fn a_mark_affects_its_own_reading(study: Study, at: Size, mark: Mark, after: Study) {
  spec all = study.tape.readings

  require at < all.size and with_mark(study, at, mark) == after

  claim every other in 0..all.size { other == at or counts(after, other) == counts(study, other) }
  claim if mark is :left_out { not counts(after, at) }

  // Calling a reading ordinary work doesn't get it past a missed tap.
  claim every from, it in all {
    if it.ending is :tap(next, true) and (at == from or at == next) { not counts(after, at) }
  }
}

// These give the study as a correction leaves it, as `pressed` does for a key.
fn with_missed(take study: Study, at: Size, is_missed: Bool) -> Study? {
  study.tape.set_missed(at, is_missed)
  study
}

fn with_mark(take study: Study, at: Size, mark: Mark) -> Study? {
  study.tape.set_mark(at, mark)
  study
}
