// Calling a reading a fumble or ordinary work, or leaving it out, affects that reading alone.
import ../reading { Mark }
import ../study { Study }
import ./outcomes { counts, with_mark }

pub proof fn a_mark_affects_its_own_reading(study: Study, at: Size, mark: Mark, after: Study) {
  spec all = study.tape.readings

  require at < all.size and with_mark(study, at, mark) == after

  claim every other in 0..all.size { other == at or counts(after, other) == counts(study, other) }
  claim if mark is :left_out { not counts(after, at) }

  // Calling a reading ordinary work doesn't get it past a missed tap.
  claim every from, it in all {
    if it.ending is :tap(next, true) and (at == from or at == next) { not counts(after, at) }
  }

  claim every to, it in all {
    if it.break_in is some(tap) and tap.is_missed and (at == tap.from or at == to) {
      not counts(after, at)
    }
  }
}
