// A missed tap excludes both of its sides. The first two proofs say that of a tap which is marked,
// however it came to be. The rest say that the keys and the corrections mark the right tap.
import ../reading { Centis, StartTap }
import ../study { Press, Study }
import ../verdicts { is_beside_missed_tap, judge }
import ./outcomes { counts, pressed, with_missed_end, with_missed_start }

// Neither side of a missed end counts, whether it ended a step, a chore or an interruption. This
// takes the tap's word for which reading took over.
pub proof fn missed_tap_excludes_both_sides(study: Study, at: Size, next: Size) {
  require study.tape.readings.get(at)?.ending == :tap(next, true)

  claim next < study.tape.readings.size and next != at
  claim not counts(study, at) and not counts(study, next)
}

// For a step, this adds which reading that is: the next step timed, whatever chores and
// interruptions came between them.
pub proof fn missed_tap_excludes_both_steps(study: Study, first: Size, second: Size) {
  spec all = study.tape.readings

  require first < second < all.size and all[first].is_step() and all[second].is_step()
  require every between in first + 1..second { not all[between].is_step() }
  require all[first].has_missed_end()

  claim judge(study)[first].verdict != :counted and judge(study)[second].verdict != :counted

  // The tape's own claim says where a step's tap leads.
  prove all[first].ending == :tap(second, true)
}

// The Missed tap key marks the end of the step in hand, so the proof above applies to it.
pub proof fn missed_key_marks_the_step(study: Study, held: Size, now: Centis, after: Study) {
  require study.tape.in_hand() == held and study.tape.readings[held].is_step()
  require not study.job.steps().is_empty() and pressed(study, :missed_tap, now) == after

  claim after.tape.readings[held].has_missed_end()
}

// The Missed tap key excludes a chore or an interruption, and the work that it broke into. `later`
// is the study at any time until that tap is taken back, so they stay out once the work is
// finished.
pub proof fn missed_end_excludes_what_it_broke_into(
  study: Study,
  held: Size,
  now: Centis,
  after: Study,
  later: Study,
) {
  require study.tape.in_hand() == held and study.tape.readings[held].activity is not :step(_)
  require pressed(study, :missed_tap, now) == after
  require later.tape.readings.get(held)?.ending == after.tape.readings.get(held)?.ending

  claim study.tape.waiting() is some(work)
    and after.tape.in_hand() == work
    and not counts(later, held)
    and not counts(later, work)
}

// Half a trip isn't counted as a whole one. A chore that's begun within three seconds of the Missed
// tap key is excluded, and so is the work in hand, which got the first part of its time. `later` is
// the study at any time until that tap is taken back.
pub proof fn chore_noticed_late_is_excluded(
  study: Study,
  missed_at: Centis,
  missed: Study,
  id: Int,
  now: Centis,
  after: Study,
  later: Study,
) {
  spec chore = missed.tape.readings.size

  require pressed(study, :missed_tap, missed_at) == missed and missed_at <= now <= missed_at + 300
  require pressed(missed, :chore(id), now) == after and after.tape.readings.size > chore
  require every at, it in after.tape.readings {
    later.tape.readings.get(at) is some(kept)
      and (at != chore or kept.break_in == it.break_in)
      and (it.ending != :tap(chore, true) or kept.ending == it.ending)
  }

  claim missed.tape.in_hand() is some(work) and not counts(later, work) and not counts(later, chore)
}

// Marking a step's end from its menu does as the key would have, and excludes that step and the
// next one timed.
pub proof fn late_correction_excludes_both_steps(
  study: Study,
  first: Size,
  second: Size,
  after: Study,
) {
  spec all = study.tape.readings

  require first < second < all.size and all[first].is_step() and all[second].is_step()
  require every between in first + 1..second { not all[between].is_step() }
  require all[first].ending is :tap(_, _) and with_missed_end(study, first, true) == after

  claim not counts(after, first) and not counts(after, second)
}

// Marking a tap as missed, or taking that back, affects only the readings beside it and beside any
// tap that goes with it.
pub proof fn correcting_a_tap_spares_the_rest(
  study: Study,
  at: Size,
  is_missed: Bool,
  other: Size,
  after: Study,
) {
  spec all = study.tape.readings

  require at < all.size and other < all.size and other != at
  require if all[at].ending is :tap(next, _) { other != next }
  require all[other].break_in?.goes_with != at
  require with_missed_end(study, at, is_missed) == after

  claim counts(after, other) == counts(study, other)
}

// The tap at the start of a chore or an interruption comes from what was being timed at its key.
pub proof fn start_is_from_what_was_in_hand(study: Study, press: Press, now: Centis, after: Study) {
  spec begun = study.tape.readings.size

  require pressed(study, press, now) == after
  require after.tape.readings.get(begun) is some(it) and it.activity is not :step(_)

  claim after.tape.start_of(begun) is some(tap) and tap.from == study.tape.in_hand()

  // Either the key left that work waiting, or it ended it with the only tap that leads here.
  prove study.tape.in_hand() is not none
  if study.tape.in_hand() is some(held) {
    spec all = after.tape.readings
    prove every at in 0..begun { not study.tape.readings[at].leads_into(begun, begun + 1) }
    prove every at in 0..begun { at == held or not all[at].leads_into(begun, begun + 1) }
    prove if all[begun].break_in is some(tap) {
      tap.from == held
    } else {
      all[held].leads_into(begun, begun + 1)
    }
  }
}

// Marking a start as missed excludes both of its sides, and neither that nor taking it back affects
// any other reading, apart from a step whose end goes with it.
pub proof fn correcting_a_start_affects_its_two_sides(
  study: Study,
  at: Size,
  tap: StartTap,
  is_missed: Bool,
  other: Size,
  after: Study,
) {
  spec all = study.tape.readings

  require at < all.size and other < all.size and study.tape.start_of(at) == tap
  require with_missed_start(study, at, is_missed) == after

  claim after.tape.start_of(at) == StartTap { ..tap, is_missed }
  claim if is_missed { not counts(after, at) and not counts(after, tap.from) }
  claim other == at
    or other == tap.from
    or tap.goes_with == other
    or counts(after, other) == counts(study, other)

  if other != at and other != tap.from and tap.goes_with != other {
    prove after.tape.readings.size == all.size and after.tape.readings[other] == all[other]
    prove every position, was in all {
      it = after.tape.readings[position]
      (it.ending == was.ending
          or (position != other
            and not was.leads_into(other, other + 1)
            and not it.leads_into(other, other + 1)))
        and (it.break_in == was.break_in
          or (position == at and it.break_in?.from == tap.from and was.break_in?.from != other))
    }

    prove is_beside_missed_tap(after.tape.readings, other) == is_beside_missed_tap(all, other)
  }
}
