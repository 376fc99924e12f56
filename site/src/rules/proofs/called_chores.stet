// Calling an interruption a chore changes only that trip, and lets in only one that was seen whole.
import ../job { Task }
import ../reading { Reading }
import ../study { Study }
import ../tape { is_joined }
import ../verdicts { is_beside_missed_tap, judge }
import ./outcomes { counts, with_chore }

// Calling an interruption a chore never changes another reading's time, or whether it counts, or
// why it doesn't. If a trip is joined, the later readings close up.
pub proof fn calling_it_a_chore_spares_the_rest(
  study: Study,
  at: Size,
  id: Int,
  other: Size,
  after: Study,
) {
  spec all = study.tape.readings

  spec is_one_trip = after.tape.readings.size < all.size
  spec place = if is_one_trip and other > at { other - 1 } else { other }

  require at < all.size and other < all.size and other != at and place != at
  require with_chore(study, at, id) == after

  claim after.tape.readings[place].time == all[other].time
  claim judge(after)[place].verdict == judge(study)[other].verdict

  // A verdict goes by these and by the taps beside the reading, and joining changes none of them.
  spec was = all[other]
  spec kept = after.tape.readings[place]
  prove kept.activity == was.activity and kept.mark == was.mark and kept.worker == was.worker
  prove kept.is_open() == was.is_open() and (kept.ending is :stopped) == (was.ending is :stopped)
  if is_one_trip {
    joining_spares_the_other_taps(all, after.tape.readings, at, other, place)
  }

  prove is_beside_missed_tap(after.tape.readings, place) == is_beside_missed_tap(all, other)
}

proof fn joining_spares_the_other_taps(
  before: [Reading],
  after: [Reading],
  trip: Size,
  other: Size,
  place: Size,
) {
  require trip + 1 < before.size and other < before.size and is_joined(before, after, trip)
  require before[trip].leads_into(trip + 1, trip + 2) and before[trip + 1].break_in is none
  require place != trip and other == if place > trip { place + 1 } else { place }

  claim is_beside_missed_tap(after, place) == is_beside_missed_tap(before, other)

  prove every at, it in before {
    is_by_end = it.ending is :tap(next, true) and (at == other or next == other)
    is_by_start = it.break_in is some(tap) and tap.is_missed and (at == other or tap.from == other)
    kept = after[if at > trip { at - 1 } else { at }]
    (not is_by_end or (kept.ending is :tap(next, true) and (at == other or next == place)))
      and (not is_by_start
        or (kept.break_in is some(tap) and tap.is_missed and (at == other or tap.from == place)))
  }
}

// An interruption that's called a chore, and isn't joined, counts. But it never gets past a missed
// tap, a mark or its worker's being left out.
pub proof fn interruption_counts_as_its_chore(study: Study, at: Size, chore: Task, after: Study) {
  spec all = study.tape.readings

  require at < all.size and study.chores_for(at).has(chore)
  require with_chore(study, at, chore.id) == after and after.tape.readings.size == all.size

  spec has_true_taps = not is_beside_missed_tap(all, at)
  spec is_accepted =
    all[at].mark is :clean or (all[at].mark is :fumble and study.job.counts_fumbles)
  spec is_left_out = any it in study.crew.workers { it.id == all[at].worker and it.is_left_out }
  claim after.tape.readings[at].activity == chore.activity()
  claim counts(after, at) == (has_true_taps and is_accepted and not is_left_out)
}

// Joining never lets in a trip that wasn't seen whole, or that was set aside.
pub proof fn joined_trip_counts_only_if_whole(study: Study, at: Size, id: Int, after: Study) {
  spec all = study.tape.readings

  require at < all.size and with_chore(study, at, id) == after
  require after.tape.readings.size < all.size

  claim after.tape.readings[at].time == all[at].time + all[at + 1].time
  claim if counts(after, at) {
    all[at].break_in?.is_missed != true
      and all[at + 1].ending is :tap(_, false)
      and all[at].mark is not :left_out
      and (all[at + 1].mark is :clean or (all[at + 1].mark is :fumble and study.job.counts_fumbles))
  }

  prove is_joined(all, after.tape.readings, at)
}
