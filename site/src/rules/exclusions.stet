// What gets into the averages, and what the Missed tap key and the corrections keep out. These are
// proofs, and never run.
import ./findings { Findings, findings_of }
import ./job { Task }
import ./proofs/key_spec { pressed }
import ./reading { Centis, Mark, Reading, StartTap }
import ./standard { Share, times_that_count }
import ./study { Press, Study }
import ./tape { is_joined }
import ./verdicts { is_beside_missed_tap, judge }

spec fn counts(study: Study, at: Size) -> Bool { judge(study)[at].verdict == :counted }

// Every time in an average is that of a whole reading, with a true tap at each end.
pub proof fn no_average_has_a_missed_tap(study: Study, share: Share, time: Centis) {
  spec all = study.tape.readings

  require findings_of(study).standard.shares.has(share) and share.times.has(time)

  claim any at, it in all {
    it.activity.task_id() == share.task.id
      and it.time == time
      and it.ending is :tap(_, false)
      and it.break_in?.is_missed != true
      and every other in all {
        other.ending != :tap(at, true)
          and (other.break_in?.from != at or other.break_in?.is_missed == false)
      }
  }

  // The reading that the time came from is the one that the claim asks for.
  spec judged = judge(study)
  prove share.times == times_that_count(share.task, judged)
  spec source = judged.find_where(
    it => it.verdict == :counted
      and it.reading.activity == share.task.activity()
      and it.reading.time == time
  )
  prove source is not none
}

// A reading that the table and the ledger call counted is in an average.
pub proof fn every_counted_reading_is_averaged(study: Study, findings: Findings, at: Size) {
  spec all = study.tape.readings
  spec shares = findings.standard.shares

  require findings_of(study) returns _ and identical(findings_of(study), findings)
  require at < all.size and findings.judged[at].verdict == :counted

  claim any share in shares {
    share.task.activity() == all[at].activity and share.times.has(all[at].time)
  }

  // The shares are in the order of the job's tasks, so this finds the reading's own.
  spec tasks = study.job.steps() + study.job.chores()
  spec row = tasks.find_where(it => it.activity() == all[at].activity)
  if row is some(index) {
    prove shares.map(it => it.task)[index] == tasks[index]
    prove shares[index].task.activity() == all[at].activity
  }
}

// Neither side of a missed tap counts, whether it ended a step, a chore or an interruption. The
// tape's own claims say which reading `next` is.
pub proof fn missed_tap_excludes_both_sides(study: Study, at: Size, next: Size) {
  require study.tape.readings.get(at)?.ending == :tap(next, true)

  claim next < study.tape.readings.size and next != at
  claim not counts(study, at) and not counts(study, next)
}

// The Missed tap key excludes a chore or an interruption, and the work that it broke into. `later`
// is the study at any time until that tap is taken back, so they stay out once the work is
// finished.
pub proof fn missed_end_excludes_what_it_broke_into(
  study: Study,
  held: Size,
  now: Centis,
  after: Study,
  later: Study,
) {
  require study.tape.in_hand() == held and study.tape.readings[held].activity is not :step(_)
  require pressed(study, :missed_tap, now) == after
  require later.tape.readings.get(held)?.ending == after.tape.readings.get(held)?.ending

  claim study.tape.waiting() is some(work)
    and after.tape.in_hand() == work
    and not counts(later, held)
    and not counts(later, work)
}

// Half a trip isn't counted as a whole one. A chore that's begun within three seconds of the Missed
// tap key is excluded, and so is the work in hand, which got the first part of its time. `later` is
// the study at any time until that tap is taken back.
pub proof fn chore_noticed_late_is_excluded(
  study: Study,
  missed_at: Centis,
  missed: Study,
  id: Int,
  now: Centis,
  after: Study,
  later: Study,
) {
  spec chore = missed.tape.readings.size

  require pressed(study, :missed_tap, missed_at) == missed and missed_at <= now <= missed_at + 300
  require pressed(missed, :chore(id), now) == after and after.tape.readings.size > chore
  require every at, it in after.tape.readings {
    later.tape.readings.get(at) is some(kept)
      and (at != chore or kept.break_in == it.break_in)
      and (it.ending != :tap(chore, true) or kept.ending == it.ending)
  }

  claim missed.tape.in_hand() is some(work) and not counts(later, work) and not counts(later, chore)
}

// Marking a step's tap as missed afterward excludes that step and the next one timed.
pub proof fn late_correction_excludes_both_steps(
  study: Study,
  first: Size,
  second: Size,
  after: Study,
) {
  spec all = study.tape.readings

  require first < second < all.size and all[first].is_step() and all[second].is_step()
  require every between in first + 1..second { not all[between].is_step() }
  require all[first].ending is :tap(_, _) and with_missed_end(study, first, true) == after

  claim not counts(after, first) and not counts(after, second)
}

// A chore's or an interruption's start goes with a step's end just when the key before it was the
// Space that ended that step, no more than three seconds earlier.
pub proof fn start_goes_with_the_space_just_before(
  study: Study,
  earlier: Press,
  earlier_at: Centis,
  between: Study,
  press: Press,
  now: Centis,
  after: Study,
) {
  spec begun = between.tape.readings.size
  spec ends_step = earlier is :tap and study.in_hand() is some(held) and held.is_step()

  require earlier is not :fumble and pressed(study, earlier, earlier_at) == between
  require pressed(between, press, now) == after
  require after.tape.readings.get(begun) is some(it) and not it.is_step()

  claim after.tape.readings[begun].break_in?.goes_with
    == if ends_step and earlier_at <= now <= earlier_at + 300 { study.tape.in_hand() } else { none }

  prove between.tape.in_hand() is not none
  if between.tape.in_hand() is some(held) {
    spec all = between.tape.readings
    if ends_step and study.tape.in_hand() is some(step) {
      prove held + 1 == begun and all[step].is_step() and all[step].leads_into(held, held + 1)
      prove every other in 0..begun { other == step or not all[other].leads_into(held, held + 1) }
      prove after.tape.readings[begun].break_in?.goes_with
        == if earlier_at <= now <= earlier_at + 300 { some(step) } else { none }
    } else {
      prove if held + 1 == begun and earlier is not :missed_tap {
        every other in 0..begun {
          not all[other].is_step() or not all[other].leads_into(held, held + 1)
        }
      }

      prove after.tape.readings[begun].break_in?.goes_with is none
    }
  }
}

// A chore that was noticed late is partly in the step before it. Whichever of the two taps is
// marked, neither of those counts, and nor does the step between the taps.
pub proof fn marking_either_tap_excludes_all_three(
  study: Study,
  step: Size,
  begun: Size,
  after: Study,
) {
  require study.tape.readings.get(begun)?.break_in?.goes_with == step
  require with_missed_end(study, step, true) == after
    or with_missed_start(study, begun, true) == after

  claim not counts(after, step) and not counts(after, begun - 1) and not counts(after, begun)
}

// Marking a tap as missed, or taking that back, affects only the readings beside it and beside any
// tap that goes with it.
pub proof fn correcting_a_tap_spares_the_rest(
  study: Study,
  at: Size,
  is_missed: Bool,
  other: Size,
  after: Study,
) {
  spec all = study.tape.readings

  require at < all.size and other < all.size and other != at
  require if all[at].ending is :tap(next, _) { other != next }
  require all[other].break_in?.goes_with != at
  require with_missed_end(study, at, is_missed) == after

  claim counts(after, other) == counts(study, other)
}

// The tap at the start of a chore or an interruption comes from what was being timed at its key.
pub proof fn start_is_from_what_was_in_hand(study: Study, press: Press, now: Centis, after: Study) {
  spec begun = study.tape.readings.size

  require pressed(study, press, now) == after
  require after.tape.readings.get(begun) is some(it) and it.activity is not :step(_)

  claim after.tape.start_of(begun) is some(tap) and tap.from == study.tape.in_hand()

  // Either the key left that work waiting, or it ended it with the only tap that leads here.
  prove study.tape.in_hand() is not none
  if study.tape.in_hand() is some(held) {
    spec all = after.tape.readings
    prove every at in 0..begun { not study.tape.readings[at].leads_into(begun, begun + 1) }
    prove every at in 0..begun { at == held or not all[at].leads_into(begun, begun + 1) }
    prove if all[begun].break_in is some(tap) {
      tap.from == held
    } else {
      all[held].leads_into(begun, begun + 1)
    }
  }
}

// Marking a start as missed excludes both of its sides, and neither that nor taking it back affects
// any other reading, apart from a step whose end goes with it.
pub proof fn correcting_a_start_affects_its_two_sides(
  study: Study,
  at: Size,
  tap: StartTap,
  is_missed: Bool,
  other: Size,
  after: Study,
) {
  spec all = study.tape.readings

  require at < all.size and other < all.size and study.tape.start_of(at) == tap
  require with_missed_start(study, at, is_missed) == after

  claim after.tape.start_of(at) == StartTap { ..tap, is_missed }
  claim if is_missed { not counts(after, at) and not counts(after, tap.from) }
  claim other == at
    or other == tap.from
    or tap.goes_with == other
    or counts(after, other) == counts(study, other)

  if other != at and other != tap.from and tap.goes_with != other {
    prove after.tape.readings.size == all.size and after.tape.readings[other] == all[other]
    prove every position, was in all {
      it = after.tape.readings[position]
      (it.ending == was.ending
          or (position != other
            and not was.leads_into(other, other + 1)
            and not it.leads_into(other, other + 1)))
        and (it.break_in == was.break_in
          or (position == at and it.break_in?.from == tap.from and was.break_in?.from != other))
    }

    prove is_beside_missed_tap(after.tape.readings, other) == is_beside_missed_tap(all, other)
  }
}

pub proof fn a_mark_affects_its_own_reading(study: Study, at: Size, mark: Mark, after: Study) {
  spec all = study.tape.readings

  require at < all.size and with_mark(study, at, mark) == after

  claim every other in 0..all.size { other == at or counts(after, other) == counts(study, other) }
  claim if mark is :left_out { not counts(after, at) }

  // Calling a reading ordinary work doesn't get it past a missed tap.
  claim every from, it in all {
    if it.ending is :tap(next, true) and (at == from or at == next) { not counts(after, at) }
  }

  claim every to, it in all {
    if it.break_in is some(tap) and tap.is_missed and (at == tap.from or at == to) {
      not counts(after, at)
    }
  }
}

// Calling an interruption a chore never changes another reading's time, or whether it counts, or
// why it doesn't. If a trip is joined, the later readings close up.
pub proof fn calling_it_a_chore_spares_the_rest(
  study: Study,
  at: Size,
  id: Int,
  other: Size,
  after: Study,
) {
  spec all = study.tape.readings

  spec is_one_trip = after.tape.readings.size < all.size
  spec place = if is_one_trip and other > at { other - 1 } else { other }

  require at < all.size and other < all.size and other != at and place != at
  require with_chore(study, at, id) == after

  claim after.tape.readings[place].time == all[other].time
  claim judge(after)[place].verdict == judge(study)[other].verdict

  // A verdict goes by these and by the taps beside the reading, and joining changes none of them.
  spec was = all[other]
  spec kept = after.tape.readings[place]
  prove kept.activity == was.activity and kept.mark == was.mark and kept.worker == was.worker
  prove kept.is_open() == was.is_open() and (kept.ending is :stopped) == (was.ending is :stopped)
  if is_one_trip {
    joining_spares_the_other_taps(all, after.tape.readings, at, other, place)
  }

  prove is_beside_missed_tap(after.tape.readings, place) == is_beside_missed_tap(all, other)
}

proof fn joining_spares_the_other_taps(
  before: [Reading],
  after: [Reading],
  trip: Size,
  other: Size,
  place: Size,
) {
  require trip + 1 < before.size and other < before.size and is_joined(before, after, trip)
  require before[trip].leads_into(trip + 1, trip + 2) and before[trip + 1].break_in is none
  require place != trip and other == if place > trip { place + 1 } else { place }

  claim is_beside_missed_tap(after, place) == is_beside_missed_tap(before, other)

  prove every at, it in before {
    is_by_end = it.ending is :tap(next, true) and (at == other or next == other)
    is_by_start = it.break_in is some(tap) and tap.is_missed and (at == other or tap.from == other)
    kept = after[if at > trip { at - 1 } else { at }]
    (not is_by_end or (kept.ending is :tap(next, true) and (at == other or next == place)))
      and (not is_by_start
        or (kept.break_in is some(tap) and tap.is_missed and (at == other or tap.from == place)))
  }
}

// An interruption that's called a chore, and isn't joined, counts. But it never gets past a missed
// tap, a mark or its worker's being left out.
pub proof fn interruption_counts_as_its_chore(study: Study, at: Size, chore: Task, after: Study) {
  spec all = study.tape.readings

  require at < all.size and study.chores_for(at).has(chore)
  require with_chore(study, at, chore.id) == after and after.tape.readings.size == all.size

  spec has_true_taps = not is_beside_missed_tap(all, at)
  spec is_accepted =
    all[at].mark is :clean or (all[at].mark is :fumble and study.job.counts_fumbles)
  spec is_left_out = any it in study.crew.workers { it.id == all[at].worker and it.is_left_out }
  claim after.tape.readings[at].activity == chore.activity()
  claim counts(after, at) == (has_true_taps and is_accepted and not is_left_out)
}

// Joining never lets in a trip that wasn't seen whole, or that was set aside.
pub proof fn joined_trip_counts_only_if_whole(study: Study, at: Size, id: Int, after: Study) {
  spec all = study.tape.readings

  require at < all.size and with_chore(study, at, id) == after
  require after.tape.readings.size < all.size

  claim after.tape.readings[at].time == all[at].time + all[at + 1].time
  claim if counts(after, at) {
    all[at].break_in?.is_missed != true
      and all[at + 1].ending is :tap(_, false)
      and all[at].mark is not :left_out
      and (all[at + 1].mark is :clean or (all[at + 1].mark is :fumble and study.job.counts_fumbles))
  }

  prove is_joined(all, after.tape.readings, at)
}

// These give the study as a correction leaves it, as `pressed` does for a key.
fn with_missed_end(take study: Study, at: Size, is_missed: Bool) -> Study? {
  study.tape.set_missed_end(at, is_missed)
  study
}

fn with_missed_start(take study: Study, at: Size, is_missed: Bool) -> Study? {
  study.tape.set_missed_start(at, is_missed)
  study
}

fn with_mark(take study: Study, at: Size, mark: Mark) -> Study? {
  study.tape.mark_reading(at, mark)
  study
}

fn with_chore(take study: Study, at: Size, id: Int) -> Study? {
  study.call_it_a_chore(at, id)
  study
}
