// What each key has to do to the tape. None of this runs: `Study.press` is proved to agree with it.
import ../reading { Activity, Centis, Ending, Mark, Reading, StartTap }
import ../study { Press, Study }
import ../tape { Tape, no_step_follows_open_work }
import ./outcomes { pressed }

// No key changes what an earlier reading was of or whose it was, or touches one that's over. Only
// the reading in hand can get a new mark, unless a chore's key ends one that was waiting. Only the
// Missed tap key, or a chore's key just after it, can say that an end was missed.
pub spec fn keeps_earlier_readings(before: Tape, after: Tape, press: Press, now: Centis) -> Bool {
  before.readings.size <= after.readings.size and every at, was in before.readings {
    it = after.readings[at]
    is_held = before.in_hand() == at
    is_passed_over = press is :chore(_) and was.ending is :open and it.ending is not :open
    other_mark: Mark = if is_passed_over { :left_out } else { was.mark }
    it.activity == was.activity
      and it.cycle == was.cycle
      and it.worker == was.worker
      and it.break_in == was.break_in
      and (was.ending is :open or it == was)
      and it.mark
        == (if is_held { mark_after(was, press, now < before.last_key_at) } else { other_mark })
      and ((is_held and (press is :missed_tap or is_late_chore(before, press, now)))
        or (it.ending is :tap(_, true)) == (was.ending is :tap(_, true)))
  }
}

pub spec fn times_only_what_was_in_hand(before: Tape, after: Tape) -> Bool {
  every at, was in before.readings {
    gain = if before.in_hand() == at { after.observed() - before.observed() } else { 0 }
    at < after.readings.size and after.readings[at].time == was.time + gain
  }
}

spec fn is_late_chore(before: Tape, press: Press, now: Centis) -> Bool {
  press is :chore(_)
    and before.last_key_was_missed_tap
    and before.last_key_at <= now <= before.last_key_at + 300
}

// The step whose tap led to the reading in hand, if that was Space, within three seconds, and
// nothing has begun since.
pub spec fn ended_by_recent_space(before: Tape, held: Size, now: Centis) -> Size? {
  opaque

  if held + 1 < before.readings.size or before.last_key_was_missed_tap { return none }
  if now < before.last_key_at or now > before.last_key_at + 300 { return none }
  before.readings.find_where(it => it.is_step() and it.leads_into(held, held + 1))
}

spec fn mark_after(held: Reading, press: Press, is_clock_put_back: Bool) -> Mark {
  if press is not :fumble {
    return if is_clock_put_back { :left_out } else { held.mark }
  }

  if held.activity is :interruption or held.mark is :left_out { return held.mark }
  if held.mark is :fumble { :clean } else { :fumble }
}

// What a key does with the reading in hand.
spec type Move =
  | stay
  | start(Activity)
  | break_in(Activity)
  | go_on(Activity, is_new_cycle: Bool)
  | go_back
  | return_to(Size)
  | stop

spec fn move_for(study: Study, press: Press) -> Move {
  all = study.tape.readings
  first = study.job.steps().first()
  held = study.tape.in_hand() else {
    return if press is :tap and first is some(step) { :start(:step(step.id)) } else { :stay }
  }

  match (press, all[held].activity) {
    (:fumble, _) => :stay
    (:stop, _) => :stop
    (:tap | :missed_tap, :step(id)) => match (study.job.step_after(id), first) {
      (some(next), _) => :go_on(:step(next.id), false)
      (none, some(step)) => :go_on(:step(step.id), true)
      (none, none) => :stop
    }
    (:tap | :missed_tap, _) => :go_back
    (:interruption, :interruption) => :go_back
    (:interruption, _) => :break_in(:interruption)
    (:chore(id), :step(_)) => :break_in(:chore(id))
    (:chore(id), in_hand) if in_hand == :chore(id) => :go_back
    (:chore(id), _) => {
      waiting = all.find_last_where(it => it.ending is :open and it.activity == :chore(id))
      if waiting is some(at) { :return_to(at) } else { :go_on(:chore(id), false) }
    }
  }
}

pub spec fn does_its_job(study: Study, after: Tape, press: Press, now: Centis) -> Bool {
  before = study.tape
  (size, is_missed) = (before.readings.size, press is :missed_tap)
  is_late = is_late_chore(before, press, now)
  match (move_for(study, press), before.in_hand()) {
    (:stay, _) => after.readings.size == size and ends_nothing(before, after)
    (:start(activity), _) => ends_nothing(before, after)
      and begins(before, after, activity, (before.readings.last()?.cycle else 0) + 1, none)
    (:break_in(activity), some(held)) => {
      goes_with = ended_by_recent_space(before, held, now)
      is_marked = goes_with is some(step) and before.readings[step].ending is :tap(_, true)
      tap = StartTap { from: held, is_missed: is_late or is_marked, goes_with }
      ends_nothing(before, after)
        and begins(before, after, activity, before.readings[held].cycle, tap)
    }
    (:go_on(activity, is_new_cycle), some(held)) => {
      cycle = before.readings[held].cycle + if is_new_cycle { 1 } else { 0 }
      ends_only(before, after, held, :tap(size, is_missed or is_late))
        and begins(before, after, activity, cycle, none)
    }
    (:go_back, some(held)) => after.readings.size == size
      and before.waiting() is some(next)
      and ends_only(before, after, held, :tap(next, is_missed))
      and after.in_hand() == next
    (:return_to(chore), some(held)) => after.readings.size == size
      and after.in_hand() == chore
      and every at, was in before.readings {
        is_ended = chore < at <= held and was.ending is :open
        after.readings[at].ending == if is_ended { :tap(chore, false) } else { was.ending }
      }
    (:stop, _) => after.readings.size == size and every at, was in before.readings {
      was.ending is not :open or after.readings[at].ending is :stopped
    }
    else => false
  }
}

spec fn begins(
  before: Tape,
  after: Tape,
  activity: Activity,
  cycle: Int,
  break_in: StartTap?,
) -> Bool {
  at = before.readings.size
  if after.readings.size != at + 1 or after.in_hand() != at { return false }
  it = after.readings[at]
  it.activity == activity
    and it.cycle == cycle
    and it.time == 0
    and it.mark is :clean
    and it.break_in == break_in
}

spec fn ends_nothing(before: Tape, after: Tape) -> Bool {
  every at, was in before.readings { after.readings.get(at)?.ending == was.ending }
}

spec fn ends_only(before: Tape, after: Tape, held: Size, ending: Ending) -> Bool {
  every at, was in before.readings {
    after.readings.get(at)?.ending == if at == held { ending } else { was.ending }
  }
}

// What the observer counts on while the watch runs, said without the moves above.
pub proof fn keys_do_what_they_say(
  study: Study,
  held: Reading,
  press: Press,
  now: Centis,
  after: Study,
) {
  spec timing = after.in_hand()?.activity

  require study.in_hand() == held and pressed(study, press, now) == after

  // The Interruption key and a chore's key each begin their own activity, or end it.
  claim if press is :interruption {
    (timing == Activity.interruption) == (held.activity != :interruption)
  }

  claim if press is :chore(id) and held.activity != :chore(id) { timing == Activity.chore(id) }

  // No key begins work that's already under way, which would count it as two short readings.
  claim every at, it in after.tape.readings {
    at < study.tape.readings.size or every other in 0..at {
      after.tape.readings[other].ending is not :open
        or after.tape.readings[other].activity != it.activity
    }
  }

  // While the job has a step, only Stop stops the watch, so no work goes untimed.
  claim if not study.job.steps().is_empty() { (timing is none) == (press is :stop) }

  // A tap is never marked as missed unless the observer says so, or has only just said so of the
  // tap before it.
  claim if press is not :missed_tap and not is_late_chore(study.tape, press, now) {
    every at, it in after.tape.readings {
      was = study.tape.readings.get(at)
      has_steps_mark = it.break_in?.goes_with is some(step)
        and study.tape.readings.get(step)?.ending is some(:tap(_, true))
      (it.ending is not :tap(_, true) or was == it)
        and (it.break_in?.is_missed != true or was?.break_in == it.break_in or has_steps_mark)
    }
  }

  spec begun = study.tape.readings.size
  prove after.tape.readings.size <= begun + 1
  prove every other in 0..begun { not repeats(after.tape, begun, other) } by {
    begins_no_open_work(study, press, now, after.tape, other)
  }
}

spec fn repeats(tape: Tape, at: Size, other: Size) -> Bool {
  other < at < tape.readings.size
    and tape.readings[other].ending is :open
    and tape.readings[other].activity == tape.readings[at].activity
}

proof fn begins_no_open_work(study: Study, press: Press, now: Centis, after: Tape, other: Size) {
  require other < study.tape.readings.size
  require keeps_earlier_readings(study.tape, after, press, now)
    and does_its_job(study, after, press, now)

  claim not repeats(after, study.tape.readings.size, other)

  // The tape's claims rule out a second open step or interruption, and the moves a second chore.
  spec was = study.tape.readings[other]
  if repeats(after, study.tape.readings.size, other) {
    prove after.readings[other].activity == was.activity and was.ending is :open
    prove not was.is_interruption()
    if was.activity is :chore(id) and study.tape.in_hand() is some(held) {
      no_step_follows_open_work(study.tape, other, held)
    }
  }
}
