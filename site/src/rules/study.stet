// A study is a job, its workers and its tape. This file says what each of the stopwatch's keys does
// to them.
import json { Json }
import ./crew { Crew }
import ./job { Job, Task }
import ./keys { does_its_job, keeps_earlier_readings, times_only_what_was_in_hand }
import ./older_study { StudyV1 }
import ./order { Order }
import ./reading { Activity, Centis, Reading, WorkerId }
import ./tape { Tape, is_joined }

pub data Study {
  name: Text = "",
  created: Moment,
  job: Job = Job {},
  crew: Crew = Crew(),
  tape: Tape = Tape(),
  order: Order = Order {},
} where has_its_workers(tape, crew)

// Each reading is one of the crew's, and whatever is under way is the watched worker's.
fn has_its_workers(tape: Tape, crew: Crew) -> Bool {
  tape.readings.all(it => if it.is_open() {
    it.worker == crew.watched
  } else {
    crew.has(it.worker)
  })
}

pub Study is Json {
  is_saved = true
  version = 2

  fn upgrade(take old: StudyV1) -> Study {
    Study {
      name: old.name,
      created: old.created,
      job: old.job.without_ratings(),
      crew: old.job.crew(),
      tape: old.tape,
      order: old.order,
    }
  }
}

// `tap` starts the watch, and after that ends whatever is in hand. `missed_tap` ends it too, and
// says that it really ended some time ago.
pub type Press = tap | missed_tap | fumble | interruption | chore(Int) | stop

pub fn Study.press(edit self, press: Press, now: Centis) {
  // The time observed is all the time for which the watch has run, and no more.
  claim if press is not :fumble {
    @tape.observed() == old @tape.observed() + old @tape.since_last_key(now)
  }

  claim if press is :fumble { @tape.observed() == old @tape.observed() }

  // The next key's time is counted from this one, so no time is counted twice. So is the time
  // that's left to undo a Stop.
  claim if press is :fumble {
    @tape.last_key_at == old @tape.last_key_at
  } else if @tape.is_running() or old @tape.is_running() {
    @tape.last_key_at == now
  }

  // The next key is told whether Missed tap was the last to begin or end anything.
  claim if press is :fumble {
    @tape.last_key_was_missed_tap == old @tape.last_key_was_missed_tap
  } else if @tape.is_running() {
    @tape.last_key_was_missed_tap == (press is :missed_tap)
  }

  // That time goes to the reading in hand, so a step that's waiting gets none of an interruption.
  claim times_only_what_was_in_hand(old @tape, @tape)

  // Missed tap marks the end of the step in hand, which is what excludes it and the next one.
  claim if press is :missed_tap
      and not @job.steps().is_empty()
      and old @tape.in_hand() is some(held) {
    not (old @tape.readings)[held].is_step() or @tape.readings[held].has_missed_end()
  }

  // A key changes nothing but the tape, and there it does its own job and no other.
  claim identical(self, Study { ..old self, tape: @tape })
  claim keeps_earlier_readings(old @tape, @tape, press, now)
  claim does_its_job(old self, @tape, press, now)

  at = @tape.in_hand() else {
    if press is :tap and @job.steps().first() is some(first) {
      @tape.start(first.id, @crew.watched, now)
    }

    return
  }

  in_hand = @tape.readings[at]
  match press {
    :tap => @end(in_hand, false, now)
    :missed_tap => @end(in_hand, true, now)
    :fumble if in_hand.is_interruption() => {}
    :fumble => @tape.mark_reading(at, in_hand.mark.after_fumble_key())
    :interruption => @press_interruption(in_hand, now)
    :chore(id) => @press_chore(in_hand, id, now)
    :stop => @tape.stop(now)
  }
}

fn Study.end(edit self, in_hand: Reading, is_missed: Bool, now: Centis) {
  spec press = if is_missed { Press.missed_tap } else { Press.tap }

  proved require @in_hand() == in_hand
  claim times_only_what_was_in_hand(old @tape, @tape)
  claim keeps_earlier_readings(old @tape, @tape, press, now)
  claim does_its_job(old self, @tape, press, now)

  :step(id) = in_hand.activity else return @tape.resume(is_missed, now)
  if @job.step_after(id) is some(next) {
    @tape.end_step(next.id, in_hand.cycle, is_missed, now)
  } else if @job.steps().first() is some(first) {
    @tape.end_step(first.id, in_hand.cycle + 1, is_missed, now)
  } else {
    @tape.stop(now)
  }
}

fn Study.press_interruption(edit self, in_hand: Reading, now: Centis) {
  proved require @in_hand() == in_hand
  claim times_only_what_was_in_hand(old @tape, @tape)
  claim keeps_earlier_readings(old @tape, @tape, :interruption, now)
  claim does_its_job(old self, @tape, :interruption, now)

  if in_hand.is_interruption() {
    @tape.resume(false, now)
  } else {
    @tape.step_aside(:interruption, now)
  }
}

// A chore's key begins it and ends it. It also goes back to the chore after an interruption, so
// that one trip isn't counted as two short ones.
fn Study.press_chore(edit self, in_hand: Reading, id: Int, now: Centis) {
  proved require @in_hand() == in_hand
  claim times_only_what_was_in_hand(old @tape, @tape)
  claim keeps_earlier_readings(old @tape, @tape, :chore(id), now)
  claim does_its_job(old self, @tape, :chore(id), now)

  if in_hand.is_step() {
    @tape.step_aside(:chore(id), now)
  } else if in_hand.activity == :chore(id) {
    @tape.resume(false, now)
  } else if @tape.find_open(:chore(id)) is some(waiting) {
    @tape.return_to(waiting, now)
  } else {
    @tape.switch_to_chore(id, now)
  }
}

pub fn Study.in_hand(self) -> Reading? { @tape.readings[try @tape.in_hand()] }

// What the next tap will go on to.
pub fn Study.up_next(self) -> Activity? {
  first = @job.steps().first()
  match @in_hand()?.activity {
    none => :step((try first).id)
    some(:step(id)) => :step((@job.step_after(id) else try first).id)
    some(_) => @tape.readings[try @tape.waiting()].activity
  }
}

// The chores that an interruption can be called. One that was waiting for it to end isn't among
// them, since that would make one trip into two.
pub fn Study.chores_for(self, at: Size) -> List<Task> {
  spec all = @tape.readings
  spec is_offered = all[at].activity is :interruption and all[at].ending is :tap(_, _)

  require at < @tape.readings.size
  claim is_offered or result.is_empty()
  claim every chore in result { @job.chores().has(chore) }

  // What it broke into is never offered, and every chore is if that was a step.
  claim if is_offered and @tape.start_of(at) is some(tap) {
    (every chore in result { all[tap.from].activity != :chore(chore.id) })
      and (not all[tap.from].is_step() or result == @job.chores())
  }

  if not @tape.readings[at].is_finished_interruption() { return [] }
  @job.chores().filter(it => not @tape.was_waiting(it.activity(), at))
}

// If that chore's key ended the interruption, the two were one trip, and become one reading.
pub fn Study.call_it_a_chore(edit self, at: Size, id: Int) {
  spec all = old @tape.readings
  spec is_offered = any chore in old @chores_for(at) { chore.id == id }
  spec is_one_trip = is_offered
    and all[at].ending is :tap(next, _)
    and next == at + 1
    and all[next].activity == :chore(id)
    and all[next].break_in is none

  require at < @tape.readings.size

  // The time observed doesn't change, and nor does the clock, or anything but the tape.
  claim @tape.observed() == old @tape.observed() and @tape.last_key_at == old @tape.last_key_at
  claim identical(self, Study { ..old self, tape: @tape })

  claim if is_one_trip { is_joined(all, @tape.readings, at) }

  // Otherwise all that changes is what that one reading was of, and only to a chore that's offered.
  claim if not is_one_trip {
    @tape.readings.size == all.size and every position, was in all {
      @tape.readings[position]
        == if position == at and is_offered { Reading { ..was, activity: :chore(id) } } else { was }
    }
  }

  if not @chores_for(at).any(it => it.id == id) { return }
  if @tape.runs_into(at, id) { @tape.join(at, id) } else { @tape.set_chore(at, id) }
}

pub fn Study.choose_worker(edit self, id: WorkerId) {
  claim @crew.watched == if @tape.is_running() { old @crew.watched } else { id }
  claim identical(@tape, old @tape)

  if not @tape.is_running() { @crew.watch(id) }
}

// Takes a tape from Undo or Redo. If that brings a run back, its worker is the one being watched.
pub fn Study.restore(edit self, take tape: Tape) {
  claim identical(@tape, old tape)
  claim @crew.watched == (@in_hand()?.worker else old @crew.watched)

  if tape.in_hand() is some(at) { @crew.watch(tape.readings[at].worker) }
  @tape = tape
}

pub fn Study.can_remove_worker(self, id: WorkerId) -> Bool {
  claim result == (@crew.workers.size >= 2 and every it in @tape.readings { it.worker != id })

  @crew.has_several() and not @tape.readings.any(it => it.worker == id)
}

pub fn Study.title(self) -> Str {
  if @name.is_blank() { "Untitled study" } else { @name }
}
