// What each of the watch's keys does to a study. `Study.press` picks one of the moves in
// tape/moves.stet, and is proved to agree with proofs/key_spec.stet.
part of study

// `tap` starts the watch, and after that ends whatever is in hand. `missed_tap` ends it too, and
// says that it really ended some time ago.
pub type Press = tap | missed_tap | fumble | interruption | chore(Int) | stop

pub fn Study.press(edit self, press: Press, now: Centis) {
  // The time observed is all the time for which the watch has run, and no more.
  claim if press is not :fumble {
    @tape.observed() == old @tape.observed() + old @tape.since_last_key(now)
  }

  claim if press is :fumble { @tape.observed() == old @tape.observed() }

  // The next key's time is counted from this one, so no time is counted twice. So is the time
  // that's left to undo a Stop.
  claim if press is :fumble {
    @tape.last_key_at == old @tape.last_key_at
  } else if @tape.is_running() or old @tape.is_running() {
    @tape.last_key_at == now
  }

  // The next key is told whether Missed tap was the last to begin or end anything.
  claim if press is :fumble {
    @tape.last_key_was_missed_tap == old @tape.last_key_was_missed_tap
  } else if @tape.is_running() {
    @tape.last_key_was_missed_tap == (press is :missed_tap)
  }

  // That time goes to the reading in hand, so a step that's waiting gets none of an interruption.
  claim times_only_what_was_in_hand(old @tape, @tape)

  // A key changes nothing but the tape, and there it does its own job and no other.
  claim identical(self, Study { ..old self, tape: @tape })
  claim keeps_earlier_readings(old @tape, @tape, press, now)
  claim does_its_job(old self, @tape, press, now)

  at = @tape.in_hand() else {
    if press is :tap and @job.steps().first() is some(first) {
      @tape.start(first.id, @crew.watched, now)
    }

    return
  }

  in_hand = @tape.readings[at]
  match press {
    :tap => @end(in_hand, false, now)
    :missed_tap => @end(in_hand, true, now)
    :fumble if in_hand.is_interruption() => {}
    :fumble => @tape.mark_reading(at, in_hand.mark.after_fumble_key())
    :interruption => @press_interruption(in_hand, now)
    :chore(id) => @press_chore(in_hand, id, now)
    :stop => @tape.stop(now)
  }
}

fn Study.end(edit self, in_hand: Reading, is_missed: Bool, now: Centis) {
  spec press = if is_missed { Press.missed_tap } else { Press.tap }

  proved require @in_hand() == in_hand
  claim times_only_what_was_in_hand(old @tape, @tape)
  claim keeps_earlier_readings(old @tape, @tape, press, now)
  claim does_its_job(old self, @tape, press, now)

  :step(id) = in_hand.activity else return @tape.resume(is_missed, now)
  if @job.step_after(id) is some(next) {
    @tape.end_step(next.id, in_hand.cycle, is_missed, now)
  } else if @job.steps().first() is some(first) {
    @tape.end_step(first.id, in_hand.cycle + 1, is_missed, now)
  } else {
    @tape.stop(now)
  }
}

fn Study.press_interruption(edit self, in_hand: Reading, now: Centis) {
  proved require @in_hand() == in_hand
  claim times_only_what_was_in_hand(old @tape, @tape)
  claim keeps_earlier_readings(old @tape, @tape, :interruption, now)
  claim does_its_job(old self, @tape, :interruption, now)

  if in_hand.is_interruption() {
    @tape.resume(false, now)
  } else {
    @tape.step_aside(:interruption, now)
  }
}

// A chore's key begins it and ends it. It also goes back to the chore after an interruption, so
// that one trip isn't counted as two short ones.
fn Study.press_chore(edit self, in_hand: Reading, id: Int, now: Centis) {
  proved require @in_hand() == in_hand
  claim times_only_what_was_in_hand(old @tape, @tape)
  claim keeps_earlier_readings(old @tape, @tape, :chore(id), now)
  claim does_its_job(old self, @tape, :chore(id), now)

  if in_hand.is_step() {
    @tape.step_aside(:chore(id), now)
  } else if in_hand.activity == :chore(id) {
    @tape.resume(false, now)
  } else if @tape.find_open(:chore(id)) is some(waiting) {
    @tape.return_to(waiting, now)
  } else {
    @tape.switch_to_chore(id, now)
  }
}

// What the next tap will go on to.
pub fn Study.up_next(self) -> Activity? {
  first = @job.steps().first()
  match @in_hand()?.activity {
    none => :step((try first).id)
    some(:step(id)) => :step((@job.step_after(id) else try first).id)
    some(_) => @tape.readings[try @tape.waiting()].activity
  }
}
