// What the observer can say after the event about a tap or a reading. None of it changes a time.
part of tape

// Says, after the event, whether the tap that ended a reading was missed, and so whether any tap
// that goes with it was.
pub fn Tape.set_missed_end(edit self, at: Size, is_missed: Bool) {
  require at < @readings.size
  claim @observed() == old @observed() and keeps_clock_and_size(old self, self)
  claim every other, was in old @readings {
    @readings[other]
      == if other == at and was.ending is :tap(next, _) {
        Reading { ..was, ending: :tap(next, is_missed) }
      } else if was.break_in is some(tap) and tap.goes_with == at {
        Reading { ..was, break_in: StartTap { ..tap, is_missed } }
      } else {
        was
      }
  }

  :tap(next, _) = @readings[at].ending else return
  if @goes_with_end(at) is some(begun) and edit @readings[begun].break_in is some(tap) {
    tap.is_missed = is_missed
  }

  @readings[at].ending = :tap(next, is_missed)
}

// Says, after the event, whether the tap that began a chore or an interruption was missed.
pub fn Tape.set_missed_start(edit self, at: Size, is_missed: Bool) {
  require at < @readings.size
  claim @observed() == old @observed()

  tap = @start_of(at) else return
  if tap.goes_with is some(step) {
    @set_missed_end(step, is_missed)
  } else if @readings[tap.from].leads_into(at, at + 1) {
    @set_missed_end(tap.from, is_missed)
  } else {
    @readings[at].break_in = StartTap { ..tap, is_missed }
  }
}

// The position of the chore or the interruption whose start goes with this reading's end.
fn Tape.goes_with_end(self, at: Size) -> Size? {
  require at < @readings.size
  claim if result is some(begun) { begun < @readings.size }
  claim every other, it in @readings { (result == other) == (it.break_in?.goes_with == at) }

  :tap(next, _) = @readings[at].ending else return none
  tap = try @readings.get(next + 1)?.break_in
  if tap.goes_with == at { next + 1 } else { none }
}

// Says whether the reading itself was ordinary work or a fumble, or leaves it out. Its taps stay as
// they are.
pub fn Tape.mark_reading(edit self, at: Size, mark: Mark) {
  require at < @readings.size
  claim @observed() == old @observed()
  claim changes_only(old self, self, at)
  claim @readings[at] == Reading { ..old @readings[at], mark }

  @readings[at].mark = mark
}

// Says, after the event, that an interruption was a chore. It keeps its taps and its mark.
pub fn Tape.set_chore(edit self, at: Size, chore: Int) {
  require at < @readings.size and @readings[at].is_finished_interruption()
  claim @observed() == old @observed()
  claim changes_only(old self, self, at)
  claim @readings[at] == Reading { ..old @readings[at], activity: :chore(chore) }

  @readings[at].activity = :chore(chore)
}

// Whether the clock, and every reading but one, are as they were.
spec fn changes_only(before: Tape, after: Tape, at: Size) -> Bool {
  keeps_clock_and_size(before, after)
    and every other, was in before.readings { other == at or after.readings[other] == was }
}

spec fn keeps_clock_and_size(before: Tape, after: Tape) -> Bool {
  after.started_at == before.started_at
    and after.last_key_at == before.last_key_at
    and after.last_key_was_missed_tap == before.last_key_was_missed_tap
    and after.readings.size == before.readings.size
}
