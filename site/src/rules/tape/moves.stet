// The moves that the keys make on the tape. Each first gives the time since the last key to the
// reading in hand, so none can go astray.
part of tape

// A chore that's begun this soon after the Missed tap key was probably under way already.
pub const late_chore_seconds = 3

// A chore or an interruption that's begun this soon after a step was ended probably came straight
// after that step, so if one of the two taps was late then both were.
const together_seconds = 3

// Starts the watch at the top of a new cycle.
pub fn Tape.start(edit self, first_step: Int, worker: WorkerId, now: Centis) {
  claim @is_running() and @observed() == old @observed()

  if @is_running() { return }
  @count_from(now)
  @last_key_was_missed_tap = false
  cycle = (@readings.last()?.cycle else 0) + 1
  @readings.push(Reading { activity: :step(first_step), cycle, worker })
}

// Ends the step in hand, and begins `next_step`.
pub fn Tape.end_step(edit self, next_step: Int, cycle: Size, is_missed: Bool, now: Centis) {
  claim @observed() == old @observed() + old @since_last_key(now)

  at = @catch_up(now) else return
  if not @readings[at].is_step() { return }
  @readings[at].ending = :tap(@readings.size, is_missed)
  @readings.push(Reading { activity: :step(next_step), cycle, worker: @readings[at].worker })
  @last_key_was_missed_tap = is_missed
}

// Begins a chore or an interruption. What was in hand waits, and gets none of its time.
pub fn Tape.step_aside(edit self, activity: Activity, now: Centis) {
  require activity is not :step(_)
  proved require if @in_hand() is some(held) { not @readings[held].is_interruption() }
  claim @observed() == old @observed() + old @since_last_key(now)

  goes_with = @step_just_ended(now)
  is_missed = match goes_with {
    some(step) => @readings[step].has_missed_end()
    none => activity is :chore(_) and @is_soon_after_missed_tap(now)
  }

  at = @catch_up(now) else return
  break_in = StartTap { from: at, is_missed, goes_with }
  (cycle, worker) = (@readings[at].cycle, @readings[at].worker)
  spec before = @readings
  prove is_still_waiting(before, at)
  prove has_no_step(before, at + 1, before.size)
  prove every position in 0..before.size { breaks_into_work(before, position) }
  @readings.push(Reading { activity, cycle, break_in, worker })
  prove breaks_into_work(@readings, before.size)
  prove every position in 0..before.size { breaks_into_work(@readings, position) }
}

// Ends the chore or the interruption in hand, and goes back to what was waiting.
pub fn Tape.resume(edit self, is_missed: Bool, now: Centis) {
  claim @observed() == old @observed() + old @since_last_key(now)

  at = @catch_up(now) else return
  if @readings[at].is_step() { return }
  @readings[at].ending = if @waiting() is some(next) { :tap(next, is_missed) } else { :stopped }
  @last_key_was_missed_tap = is_missed
}

// Ends the chore or the interruption in hand, and goes back to a chore that's waiting. Any chore
// that's passed over on the way was never seen to finish, so it's left out.
pub fn Tape.return_to(edit self, chore: Size, now: Centis) {
  proved require @in_hand() is some(held) and chore < held
  proved require @readings[chore].is_chore() and @readings[chore].is_open()
  claim @observed() == old @observed() + old @since_last_key(now)

  at = @catch_up(now) else return
  spec before = @readings
  prove is_still_waiting(before, chore)
  prove has_no_step(before, chore, before.size)
  prove every position in 0..before.size { leads_to_what_took_over(before, position) }
  @readings = List.filled_by(@readings.size, position => {
    it = @readings[position]
    if position <= chore or not it.is_open() { return it }
    Reading {
      ..it,
      ending: :tap(chore, false),
      mark: if position == at { it.mark } else { :left_out },
    }
  })

  prove every position in 0..@readings.size { leads_to_what_took_over(@readings, position) } by {
    returning_keeps_taps(before, @readings, chore, position)
  }
}

// Every reading that's open above a waiting chore broke into it, so each may end by leading there.
proof fn returning_keeps_taps(before: [Reading], after: [Reading], chore: Size, at: Size) {
  require chore < before.size and at < before.size and after.size == before.size
  require before[chore].is_chore() and before[chore].is_open() and is_still_waiting(before, chore)
  require has_no_step(before, chore, before.size)
  require every other in 0..before.size { leads_to_what_took_over(before, other) }
  require every other, was in before {
    ending: Ending = if other > chore and was.is_open() { :tap(chore, false) } else { was.ending }
    after[other].activity == was.activity and after[other].ending == ending
  }

  claim leads_to_what_took_over(after, at)
}

// Ends the chore or the interruption in hand, and goes straight on to a chore.
pub fn Tape.switch_to_chore(edit self, chore: Int, now: Centis) {
  claim @observed() == old @observed() + old @since_last_key(now)

  is_missed = @is_soon_after_missed_tap(now)
  at = @catch_up(now) else return
  if @readings[at].is_step() { return }
  @readings[at].ending = :tap(@readings.size, is_missed)
  (cycle, worker) = (@readings[at].cycle, @readings[at].worker)
  @readings.push(Reading { activity: :chore(chore), cycle, worker })
}

// Stops the watch. Whatever was under way keeps its time, but is unfinished.
pub fn Tape.stop(edit self, now: Centis) {
  claim @observed() == old @observed() + old @since_last_key(now)
  claim not @is_running()

  _ = @catch_up(now)
  @readings = @readings.map(it => it.cut_short())
}

// Fumble and the corrections begin and end nothing, so they don't count as the last key.
fn Tape.is_soon_after_missed_tap(self, now: Centis) -> Bool {
  @last_key_was_missed_tap and 0 <= now - @last_key_at <= late_chore_seconds * 100
}

// The position of the step that Space ended a moment ago, if nothing has begun or ended since.
fn Tape.step_just_ended(self, now: Centis) -> Size? {
  claim if @in_hand() is some(at) { result == ended_by_recent_space(self, at, now) }

  held = try @in_hand()
  is_soon = 0 <= now - @last_key_at <= together_seconds * 100
  if not is_soon or @last_key_was_missed_tap or held != @readings.size - 1 { return none }
  step = try @readings[..held].find_last_where(it => it.is_step())
  if @readings[step].leads_into(held, held + 1) { step } else { none }
}

// Gives the time since the last key to the reading in hand, and returns its position.
fn Tape.catch_up(edit self, now: Centis) -> Size? {
  at = try @in_hand()
  @last_key_was_missed_tap = false
  if now < @last_key_at {
    // The device's clock has been put back, so nobody knows how long this reading took.
    @readings[at].mark = :left_out
    @count_from(now)
  } else {
    @readings[at].time += now - @last_key_at
    @last_key_at = now
  }

  at
}

fn Tape.count_from(edit self, now: Centis) {
  @observed_before_start = @observed()
  @started_at = now
  @last_key_at = now
}
