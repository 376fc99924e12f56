// The tape is the record of all that the watch has timed. The watch never rests between readings:
// each key first gives the time since the last key to the reading in hand, so none can go astray.
import json { Json }
import ./keys { ended_by_recent_space }
import ./reading { Activity, Centis, Ending, Mark, Reading, StartTap, WorkerId, closed_up }

// A chore that's begun this soon after the Missed tap key was probably under way already.
pub const late_chore_seconds = 3

// A chore or an interruption that's begun this soon after a step was ended probably came straight
// after that step, so if one of the two taps was late then both were.
const together_seconds = 3

// The readings are in the order that they began. A step stays open while a chore or an interruption
// is timed, and the latest open reading is the one in hand.
pub type Tape {
  pub readonly readings: List<Reading> = [],
  pub readonly observed_before_start: Centis = 0,
  pub readonly started_at: Centis = 0,
  pub readonly last_key_at: Centis = 0,
  pub readonly last_key_was_missed_tap: Bool = false,
}
  claim @started_at <= @last_key_at
  // The readings add up exactly to the time observed, which comes from the clock alone.
  claim @readings.sum(it => it.time) == @observed_before_start + @last_key_at - @started_at
  // The tap that ends a step always leads to the very next step that was timed.
  claim every at in 0..@readings.size { leads_to_next_step(@readings, at) }
  // The tap that ends a chore or an interruption leads back to what it broke into, or else straight
  // on to a chore that began with that tap.
  claim every at in 0..@readings.size { leads_to_what_took_over(@readings, at) }
  // Whatever is open can still be gone back to.
  claim every at in 0..@readings.size { is_still_waiting(@readings, at) }
  // A chore or an interruption breaks into work of the same step that hadn't ended.
  claim every at in 0..@readings.size { breaks_into_work(@readings, at) }
  // Two taps that go together are both marked as missed, or neither is.
  claim every at in 0..@readings.size { shares_its_mark(@readings, at) }
  // All of the readings from a Start to its Stop are one worker's.
  // allow(slow-guard): only an open reading looks ahead, and no further than its own step's chores.
  claim every at in 0..@readings.size { keeps_its_worker(@readings, at) }

pub Tape is Json

fn leads_to_next_step(readings: [Reading], at: Size) -> Bool {
  if not readings[at].is_step() { return true }
  match readings[at].ending {
    :open => has_no_step(readings, at + 1, readings.size)
    :tap(next, _) =>
      at < next < readings.size and readings[next].is_step() and has_no_step(readings, at + 1, next)
    :stopped => true
  }
}

fn has_no_step(readings: [Reading], from: Int, to: Int) -> Bool {
  every at in from..to { not readings[at].is_step() }
}

fn leads_to_what_took_over(readings: [Reading], at: Size) -> Bool {
  if readings[at].is_step() { return true }
  :tap(next, _) = readings[at].ending else return true
  if next < at { broke_into(readings, at, next) } else { gave_way_to(readings, at, next) }
}

// The earlier reading was work that hadn't ended, and all that had broken into it before was over.
fn broke_into(readings: [Reading], at: Size, earlier: Size) -> Bool {
  not readings[earlier].is_interruption()
    and not readings[earlier].leads_into(earlier, at + 1)
    and every between in earlier + 1..at {
      not readings[between].is_step() and readings[between].leads_into(earlier, at + 1)
    }
}

// All that had broken into this reading was over, and no later tap comes back to it or to those.
fn gave_way_to(readings: [Reading], at: Size, chore: Size) -> Bool {
  at < chore < readings.size
    and readings[chore].is_chore()
    and every between in at + 1..chore {
      not readings[between].is_step() and readings[between].leads_into(at, chore)
    }
    and every later in chore..readings.size { not readings[later].leads_into(at, chore) }
}

// No later reading has been stopped or has gone back past an open one, and a step is beneath them.
fn is_still_waiting(readings: [Reading], at: Size) -> Bool {
  if not readings[at].is_open() { return true }
  if readings[at].is_interruption() and at != readings.size - 1 { return false }
  (any step in 0..=at { readings[step].is_step() and readings[step].is_open() })
    and every later in at + 1..readings.size {
      readings[later].ending is not :stopped and not readings[later].leads_into(0, at)
    }
}

fn breaks_into_work(readings: [Reading], at: Size) -> Bool {
  tap = readings[at].break_in else return true
  tap.from < at
    and not readings[tap.from].is_interruption()
    and not readings[tap.from].leads_into(tap.from, at + 1)
    and has_no_step(readings, tap.from + 1, at + 1)
}

fn shares_its_mark(readings: [Reading], at: Size) -> Bool {
  tap = readings[at].break_in else return true
  step = tap.goes_with else return true
  step < tap.from
    and tap.from == at - 1
    and readings[step].is_step()
    and readings[step].ending == :tap(tap.from, tap.is_missed)
}

fn keeps_its_worker(readings: [Reading], at: Size) -> Bool {
  it = readings[at]
  if it.is_open() and not readings[at..].all(later => later.worker == it.worker) { return false }
  if not it.is_step() { return at == 0 or readings[at - 1].worker == it.worker }
  :tap(next, _) = it.ending else return true
  next < readings.size and readings[next].worker == it.worker
}

pub proof fn no_step_follows_open_work(tape: Tape, at: Size, later: Size) {
  require at <= later < tape.readings.size
  require tape.readings[at].is_open() and not tape.readings[at].is_step()

  claim not tape.readings[later].is_step()

  prove is_still_waiting(tape.readings, at)
}

pub fn Tape.new() -> Tape { Tape {} }

// The time for which the watch has run, up to the last key.
pub fn Tape.observed(self) -> Int { @observed_before_start + @last_key_at - @started_at }

// The position of the reading that's being timed.
pub fn Tape.in_hand(self) -> Size? {
  claim if result is some(held) { @readings[held].ending is :open }
  claim every at, it in @readings {
    it.ending is not :open or (result is some(held) and at <= held)
  }

  @readings.find_last_where(it => it.is_open())
}

// The position of the reading that will go on when a chore or an interruption is over.
pub fn Tape.waiting(self) -> Size? {
  claim if @in_hand() is some(held) and not @readings[held].is_step() {
    result is some(earlier)
      and earlier < held
      and @readings[earlier].is_open()
      and broke_into(@readings, held, earlier)
  }

  held = try @in_hand()
  found = @readings[..held].find_last_where(it => it.is_open())
  prove if found is some(earlier) { is_still_waiting(@readings, earlier) }

  found
}

// The position of an activity's reading, if it's in hand or waiting.
pub fn Tape.find_open(self, activity: Activity) -> Size? {
  @readings.find_last_where(it => it.is_open() and it.activity == activity)
}

// The tap that began a chore or an interruption, wherever its mark is kept.
pub fn Tape.start_of(self, at: Size) -> StartTap? {
  if @readings[at].is_step() { return none }
  if @readings[at].break_in is some(tap) { return tap }
  if @readings[..at].find_last_where(it => it.leads_into(at, at + 1)) is some(from) {
    return StartTap { from, is_missed: @readings[from].has_missed_end() }
  }

  StartTap { from: try find_broken_into(@readings, at), is_missed: false }
}

// An older study doesn't say what a reading broke into. That's the latest work that hadn't ended.
fn find_broken_into(readings: [Reading], at: Size) -> Size? {
  for earlier in reverse 0..at {
    if readings[earlier].is_step() or was_chore_under_way(readings, earlier, at) { return earlier }
  }

  none
}

fn was_chore_under_way(readings: [Reading], earlier: Size, at: Size) -> Bool {
  work = readings[earlier]
  if not work.is_chore() { return false }
  :tap(next, _) = work.ending else return true
  if next >= earlier { return next > at }
  if readings[at..].any(it => it.leads_into(earlier, earlier + 1)) { return true }

  // Nothing comes back to a chore that's passed over. It's left out by the tap that goes past it,
  // and only that mark tells it from one that was finished in time. A tap led to it, as none does
  // to an interruption that has been called a chore.
  work.mark is :left_out
    and readings[next].is_chore()
    and readings[next..earlier].any(it => it.leads_into(earlier, earlier + 1))
    and not readings[earlier + 1..at].any(it => it.leads_into(next, next + 1))
    and readings[at..].any(it => it.leads_into(next, next + 1))
}

// Whether a reading of `activity` was waiting while the one at `at` was timed, however deep down.
pub fn Tape.was_waiting(self, activity: Activity, at: Size) -> Bool {
  require at < @readings.size

  spec is_from_step = @start_of(at) is some(first) and @readings[first.from].is_step()
  spec is_from_it = @readings[at].is_interruption()
    and @start_of(at) is some(first)
    and @readings[first.from].activity == activity
  claim if is_from_step and activity is :chore(_) { not result }
  claim if is_from_it { result }

  var begun = at
  while @start_of(begun) is some(tap) {
    invariant not is_from_step or begun == at or @readings[begun].is_step()
    invariant not is_from_it or begun == at

    work = @readings[tap.from]
    if work.activity == activity and not work.leads_into(begun, begun + 1) { return true }
    begun = tap.from
  }

  false
}

pub fn Tape.is_running(self) -> Bool { @in_hand() is not none }

// The time that has run on the watch, and that no reading has been given yet.
pub fn Tape.since_last_key(self, now: Centis) -> Int {
  if @is_running() { max(0, now - @last_key_at) } else { 0 }
}

// Starts the watch at the top of a new cycle.
pub fn Tape.start(edit self, first_step: Int, worker: WorkerId, now: Centis) {
  claim @is_running() and @observed() == old @observed()

  if @is_running() { return }
  @count_from(now)
  @last_key_was_missed_tap = false
  cycle = (@readings.last()?.cycle else 0) + 1
  @readings.push(Reading { activity: :step(first_step), cycle, worker })
}

// Ends the step in hand, and begins `next_step`.
pub fn Tape.end_step(edit self, next_step: Int, cycle: Size, is_missed: Bool, now: Centis) {
  claim @observed() == old @observed() + old @since_last_key(now)

  at = @catch_up(now) else return
  if not @readings[at].is_step() { return }
  @readings[at].ending = :tap(@readings.size, is_missed)
  @readings.push(Reading { activity: :step(next_step), cycle, worker: @readings[at].worker })
  @last_key_was_missed_tap = is_missed
}

// Begins a chore or an interruption. What was in hand waits, and gets none of its time.
pub fn Tape.step_aside(edit self, activity: Activity, now: Centis) {
  require activity is not :step(_)
  proved require if @in_hand() is some(held) { not @readings[held].is_interruption() }
  claim @observed() == old @observed() + old @since_last_key(now)

  goes_with = @step_just_ended(now)
  is_missed = match goes_with {
    some(step) => @readings[step].has_missed_end()
    none => activity is :chore(_) and @is_soon_after_missed_tap(now)
  }

  at = @catch_up(now) else return
  break_in = StartTap { from: at, is_missed, goes_with }
  (cycle, worker) = (@readings[at].cycle, @readings[at].worker)
  spec before = @readings
  prove is_still_waiting(before, at)
  prove has_no_step(before, at + 1, before.size)
  prove every position in 0..before.size { breaks_into_work(before, position) }
  @readings.push(Reading { activity, cycle, break_in, worker })
  prove breaks_into_work(@readings, before.size)
  prove every position in 0..before.size { breaks_into_work(@readings, position) }
}

// Ends the chore or the interruption in hand, and goes back to what was waiting.
pub fn Tape.resume(edit self, is_missed: Bool, now: Centis) {
  claim @observed() == old @observed() + old @since_last_key(now)

  at = @catch_up(now) else return
  if @readings[at].is_step() { return }
  @readings[at].ending = if @waiting() is some(next) { :tap(next, is_missed) } else { :stopped }
  @last_key_was_missed_tap = is_missed
}

// Ends the chore or the interruption in hand, and goes back to a chore that's waiting. Any chore
// that's passed over on the way was never seen to finish, so it's left out.
pub fn Tape.return_to(edit self, chore: Size, now: Centis) {
  proved require @in_hand() is some(held) and chore < held
  proved require @readings[chore].is_chore() and @readings[chore].is_open()
  claim @observed() == old @observed() + old @since_last_key(now)

  at = @catch_up(now) else return
  spec before = @readings
  prove is_still_waiting(before, chore)
  prove has_no_step(before, chore, before.size)
  prove every position in 0..before.size { leads_to_what_took_over(before, position) }
  @readings = List.filled_by(@readings.size, position => {
    it = @readings[position]
    if position <= chore or not it.is_open() { return it }
    Reading {
      ..it,
      ending: :tap(chore, false),
      mark: if position == at { it.mark } else { :left_out },
    }
  })

  prove every position in 0..@readings.size { leads_to_what_took_over(@readings, position) } by {
    returning_keeps_taps(before, @readings, chore, position)
  }
}

// Every reading that's open above a waiting chore broke into it, so each may end by leading there.
proof fn returning_keeps_taps(before: [Reading], after: [Reading], chore: Size, at: Size) {
  require chore < before.size and at < before.size and after.size == before.size
  require before[chore].is_chore() and before[chore].is_open() and is_still_waiting(before, chore)
  require has_no_step(before, chore, before.size)
  require every other in 0..before.size { leads_to_what_took_over(before, other) }
  require every other, was in before {
    ending: Ending = if other > chore and was.is_open() { :tap(chore, false) } else { was.ending }
    after[other].activity == was.activity and after[other].ending == ending
  }

  claim leads_to_what_took_over(after, at)
}

// Ends the chore or the interruption in hand, and goes straight on to a chore.
pub fn Tape.switch_to_chore(edit self, chore: Int, now: Centis) {
  claim @observed() == old @observed() + old @since_last_key(now)

  is_missed = @is_soon_after_missed_tap(now)
  at = @catch_up(now) else return
  if @readings[at].is_step() { return }
  @readings[at].ending = :tap(@readings.size, is_missed)
  (cycle, worker) = (@readings[at].cycle, @readings[at].worker)
  @readings.push(Reading { activity: :chore(chore), cycle, worker })
}

// Fumble and the corrections begin and end nothing, so they don't count as the last key.
fn Tape.is_soon_after_missed_tap(self, now: Centis) -> Bool {
  @last_key_was_missed_tap and 0 <= now - @last_key_at <= late_chore_seconds * 100
}

// The position of the step that Space ended a moment ago, if nothing has begun or ended since.
fn Tape.step_just_ended(self, now: Centis) -> Size? {
  claim if @in_hand() is some(at) { result == ended_by_recent_space(self, at, now) }

  held = try @in_hand()
  is_soon = 0 <= now - @last_key_at <= together_seconds * 100
  if not is_soon or @last_key_was_missed_tap or held != @readings.size - 1 { return none }
  step = try @readings[..held].find_last_where(it => it.is_step())
  if @readings[step].leads_into(held, held + 1) { step } else { none }
}

// Stops the watch. Whatever was under way keeps its time, but is unfinished.
pub fn Tape.stop(edit self, now: Centis) {
  claim @observed() == old @observed() + old @since_last_key(now)
  claim not @is_running()

  _ = @catch_up(now)
  @readings = @readings.map(it => it.cut_short())
}

pub fn Tape.set_mark(edit self, at: Size, mark: Mark) {
  require at < @readings.size
  claim @observed() == old @observed()
  claim changes_only(old self, self, at)
  claim @readings[at] == Reading { ..old @readings[at], mark }

  @readings[at].mark = mark
}

// The position of the chore or the interruption whose start goes with this reading's end.
fn Tape.goes_with_end(self, at: Size) -> Size? {
  require at < @readings.size
  claim if result is some(begun) { begun < @readings.size }
  claim every other, it in @readings { (result == other) == (it.break_in?.goes_with == at) }

  :tap(next, _) = @readings[at].ending else return none
  tap = try @readings.get(next + 1)?.break_in
  if tap.goes_with == at { next + 1 } else { none }
}

// Says, after the event, whether the tap that ended a reading was missed, and so whether any tap
// that goes with it was.
pub fn Tape.set_missed(edit self, at: Size, is_missed: Bool) {
  require at < @readings.size
  claim @observed() == old @observed() and keeps_clock_and_size(old self, self)
  claim every other, was in old @readings {
    @readings[other]
      == if other == at and was.ending is :tap(next, _) {
        Reading { ..was, ending: :tap(next, is_missed) }
      } else if was.break_in is some(tap) and tap.goes_with == at {
        Reading { ..was, break_in: StartTap { ..tap, is_missed } }
      } else {
        was
      }
  }

  :tap(next, _) = @readings[at].ending else return
  if @goes_with_end(at) is some(begun) and edit @readings[begun].break_in is some(tap) {
    tap.is_missed = is_missed
  }

  @readings[at].ending = :tap(next, is_missed)
}

// Says, after the event, whether the tap that began a chore or an interruption was missed.
pub fn Tape.set_missed_start(edit self, at: Size, is_missed: Bool) {
  require at < @readings.size
  claim @observed() == old @observed()

  tap = @start_of(at) else return
  if tap.goes_with is some(step) {
    @set_missed(step, is_missed)
  } else if @readings[tap.from].leads_into(at, at + 1) {
    @set_missed(tap.from, is_missed)
  } else {
    @readings[at].break_in = StartTap { ..tap, is_missed }
  }
}

// Says, after the event, that an interruption was a chore. It keeps its taps and its mark.
pub fn Tape.set_chore(edit self, at: Size, chore: Int) {
  require at < @readings.size and @readings[at].is_finished_interruption()
  claim @observed() == old @observed()
  claim changes_only(old self, self, at)
  claim @readings[at] == Reading { ..old @readings[at], activity: :chore(chore) }

  @readings[at].activity = :chore(chore)
}

// Whether it's an interruption that ended with the very tap that began this chore.
pub fn Tape.runs_into(self, at: Size, chore: Int) -> Bool {
  @readings[at].is_interruption()
    and @readings[at].leads_into(at + 1, at + 2)
    and @readings[at + 1].activity == :chore(chore)
    and @readings[at + 1].break_in is none
}

// Says, after the event, that an interruption was the first part of the chore that it ran into.
pub fn Tape.join(edit self, trip: Size, chore: Int) {
  proved require trip < @readings.size and @runs_into(trip, chore)
  claim @observed() == old @observed() and @last_key_at == old @last_key_at
  claim is_joined(old @readings, @readings, trip)

  @record_break_ins(trip + 1)
  spec before = @readings
  rest = @readings.remove(trip + 1)
  @readings[trip] = @readings[trip].joined_to(rest)
  @readings = @readings.map(it => it.renumbered(trip))
  prove every at in 0..@readings.size { keeps_the_rules(@readings, at) } by {
    joining_keeps_the_rules(before, @readings, trip, at)
  }
}

// An older study's starts are worked out with the help of the tap that led to a chore. So before
// that tap goes, this writes down which readings broke into the chore.
fn Tape.record_break_ins(edit self, chore: Size) {
  proved require chore < @readings.size
  claim identical(self, Tape { ..old self, readings: @readings })
  claim @readings.size == old @readings.size and every at, was in old @readings {
    tap = StartTap { from: chore, is_missed: false }
    @readings[at] == was
      or (was.break_in is none and @readings[at] == Reading { ..was, break_in: tap })
  }

  cycle = @readings[chore].cycle
  @readings = List.filled_by(@readings.size, at => {
    it = @readings[at]
    if it.cycle != cycle or @readings[chore].leads_into(at, at + 1) { return it }
    tap = @start_of(at) else return it
    if tap.from == chore { Reading { ..it, break_in: tap } } else { it }
  })
}

// No other tap leads to the interruption or comes from it, and none leads on to its chore.
spec fn leaves_the_join_alone(readings: [Reading], trip: Size, at: Size) -> Bool {
  not readings[at].leads_into(trip, trip + 1)
    and readings[at].break_in?.from != trip
    and (at >= trip or not readings[at].leads_into(trip + 1, trip + 2))
}

// What `Tape.join` does to all that the tape's claims look at, apart from the times.
spec fn closes_up(before: [Reading], after: [Reading], trip: Size) -> Bool {
  after.size == before.size - 1 and every at, it in after {
    (first, last) = parts_of(before, trip, at)
    it.activity == last.activity
      and it.worker == first.worker
      and it.ending == last.renumbered(trip).ending
      and it.break_in == first.renumbered(trip).break_in
  }
}

spec fn keeps_the_rules(readings: [Reading], at: Size) -> Bool {
  leads_to_next_step(readings, at)
    and leads_to_what_took_over(readings, at)
    and is_still_waiting(readings, at)
    and breaks_into_work(readings, at)
    and shares_its_mark(readings, at)
    and keeps_its_worker(readings, at)
}

proof fn joining_keeps_the_rules(before: [Reading], after: [Reading], trip: Size, at: Size) {
  require trip + 1 < before.size and at < after.size and closes_up(before, after, trip)
  require before[trip].is_interruption() and before[trip].leads_into(trip + 1, trip + 2)
  require before[trip + 1].is_chore()
  require every other in 0..before.size { leaves_the_join_alone(before, trip, other) }
  require every other in 0..before.size { keeps_the_rules(before, other) }

  claim leads_to_next_step(after, at)
  claim leads_to_what_took_over(after, at)
  claim is_still_waiting(after, at)
  claim breaks_into_work(after, at)
  claim shares_its_mark(after, at)
  claim keeps_its_worker(after, at)

  spec last = if at >= trip { at + 1 } else { at }
  prove keeps_the_rules(before, if at > trip { at + 1 } else { at })
  prove keeps_the_rules(before, last)
  if after[at].is_open() {
    spec open_step = before[..=last].find_where(it => it.is_step() and it.is_open())
    prove open_step is some(step)
      and after[closed_up(step, trip)].is_step()
      and after[closed_up(step, trip)].is_open()
    prove every later in at + 1..after.size {
      after[later].ending is not :stopped and not after[later].leads_into(0, at)
    }
  }
}

// The readings that the one at `at` began and ended as. They differ only for the joined trip.
spec fn parts_of(before: [Reading], trip: Size, at: Size) -> (Reading, Reading) {
  (before[if at > trip { at + 1 } else { at }], before[if at >= trip { at + 1 } else { at }])
}

// The readings at `trip` and `trip + 1` are now one, and the rest have only closed up. An older
// study's start may have been written down, as on time.
pub spec fn is_joined(before: [Reading], after: [Reading], trip: Size) -> Bool {
  after.size == before.size - 1 and every at, it in after {
    (first, last) = parts_of(before, trip, at)
    it.activity == last.activity
      and it.cycle == first.cycle
      and it.worker == first.worker
      and it.time == first.time + (if at == trip { last.time } else { 0 })
      and it.mark == (if first.mark is :left_out { first.mark } else { last.mark })
      and it.ending == last.renumbered(trip).ending
      and (it.break_in == first.renumbered(trip).break_in
        or (first.break_in is none and it.break_in == StartTap { from: trip, is_missed: false }))
  }
}

// A run begins with a step that no tap led to.
pub fn Tape.begins_run(self, at: Size) -> Bool {
  if at == 0 { return true }
  if not @readings[at].is_step() { return false }
  previous = @readings[..at].find_last_where(it => it.is_step()) else return true
  @readings[previous].ending is not :tap(_, _)
}

// The position just past the last reading of a run.
pub fn Tape.end_of_run(self, first: Size) -> Size {
  require first < @readings.size
  claim first < result <= @readings.size and (result == @readings.size or @begins_run(result))
  claim every at in first + 1..result { not @begins_run(at) }

  for at in first + 1..@readings.size {
    if @begins_run(at) { return at }
  }

  @readings.size
}

// Gives the run that begins at `first` to a worker, unless it's still under way.
pub fn Tape.give_run(edit self, first: Size, worker: WorkerId) {
  require first < @readings.size and @begins_run(first)

  // No reading's time or marks change, and nor does the clock.
  claim @observed() == old @observed() and @last_key_at == old @last_key_at
  claim @readings.size == old @readings.size
    and every at, was in old @readings { Reading { ..@readings[at], worker: was.worker } == was }

  // The whole run is given, and nothing else.
  spec run_end = old @end_of_run(first)
  spec is_stopped = every at in first..run_end { not (old @readings)[at].is_open() }
  claim every at, was in old @readings {
    @readings[at].worker == if is_stopped and first <= at < run_end { worker } else { was.worker }
  }

  end = @end_of_run(first)
  if @readings[first..end].any(it => it.is_open()) { return }
  @readings = List.filled_by(@readings.size, at => {
    it = @readings[at]
    Reading { ..it, worker: if first <= at < end { worker } else { it.worker } }
  })
}

// Whether the clock, and every reading but one, are as they were.
spec fn changes_only(before: Tape, after: Tape, at: Size) -> Bool {
  keeps_clock_and_size(before, after)
    and every other, was in before.readings { other == at or after.readings[other] == was }
}

spec fn keeps_clock_and_size(before: Tape, after: Tape) -> Bool {
  after.started_at == before.started_at
    and after.last_key_at == before.last_key_at
    and after.last_key_was_missed_tap == before.last_key_was_missed_tap
    and after.readings.size == before.readings.size
}

// Gives the time since the last key to the reading in hand, and returns its position.
fn Tape.catch_up(edit self, now: Centis) -> Size? {
  at = try @in_hand()
  @last_key_was_missed_tap = false
  if now < @last_key_at {
    // The device's clock has been put back, so nobody knows how long this reading took.
    @readings[at].mark = :left_out
    @count_from(now)
  } else {
    @readings[at].time += now - @last_key_at
    @last_key_at = now
  }

  at
}

fn Tape.count_from(edit self, now: Centis) {
  @observed_before_start = @observed()
  @started_at = now
  @last_key_at = now
}
