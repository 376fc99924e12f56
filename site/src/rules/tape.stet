// The tape is the record of all that the watch has timed, and the watch never rests between its
// readings. This file has the rules that every tape keeps, and its parts have what changes one.
import json { Json }
import ./proofs/key_spec { ended_by_recent_space }
import ./reading { Activity, Centis, Ending, Mark, Reading, StartTap, WorkerId, closed_up }

part tape/corrections, tape/joining, tape/moves, tape/older_starts, tape/runs

// The readings are in the order that they began. A step stays open while a chore or an interruption
// is timed, and the latest open reading is the one in hand.
pub type Tape {
  pub readonly readings: List<Reading> = [],
  pub readonly observed_before_start: Centis = 0,
  pub readonly started_at: Centis = 0,
  pub readonly last_key_at: Centis = 0,
  pub readonly last_key_was_missed_tap: Bool = false,
}
  claim @started_at <= @last_key_at
  // The readings add up exactly to the time observed, which comes from the clock alone.
  claim @readings.sum(it => it.time) == @observed_before_start + @last_key_at - @started_at
  // The tap that ends a step always leads to the very next step that was timed.
  claim every at in 0..@readings.size { leads_to_next_step(@readings, at) }
  // The tap that ends a chore or an interruption leads back to what it broke into, or else straight
  // on to a chore that began with that tap.
  claim every at in 0..@readings.size { leads_to_what_took_over(@readings, at) }
  // Whatever is open can still be gone back to.
  claim every at in 0..@readings.size { is_still_waiting(@readings, at) }
  // A chore or an interruption breaks into work of the same step that hadn't ended.
  claim every at in 0..@readings.size { breaks_into_work(@readings, at) }
  // Two taps that go together are both marked as missed, or neither is.
  claim every at in 0..@readings.size { shares_its_mark(@readings, at) }
  // All of the readings from a Start to its Stop are one worker's.
  // allow(slow-guard): only an open reading looks ahead, and no further than its own step's chores.
  claim every at in 0..@readings.size { keeps_its_worker(@readings, at) }

pub Tape is Json

fn leads_to_next_step(readings: [Reading], at: Size) -> Bool {
  if not readings[at].is_step() { return true }
  match readings[at].ending {
    :open => has_no_step(readings, at + 1, readings.size)
    :tap(next, _) =>
      at < next < readings.size and readings[next].is_step() and has_no_step(readings, at + 1, next)
    :stopped => true
  }
}

fn has_no_step(readings: [Reading], from: Int, to: Int) -> Bool {
  every at in from..to { not readings[at].is_step() }
}

fn leads_to_what_took_over(readings: [Reading], at: Size) -> Bool {
  if readings[at].is_step() { return true }
  :tap(next, _) = readings[at].ending else return true
  if next < at { broke_into(readings, at, next) } else { gave_way_to(readings, at, next) }
}

// The earlier reading was work that hadn't ended, and all that had broken into it before was over.
fn broke_into(readings: [Reading], at: Size, earlier: Size) -> Bool {
  not readings[earlier].is_interruption()
    and not readings[earlier].leads_into(earlier, at + 1)
    and every between in earlier + 1..at {
      not readings[between].is_step() and readings[between].leads_into(earlier, at + 1)
    }
}

// All that had broken into this reading was over, and no later tap comes back to it or to those.
fn gave_way_to(readings: [Reading], at: Size, chore: Size) -> Bool {
  at < chore < readings.size
    and readings[chore].is_chore()
    and every between in at + 1..chore {
      not readings[between].is_step() and readings[between].leads_into(at, chore)
    }
    and every later in chore..readings.size { not readings[later].leads_into(at, chore) }
}

// No later reading has been stopped or has gone back past an open one, and a step is beneath them.
fn is_still_waiting(readings: [Reading], at: Size) -> Bool {
  if not readings[at].is_open() { return true }
  if readings[at].is_interruption() and at != readings.size - 1 { return false }
  (any step in 0..=at { readings[step].is_step() and readings[step].is_open() })
    and every later in at + 1..readings.size {
      readings[later].ending is not :stopped and not readings[later].leads_into(0, at)
    }
}

fn breaks_into_work(readings: [Reading], at: Size) -> Bool {
  tap = readings[at].break_in else return true
  tap.from < at
    and not readings[tap.from].is_interruption()
    and not readings[tap.from].leads_into(tap.from, at + 1)
    and has_no_step(readings, tap.from + 1, at + 1)
}

fn shares_its_mark(readings: [Reading], at: Size) -> Bool {
  tap = readings[at].break_in else return true
  step = tap.goes_with else return true
  step < tap.from
    and tap.from == at - 1
    and readings[step].is_step()
    and readings[step].ending == :tap(tap.from, tap.is_missed)
}

fn keeps_its_worker(readings: [Reading], at: Size) -> Bool {
  it = readings[at]
  if it.is_open() and not readings[at..].all(later => later.worker == it.worker) { return false }
  if not it.is_step() { return at == 0 or readings[at - 1].worker == it.worker }
  :tap(next, _) = it.ending else return true
  next < readings.size and readings[next].worker == it.worker
}

pub proof fn no_step_follows_open_work(tape: Tape, at: Size, later: Size) {
  require at <= later < tape.readings.size
  require tape.readings[at].is_open() and not tape.readings[at].is_step()

  claim not tape.readings[later].is_step()

  prove is_still_waiting(tape.readings, at)
}

pub fn Tape.new() -> Tape { Tape {} }

// The time for which the watch has run, up to the last key.
pub fn Tape.observed(self) -> Int { @observed_before_start + @last_key_at - @started_at }

// The position of the reading that's being timed.
pub fn Tape.in_hand(self) -> Size? {
  claim if result is some(held) { @readings[held].ending is :open }
  claim every at, it in @readings {
    it.ending is not :open or (result is some(held) and at <= held)
  }

  @readings.find_last_where(it => it.is_open())
}

// The position of the reading that will go on when a chore or an interruption is over.
pub fn Tape.waiting(self) -> Size? {
  claim if @in_hand() is some(held) and not @readings[held].is_step() {
    result is some(earlier)
      and earlier < held
      and @readings[earlier].is_open()
      and broke_into(@readings, held, earlier)
  }

  held = try @in_hand()
  found = @readings[..held].find_last_where(it => it.is_open())
  prove if found is some(earlier) { is_still_waiting(@readings, earlier) }

  found
}

// The position of an activity's reading, if it's in hand or waiting.
pub fn Tape.find_open(self, activity: Activity) -> Size? {
  @readings.find_last_where(it => it.is_open() and it.activity == activity)
}

// The tap that began a chore or an interruption, wherever its mark is kept.
pub fn Tape.start_of(self, at: Size) -> StartTap? {
  if @readings[at].is_step() { return none }

  // Either it left other work waiting, and keeps the tap itself,
  if @readings[at].break_in is some(tap) { return tap }

  // or its key also ended a chore or an interruption, which keeps the tap as its ending.
  if @readings[..at].find_last_where(it => it.leads_into(at, at + 1)) is some(from) {
    return StartTap { from, is_missed: @readings[from].has_missed_end() }
  }

  // Only an older study can have neither.
  @guess_older_start(at)
}

// Whether a reading of `activity` was waiting while the one at `at` was timed, however deep down.
pub fn Tape.was_waiting(self, activity: Activity, at: Size) -> Bool {
  require at < @readings.size

  spec is_from_step = @start_of(at) is some(first) and @readings[first.from].is_step()
  spec is_from_it = @readings[at].is_interruption()
    and @start_of(at) is some(first)
    and @readings[first.from].activity == activity
  claim if is_from_step and activity is :chore(_) { not result }
  claim if is_from_it { result }

  var begun = at
  while @start_of(begun) is some(tap) {
    invariant not is_from_step or begun == at or @readings[begun].is_step()
    invariant not is_from_it or begun == at

    work = @readings[tap.from]
    if work.activity == activity and not work.leads_into(begun, begun + 1) { return true }
    begun = tap.from
  }

  false
}

pub fn Tape.is_running(self) -> Bool { @in_hand() is not none }

// The time that has run on the watch, and that no reading has been given yet.
pub fn Tape.since_last_key(self, now: Centis) -> Int {
  if @is_running() { max(0, now - @last_key_at) } else { 0 }
}
