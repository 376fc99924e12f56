// A reading is one timing of a step, a chore or an interruption.
import json { Json }

// A length of time, or a time on the clock since 1970, in hundredths of a second. The page shows
// hundredths too, so the times that a person reads add up with nothing lost to rounding.
pub type Centis = Int where 0 <= it <= 1_000_000_000_000

// A time in hundredths multiplied by a pace, which makes it ten-thousandths of a second at a normal
// pace, with nothing lost to rounding.
pub type NormalTime = Int where it >= 0

pub const most_workers = 9
pub type WorkerId = Int where 1 <= it <= most_workers

// A study begins with this worker, who also did all that was timed before studies had workers.
pub const first_worker: WorkerId = 1

// A step or a chore is known by the id of its task.
pub type Activity = step(Int) | chore(Int) | interruption

pub fn Activity.task_id(self) -> Int? {
  match self {
    :step(id) | :chore(id) => id
    :interruption => none
  }
}

// A tap is the border between two readings, and `next` is the position of the one that took over.
// A reading is `stopped` if the watch was stopped in the middle of it.
pub type Ending = open | tap(next: Size, is_missed: Bool) | stopped

// The tap that began a chore or an interruption. `from` is the position of the reading that was
// being timed until then, and `goes_with` that of a step whose end it came just after.
pub data StartTap { from: Size, is_missed: Bool, goes_with: Size? = none }

// What the observer has said about a reading.
pub type Mark = clean | fumble | left_out

// `break_in` is the tap at its start, if that left other work waiting. Any other tap is kept as the
// ending of the reading before it, so each has one mark. An older study may lack a `break_in`.
pub data Reading {
  activity: Activity,
  cycle: Size,
  time: Centis = 0,
  ending: Ending = :open,
  mark: Mark = :clean,
  break_in: StartTap? = none,
  worker: WorkerId = first_worker,
}

pub Reading is Json

pub fn Reading.is_step(self) -> Bool { @activity is :step(_) }
pub fn Reading.is_chore(self) -> Bool { @activity is :chore(_) }
pub fn Reading.is_interruption(self) -> Bool { @activity is :interruption }
pub fn Reading.is_open(self) -> Bool { @ending is :open }
pub fn Reading.has_missed_end(self) -> Bool { @ending is :tap(_, true) }

pub fn Reading.is_finished_interruption(self) -> Bool {
  @is_interruption() and @ending is :tap(_, _)
}

// Whether it ended with a tap that leads to one of the positions `from..to`.
pub fn Reading.leads_into(self, from: Int, to: Int) -> Bool {
  @ending is :tap(next, _) and from <= next < to
}

pub fn Reading.cut_short(self) -> Reading {
  if @is_open() { Reading { ..self, ending: :stopped } } else { self }
}

// An interruption and the chore that it ran into, as one reading of that chore.
pub fn Reading.joined_to(self, chore: Reading) -> Reading {
  Reading {
    ..self,
    activity: chore.activity,
    time: @time + chore.time,
    ending: chore.ending,
    mark: if @mark is :left_out { :left_out } else { chore.mark },
  }
}

// Where a reading is once the ones at `trip` and `trip + 1` have become one.
pub fn closed_up(position: Size, trip: Size) -> Size {
  if position > trip { position - 1 } else { position }
}

// Its taps lead to the same readings once the ones at `trip` and `trip + 1` have become one.
pub fn Reading.renumbered(self, trip: Size) -> Reading {
  Reading {
    ..self,
    ending: match @ending {
      :tap(next, is_missed) => :tap(closed_up(next, trip), is_missed)
      :open | :stopped => @ending
    },
    break_in: @break_in.map(tap => StartTap {
      ..tap,
      from: closed_up(tap.from, trip),
      goes_with: tap.goes_with.map(step => closed_up(step, trip)),
    }),
  }
}

// The key takes a fumble back as well as marking one, but never lets in a reading that's left out.
pub fn Mark.after_fumble_key(self) -> Mark {
  match self {
    :clean => :fumble
    :fumble => :clean
    :left_out => :left_out
  }
}
