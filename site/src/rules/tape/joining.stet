// An interruption and the chore whose key ended it can turn out to be one trip. This makes them one
// reading, and proves that the tape still keeps its rules.
part of tape

// Whether it's an interruption that ended with the very tap that began this chore.
pub fn Tape.runs_into(self, at: Size, chore: Int) -> Bool {
  @readings[at].is_interruption()
    and @readings[at].leads_into(at + 1, at + 2)
    and @readings[at + 1].activity == :chore(chore)
    and @readings[at + 1].break_in is none
}

// Says, after the event, that an interruption was the first part of the chore that it ran into.
pub fn Tape.join(edit self, trip: Size, chore: Int) {
  proved require trip < @readings.size and @runs_into(trip, chore)
  claim @observed() == old @observed() and @last_key_at == old @last_key_at
  claim is_joined(old @readings, @readings, trip)

  @record_older_starts(trip + 1)
  spec before = @readings
  rest = @readings.remove(trip + 1)
  @readings[trip] = @readings[trip].joined_to(rest)
  @readings = @readings.map(it => it.renumbered(trip))
  prove every at in 0..@readings.size { keeps_the_rules(@readings, at) } by {
    joining_keeps_the_rules(before, @readings, trip, at)
  }
}

// The readings at `trip` and `trip + 1` are now one, and the rest have only closed up. An older
// study's start may have been written down, as on time.
pub spec fn is_joined(before: [Reading], after: [Reading], trip: Size) -> Bool {
  after.size == before.size - 1 and every at, it in after {
    (first, last) = parts_of(before, trip, at)
    it.activity == last.activity
      and it.cycle == first.cycle
      and it.worker == first.worker
      and it.time == first.time + (if at == trip { last.time } else { 0 })
      and it.mark == (if first.mark is :left_out { first.mark } else { last.mark })
      and it.ending == last.renumbered(trip).ending
      and (it.break_in == first.renumbered(trip).break_in
        or (first.break_in is none and it.break_in == StartTap { from: trip, is_missed: false }))
  }
}

// The readings that the one at `at` began and ended as. They differ only for the joined trip.
spec fn parts_of(before: [Reading], trip: Size, at: Size) -> (Reading, Reading) {
  (before[if at > trip { at + 1 } else { at }], before[if at >= trip { at + 1 } else { at }])
}

proof fn joining_keeps_the_rules(before: [Reading], after: [Reading], trip: Size, at: Size) {
  require trip + 1 < before.size and at < after.size and closes_up(before, after, trip)
  require before[trip].is_interruption() and before[trip].leads_into(trip + 1, trip + 2)
  require before[trip + 1].is_chore()
  require every other in 0..before.size { leaves_the_join_alone(before, trip, other) }
  require every other in 0..before.size { keeps_the_rules(before, other) }

  claim leads_to_next_step(after, at)
  claim leads_to_what_took_over(after, at)
  claim is_still_waiting(after, at)
  claim breaks_into_work(after, at)
  claim shares_its_mark(after, at)
  claim keeps_its_worker(after, at)

  spec last = if at >= trip { at + 1 } else { at }
  prove keeps_the_rules(before, if at > trip { at + 1 } else { at })
  prove keeps_the_rules(before, last)
  if after[at].is_open() {
    spec open_step = before[..=last].find_where(it => it.is_step() and it.is_open())
    prove open_step is some(step)
      and after[closed_up(step, trip)].is_step()
      and after[closed_up(step, trip)].is_open()
    prove every later in at + 1..after.size {
      after[later].ending is not :stopped and not after[later].leads_into(0, at)
    }
  }
}

// What `Tape.join` does to all that the tape's claims look at, apart from the times.
spec fn closes_up(before: [Reading], after: [Reading], trip: Size) -> Bool {
  after.size == before.size - 1 and every at, it in after {
    (first, last) = parts_of(before, trip, at)
    it.activity == last.activity
      and it.worker == first.worker
      and it.ending == last.renumbered(trip).ending
      and it.break_in == first.renumbered(trip).break_in
  }
}

// No other tap leads to the interruption or comes from it, and none leads on to its chore.
spec fn leaves_the_join_alone(readings: [Reading], trip: Size, at: Size) -> Bool {
  not readings[at].leads_into(trip, trip + 1)
    and readings[at].break_in?.from != trip
    and (at >= trip or not readings[at].leads_into(trip + 1, trip + 2))
}

spec fn keeps_the_rules(readings: [Reading], at: Size) -> Bool {
  leads_to_next_step(readings, at)
    and leads_to_what_took_over(readings, at)
    and is_still_waiting(readings, at)
    and breaks_into_work(readings, at)
    and shares_its_mark(readings, at)
    and keeps_its_worker(readings, at)
}
