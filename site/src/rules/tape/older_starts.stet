// Guesswork for a study that was saved before readings had a `break_in`, and so doesn't say what
// its chores and interruptions broke into. A study that's timed today needs none of this.
part of tape

fn Tape.guess_older_start(self, at: Size) -> StartTap? {
  StartTap { from: try find_broken_into(@readings, at), is_missed: false }
}

// A reading broke into the latest work that hadn't ended.
fn find_broken_into(readings: [Reading], at: Size) -> Size? {
  for earlier in reverse 0..at {
    if readings[earlier].is_step() or was_chore_under_way(readings, earlier, at) { return earlier }
  }

  none
}

fn was_chore_under_way(readings: [Reading], earlier: Size, at: Size) -> Bool {
  work = readings[earlier]
  if not work.is_chore() { return false }
  :tap(next, _) = work.ending else return true
  if next >= earlier { return next > at }
  if readings[at..].any(it => it.leads_into(earlier, earlier + 1)) { return true }

  // Nothing comes back to a chore that's passed over. It's left out by the tap that goes past it,
  // and only that mark tells it from one that was finished in time. A tap led to it, as none does
  // to an interruption that has been called a chore.
  work.mark is :left_out
    and readings[next].is_chore()
    and readings[next..earlier].any(it => it.leads_into(earlier, earlier + 1))
    and not readings[earlier + 1..at].any(it => it.leads_into(next, next + 1))
    and readings[at..].any(it => it.leads_into(next, next + 1))
}

// The guesses go by the tap that led to a chore, which joining a trip takes away. So before that
// tap goes, this writes down which readings broke into the chore.
fn Tape.record_older_starts(edit self, chore: Size) {
  proved require chore < @readings.size
  claim identical(self, Tape { ..old self, readings: @readings })
  claim @readings.size == old @readings.size and every at, was in old @readings {
    tap = StartTap { from: chore, is_missed: false }
    @readings[at] == was
      or (was.break_in is none and @readings[at] == Reading { ..was, break_in: tap })
  }

  cycle = @readings[chore].cycle
  @readings = List.filled_by(@readings.size, at => {
    it = @readings[at]
    if it.cycle != cycle or @readings[chore].leads_into(at, at + 1) { return it }
    tap = @start_of(at) else return it
    if tap.from == chore { Reading { ..it, break_in: tap } } else { it }
  })
}
