import ./reading { Mark }
import ./samples { packing, timed }
import ./study { Press }

fn verdicts(study: Study) -> List<Verdict> { judge(study).map(it => it.verdict) }

test "a missed tap excludes the steps on both sides of it, and no others" {
  study = timed([(4, :tap), (11, :missed_tap), (1, :tap), (5, :tap)])
  expect verdicts(study) == [:counted, :missed_tap, :missed_tap, :counted, :under_way]
  expect counted_times(judge(study), :step(1)) == [400, 500]
  expect counted_times(judge(study), :step(each(2, 3))).is_empty()
}

test "a missed tap reaches over a chore, and into the next cycle" {
  study = timed([(4, :tap), (9, :tap), (1, :chore(4)), (30, :tap), (5, :missed_tap), (1, :tap)])
  expect verdicts(study) == [:counted, :counted, :missed_tap, :counted, :missed_tap, :under_way]
}

test "missing the end of an interruption spoils the step that it broke into" {
  study = timed([(1, :interruption), (60, :missed_tap), (1, :tap), (9, :tap)])
  expect verdicts(study) == [:missed_tap, :interruption, :counted, :under_way]
}

test "missing the end of a chore spoils the chore and its step" {
  study = timed([(1, :chore(4)), (60, :missed_tap), (1, :tap), (9, :tap)])
  expect verdicts(study) == [:missed_tap, :missed_tap, :counted, :under_way]
}

test "missing the end of an interruption of a chore spoils the chore, and not the step" {
  study = timed([(1, :chore(4)), (5, :interruption), (60, :missed_tap), (5, :tap), (3, :tap)])
  expect verdicts(study) == [:counted, :missed_tap, :interruption, :under_way]
}

test "a tap that's missed between two chores spoils both, and not the step that waited" {
  var study = timed([(1, :chore(4)), (30, :chore(5)), (50, :tap), (3, :tap)])
  study.tape.set_missed_end(1, true)
  expect verdicts(study) == [:counted, :missed_tap, :missed_tap, :under_way]
}

test "a chore that's passed over is left out, and the tap leads to the chore that took over" {
  var study = timed([
    (1, :chore(4)), (10, :interruption), (5, :chore(5)), (7, :interruption), (5, :chore(4)),
    (20, :tap),
  ])
  expect verdicts(study) == [:under_way, :counted, :interruption, :left_out, :interruption]
  study.tape.set_missed_end(4, true)
  expect verdicts(study)[1] == :missed_tap
}

test "a step between two missed taps stays out until both are taken back" {
  var study = timed([(15, :missed_tap), (0, :missed_tap), (1, :tap), (1, :stop)])
  study.tape.set_missed_end(0, false)
  expect verdicts(study) == [:counted, :missed_tap, :missed_tap, :unfinished]
  study.tape.set_missed_end(1, false)
  expect verdicts(study) == [:counted, :counted, :counted, :unfinished]
}

test "a chore isn't taken to be late after a correction, but only after the Missed tap key" {
  var study = timed([(4, :interruption), (9, :tap)])
  study.tape.set_missed_end(1, true)
  study.press(:chore(4), study.tape.last_key_at + 100)
  expect verdicts(study) == [:missed_tap, :interruption, :under_way]
}

test "a chore's start shares the mark of a step's end that was corrected just before it" {
  var study = timed([(4, :tap)])
  study.tape.set_missed_end(0, true)
  study.press(:chore(4), study.tape.last_key_at + 100)
  expect verdicts(study) == [:missed_tap, :missed_tap, :missed_tap]
  study.tape.set_missed_end(0, false)
  expect verdicts(study) == [:counted, :under_way, :under_way]
}

test "a start doesn't go with a step's end if the clock was put back between them" {
  var study = timed([(4, :tap), (-1, :chore(4)), (10, :tap)])
  study.tape.set_missed_start(2, true)
  expect verdicts(study) == [:counted, :missed_tap, :missed_tap]
}

test "a joined trip's start still goes with the step's end, and so do later ones" {
  var study = timed([
    (4, :tap), (0, :interruption), (10, :chore(4)), (30, :tap), (8, :tap),
    (1, :chore(5)), (20, :tap), (2, :tap),
  ])
  study.call_it_a_chore(2, 4)
  study.tape.set_missed_start(4, true)
  expect verdicts(study) == [:counted, :missed_tap, :counted, :missed_tap, :missed_tap, :under_way]
  study.tape.set_missed_end(1, false)
  study.tape.set_missed_end(0, true)
  expect verdicts(study) == [:missed_tap, :missed_tap, :missed_tap, :counted, :counted, :under_way]
}

test "a late chore stays out when the Missed tap key's own mark is taken back" {
  var study = timed([(4, :missed_tap), (1, :chore(4)), (10, :tap), (3, :tap)])
  study.tape.set_missed_end(0, false)
  expect verdicts(study) == [:counted, :missed_tap, :missed_tap, :under_way]
}

test "an interruption's start is from the chore in hand, even one that's passed over and let in" {
  var study = timed([
    (1, :chore(4)), (10, :interruption), (5, :chore(5)), (7, :interruption), (5, :chore(4)),
    (20, :tap),
  ])
  study.tape.mark_reading(3, :clean)
  study.tape.set_missed_start(4, true)
  expect verdicts(study) == [:under_way, :counted, :interruption, :missed_tap, :interruption]
}

test "a fumble counts only if the job says so" {
  var study = timed([(2, :fumble), (6, :tap)])
  expect verdicts(study)[0] == :fumble
  study.job.counts_fumbles = true
  expect counted_times(judge(study), :step(1)) == [800]
}

test "the ledger has a place for every second" {
  study = timed([(1, :chore(4)), (30, :tap), (3, :tap), (2, :interruption), (60, :tap), (5, :stop)])
  expect ledger_of(study)
    == Ledger { steps: 400, chores: 3000, not_counted: 700, interruptions: 6000 }
}

test "an interruption that's called a chore counts with its whole time" {
  var study = timed([(3, :interruption), (40, :tap), (5, :tap)])
  study.call_it_a_chore(1, 4)
  expect verdicts(study) == [:counted, :counted, :under_way]
  expect ledger_of(study) == Ledger { steps: 800, chores: 4000 }
}

test "calling an interruption a chore doesn't get it, or its step, past a missed tap" {
  var study = timed([(3, :interruption), (40, :tap), (5, :tap)])
  if each(false, true) {
    study.tape.set_missed_end(1, true)
  } else {
    study.tape.set_missed_start(1, true)
  }

  study.call_it_a_chore(1, 4)
  expect verdicts(study) == [:missed_tap, :missed_tap, :under_way]
}

test "an interruption during which the clock was put back is left out as a chore" {
  var study = timed([(3, :interruption), (-10, :tap), (5, :tap)])
  study.call_it_a_chore(1, 4)
  expect verdicts(study) == [:counted, :left_out, :under_way]
}

test "a joined trip is a fumble if the chore was, and left out if either part was" {
  (is_clock_put_back, chore_mark, verdict) = each<(Bool, Mark, Verdict)>(
    (false, :clean, :counted),
    (false, :fumble, :fumble),
    (false, :left_out, :left_out),
    (true, :clean, :left_out),
    (true, :fumble, :left_out),
  )
  wait = if is_clock_put_back { -10 } else { 10 }
  var study = timed([(3, :interruption), (wait, :chore(4)), (30, :tap), (5, :tap)])
  study.tape.mark_reading(2, chore_mark)
  study.call_it_a_chore(1, 4)
  expect verdicts(study) == [:counted, verdict, :under_way]
}

test "the tap inside a joined trip goes with its mark, and the taps at its ends keep theirs" {
  var study = timed([(3, :interruption), (10, :chore(4)), (30, :tap), (5, :tap)])
  study.tape.set_missed_end(1, true)
  (is_start_missed, is_end_missed) = (each(false, true), each(false, true))
  study.tape.set_missed_start(1, is_start_missed)
  study.tape.set_missed_end(2, is_end_missed)
  study.call_it_a_chore(1, 4)
  verdict: Verdict = if is_start_missed or is_end_missed { :missed_tap } else { :counted }
  expect verdicts(study) == [verdict, verdict, :under_way]
}

test "a chore isn't joined if the interruption had ended before its key" {
  var study = timed([(3, :interruption), (10, :interruption), (0, :chore(4)), (30, :tap)])
  study.call_it_a_chore(1, 4)
  expect counted_times(judge(study), :chore(4)) == [1000, 3000]
}

// Only a file that was edited can do this.
test "a chore's reading doesn't count once its task has become a step" {
  var study = timed([(1, :chore(4)), (30, :tap)])
  study.job.change_task(4, it => it.kind = :step)
  expect verdicts(study) == [:under_way, :removed]
  expect ledger_of(study) == Ledger { not_counted: 3100 }
}

// The waits are on both sides of three seconds, and two shorter ones can add up to more.
table Gap    | centis: Int {
  no_time    | 0
  short      | 200
  at_limit   | 300
  past_limit | 301
}

table Key      | press: Press {
  space        | :tap
  missed       | :missed_tap
  fumble       | :fumble
  interruption | :interruption
  first_chore  | :chore(4)
  second_chore | :chore(5)
  stop         | :stop
}

// What someone would note who only watched the dial go from one reading to another. Taps that go
// together are of one `event` in the work, so they're both on time or both missed.
data Tap { from: Size, to: Size, is_end: Bool, is_start: Bool, event: Int }

data Onlooker {
  study: Study,
  now: Centis = 0,
  taps: List<Tap> = [],
  was_missed: List<Bool> = [],  // For each event.
  missed_at: Centis? = none,
  step_ended_at: Centis? = none,
}

fn Onlooker.press(edit self, press: Press) {
  (before, size) = (@study.tape.in_hand(), @study.tape.readings.size)
  @study.press(press, @now)
  after = @study.tape.in_hand()
  if after == before { return }
  if before is some(from) and after is some(to) {
    readings = @study.tape.readings
    (is_end, is_start) = (not readings[from].is_open(), to == size and not readings[to].is_step())
    is_late = is_start and press is :chore(_) and @missed_at is some(at) and @now - at <= 300
    goes_with_last = is_start and @step_ended_at is some(at) and @now - at <= 300
    if not goes_with_last { @was_missed.push(is_late or press is :missed_tap) }
    @taps.push(Tap { from, to, is_end, is_start, event: @was_missed.size - 1 })
  }

  was_on_step = before is some(from) and @study.tape.readings[from].is_step()
  @step_ended_at = if press is :tap and was_on_step { @now } else { none }
  @missed_at = if press is :missed_tap { @now } else { none }
}

// Corrects one of the latest taps. If it's both an end and a start, `is_by_start` says which menu.
data Correction { taps_ago: Int, is_by_start: Bool, is_missed: Bool } where 0 <= taps_ago < 4

fn Onlooker.correct(edit self, correction: Correction) {
  if correction.taps_ago >= @taps.size { return }
  tap = @taps[@taps.size - 1 - correction.taps_ago]
  @was_missed[tap.event] = correction.is_missed
  if tap.is_start and (correction.is_by_start or not tap.is_end) {
    @study.tape.set_missed_start(tap.to, correction.is_missed)
  } else {
    @study.tape.set_missed_end(tap.from, correction.is_missed)
  }
}

// If the dial went straight from the interruption to that chore, the worker made one trip.
fn Onlooker.call_it_a_chore(edit self, at: Size, id: Int) {
  before = judge(@study)
  rest = @taps.first_where(
    it => it.from == at and it.is_start and before[it.to].reading.activity == :chore(id)
  )?.to
  @study.call_it_a_chore(at, id)

  after = judge(@study)
  parts = before.filter(it => it.position == at or it.position == rest).map(it => it.reading)
  trip = after[at].reading
  expect trip.activity == :chore(id) and trip.time == parts.sum(it => it.time)
  expect trip.is_open() == parts.any(it => it.is_open())
  expect trip.mark == parts[parts.size - 1].mark
  expect after.filter(it => it.position != at).map(line_of)
    == before.filter(it => it.position != at and it.position != rest).map(line_of)

  gone = rest else return
  @taps.retain(it => it.from != at)
  for edit tap in @taps {
    if tap.from >= gone { tap.from -= 1 }
    if tap.to >= gone { tap.to -= 1 }
  }
}

fn line_of(it: Judged) -> (Activity, Size, Centis, Mark, Verdict) {
  (it.reading.activity, it.reading.cycle, it.reading.time, it.reading.mark, it.verdict)
}

fn Onlooker.check_verdicts(self) {
  for tap in @taps {
    is_missed = @was_missed[tap.event]
    if tap.is_end {
      expect @study.tape.readings[tap.from].ending == :tap(tap.to, is_missed)
    }

    if tap.is_start {
      start = @study.tape.start_of(tap.to)
      expect start?.from == tap.from and start?.is_missed == is_missed
    }
  }

  missed = @taps.filter(it => @was_missed[it.event])
  for it in judge(@study) {
    if it.reading.is_interruption() {
      expect it.verdict == :interruption
    } else if it.reading.ending is :stopped {
      expect it.verdict == :unfinished
    } else {
      expect (it.verdict == :missed_tap)
        == missed.any(tap => tap.from == it.position or tap.to == it.position)
    }
  }
}

test "whatever is pressed or corrected, just the sides of taps that were missed are out for it" (
  keys: List<(Gap, Key, Correction?)>,
) {
  var onlooker = Onlooker { study: packing() }
  for (gap, key, correction) in keys {
    if not onlooker.study.tape.is_running() { onlooker.press(:tap) }
    onlooker.now += gap.centis
    onlooker.press(key.press)
    if correction is some(it) { onlooker.correct(it) }
    onlooker.check_verdicts()
  }
}

test "whatever is pressed, an interruption can be just the chores that weren't under way" (
  script: List<(Bool, Key, Bool)>,
) {
  // Chores only wait on top of each other after interruptions, so there are many of those.
  var keys = List<(Key, Bool)>()
  for (is_interrupted, key, is_called_a_chore) in script {
    if is_interrupted { keys.push((:interruption, false)) }
    keys.push((key, is_called_a_chore))
  }

  var onlooker = Onlooker { study: packing() }, choices = Map<Size, List<Int>>()
  onlooker.study.job.add("Sweep", :chore(30))
  for (key, is_called_a_chore) in keys {
    if not onlooker.study.tape.is_running() { onlooker.press(:tap) }
    before = copy onlooker.study.tape
    held = before.in_hand() else panic("the watch was started")
    onlooker.now += 100
    onlooker.press(key.press)
    if before.readings[held].is_interruption() and key is not :fumble | :stop {
      choices[held] = [4, 5, 6].filter(id => before.find_open(:chore(id)) is none)
    }

    if is_called_a_chore and choices.keys().last() is some(at) {
      chores = choices.swap_remove(at) else panic("it's one of the keys")
      onlooker.call_it_a_chore(at, chores[0])
    }

    for at in 0..onlooker.study.tape.readings.size {
      expect onlooker.study.chores_for(at).map(it => it.id) == (choices.get(at) else [])
    }

    onlooker.check_verdicts()
  }
}

// Calls one of the latest interruptions one of the two chores, if its menu offers that.
data Call { interruptions_ago: Int, chore: Int }
  where 0 <= interruptions_ago < 3 and 4 <= chore <= 5

test "whatever is pressed, corrected or called a chore, each trip is one reading" (
  script: List<(Bool, Gap, Key, Correction?, Call?)>,
) {
  var onlooker = Onlooker { study: packing() }
  for (is_interrupted, gap, key, correction, call) in script {
    if not onlooker.study.tape.is_running() { onlooker.press(:tap) }
    onlooker.now += gap.centis
    if is_interrupted { onlooker.press(:interruption) }
    onlooker.now += 100
    onlooker.press(key.press)
    if correction is some(it) { onlooker.correct(it) }

    interruptions = judge(onlooker.study).filter(it => it.reading.is_interruption()).reversed()
    if call is some(it)
        and interruptions.get(it.interruptions_ago) is some(called)
        and onlooker.study.chores_for(called.position).any(chore => chore.id == it.chore) {
      onlooker.call_it_a_chore(called.position, it.chore)
    }

    onlooker.check_verdicts()
  }
}
