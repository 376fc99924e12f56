// A slow model of taps and their marks, which knows only what the dial showed. It shares no
// constant with the code that it checks.
import ./reading { Activity, Centis, Mark }
import ./samples { changing_roll, fetching, packing, sweeping }
import ./study { Press, Study }
import ./verdicts { Judged, Verdict, judge }

// The waits are on both sides of three seconds, and two shorter ones can add up to more.
table Gap    | centis: Int {
  no_time    | 0
  short      | 200
  at_limit   | 300
  past_limit | 301
}

table Key      | press: Press {
  space        | :tap
  missed       | :missed_tap
  fumble       | :fumble
  interruption | :interruption
  first_chore  | :chore(fetching)
  second_chore | :chore(changing_roll)
  stop         | :stop
}

// What someone would note who only watched the dial go from one reading to another. Taps that go
// together are of one `event` in the work, so they're both on time or both missed.
data Tap { from: Size, to: Size, is_end: Bool, is_start: Bool, event: Int }

data Onlooker {
  study: Study,
  now: Centis = 0,
  taps: List<Tap> = [],
  was_missed: List<Bool> = [],  // For each event.
  missed_at: Centis? = none,
  step_ended_at: Centis? = none,
}

fn Onlooker.press(edit self, press: Press) {
  (before, size) = (@study.tape.in_hand(), @study.tape.readings.size)
  @study.press(press, @now)
  after = @study.tape.in_hand()
  if after == before { return }
  if before is some(from) and after is some(to) {
    readings = @study.tape.readings
    (is_end, is_start) = (not readings[from].is_open(), to == size and not readings[to].is_step())
    is_late = is_start and press is :chore(_) and @missed_at is some(at) and @now - at <= 300
    goes_with_last = is_start and @step_ended_at is some(at) and @now - at <= 300
    if not goes_with_last { @was_missed.push(is_late or press is :missed_tap) }
    @taps.push(Tap { from, to, is_end, is_start, event: @was_missed.size - 1 })
  }

  was_on_step = before is some(from) and @study.tape.readings[from].is_step()
  @step_ended_at = if press is :tap and was_on_step { @now } else { none }
  @missed_at = if press is :missed_tap { @now } else { none }
}

// Corrects one of the latest taps. If it's both an end and a start, `is_by_start` says which menu.
data Correction { taps_ago: Int, is_by_start: Bool, is_missed: Bool } where 0 <= taps_ago < 4

fn Onlooker.correct(edit self, correction: Correction) {
  if correction.taps_ago >= @taps.size { return }
  tap = @taps[@taps.size - 1 - correction.taps_ago]
  @was_missed[tap.event] = correction.is_missed
  if tap.is_start and (correction.is_by_start or not tap.is_end) {
    @study.tape.set_missed_start(tap.to, correction.is_missed)
  } else {
    @study.tape.set_missed_end(tap.from, correction.is_missed)
  }
}

// If the dial went straight from the interruption to that chore, the worker made one trip.
fn Onlooker.call_it_a_chore(edit self, at: Size, id: Int) {
  before = judge(@study)
  rest = @taps.first_where(
    it => it.from == at and it.is_start and before[it.to].reading.activity == :chore(id)
  )?.to
  @study.call_it_a_chore(at, id)

  after = judge(@study)
  parts = before.filter(it => it.position == at or it.position == rest).map(it => it.reading)
  trip = after[at].reading
  expect trip.activity == :chore(id) and trip.time == parts.sum(it => it.time)
  expect trip.is_open() == parts.any(it => it.is_open())
  expect trip.mark == parts[parts.size - 1].mark
  expect after.filter(it => it.position != at).map(line_of)
    == before.filter(it => it.position != at and it.position != rest).map(line_of)

  gone = rest else return
  @taps.retain(it => it.from != at)
  for edit tap in @taps {
    if tap.from >= gone { tap.from -= 1 }
    if tap.to >= gone { tap.to -= 1 }
  }
}

fn line_of(it: Judged) -> (Activity, Size, Centis, Mark, Verdict) {
  (it.reading.activity, it.reading.cycle, it.reading.time, it.reading.mark, it.verdict)
}

fn Onlooker.check_verdicts(self) {
  for tap in @taps {
    is_missed = @was_missed[tap.event]
    if tap.is_end {
      expect @study.tape.readings[tap.from].ending == :tap(tap.to, is_missed)
    }

    if tap.is_start {
      start = @study.tape.start_of(tap.to)
      expect start?.from == tap.from and start?.is_missed == is_missed
    }
  }

  missed = @taps.filter(it => @was_missed[it.event])
  for it in judge(@study) {
    if it.reading.is_interruption() {
      expect it.verdict == :interruption
    } else if it.reading.ending is :stopped {
      expect it.verdict == :unfinished
    } else {
      expect (it.verdict == :missed_tap)
        == missed.any(tap => tap.from == it.position or tap.to == it.position)
    }
  }
}

// Calls one of the latest interruptions one of the two chores, if its menu offers that.
data Call { interruptions_ago: Int, is_fetch: Bool } where 0 <= interruptions_ago < 3

fn Call.chore(self) -> Int {
  if @is_fetch { fetching } else { changing_roll }
}

test "whatever is pressed or corrected, just the sides of taps that were missed are out for it" (
  keys: List<(Gap, Key, Correction?)>,
) {
  var onlooker = Onlooker { study: packing() }
  for (gap, key, correction) in keys {
    if not onlooker.study.tape.is_running() { onlooker.press(:tap) }
    onlooker.now += gap.centis
    onlooker.press(key.press)
    if correction is some(it) { onlooker.correct(it) }
    onlooker.check_verdicts()
  }
}

test "whatever is pressed, an interruption can be just the chores that weren't under way" (
  script: List<(Bool, Key, Bool)>,
) {
  // Chores only wait on top of each other after interruptions, so there are many of those.
  var keys = List<(Key, Bool)>()
  for (is_interrupted, key, is_called_a_chore) in script {
    if is_interrupted { keys.push((:interruption, false)) }
    keys.push((key, is_called_a_chore))
  }

  var onlooker = Onlooker { study: packing() }, choices = Map<Size, List<Int>>()
  onlooker.study.job.add("Sweep", :chore(30))
  for (key, is_called_a_chore) in keys {
    if not onlooker.study.tape.is_running() { onlooker.press(:tap) }
    before = copy onlooker.study.tape
    held = before.in_hand() else panic("the watch was started")
    onlooker.now += 100
    onlooker.press(key.press)
    if before.readings[held].is_interruption() and key is not :fumble | :stop {
      choices[held] =
        [fetching, changing_roll, sweeping].filter(id => before.find_open(:chore(id)) is none)
    }

    if is_called_a_chore and choices.keys().last() is some(at) {
      chores = choices.swap_remove(at) else panic("it's one of the keys")
      onlooker.call_it_a_chore(at, chores[0])
    }

    for at in 0..onlooker.study.tape.readings.size {
      expect onlooker.study.chores_for(at).map(it => it.id) == (choices.get(at) else [])
    }

    onlooker.check_verdicts()
  }
}

test "whatever is pressed, corrected or called a chore, each trip is one reading" (
  script: List<(Bool, Gap, Key, Correction?, Call?)>,
) {
  var onlooker = Onlooker { study: packing() }
  for (is_interrupted, gap, key, correction, call) in script {
    if not onlooker.study.tape.is_running() { onlooker.press(:tap) }
    onlooker.now += gap.centis
    if is_interrupted { onlooker.press(:interruption) }
    onlooker.now += 100
    onlooker.press(key.press)
    if correction is some(it) { onlooker.correct(it) }

    interruptions = judge(onlooker.study).filter(it => it.reading.is_interruption()).reversed()
    if call is some(it)
        and interruptions.get(it.interruptions_ago) is some(called)
        and onlooker.study.chores_for(called.position).any(chore => chore.id == it.chore()) {
      onlooker.call_it_a_chore(called.position, it.chore())
    }

    onlooker.check_verdicts()
  }
}
