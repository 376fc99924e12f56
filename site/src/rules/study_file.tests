import ./example { example_study }
import ./findings { findings_of }
import ./order { Order }
import ./samples { timed }
import ./study { Press }

test "a study is read back as it was written" {
  study = example_study(Moment.epoch())
  expect read_study(write_study(study)) == study
}

test "whatever keys were pressed, a study is read back, with its watch running or not" (
  presses: List<(u8, Press)>,
) {
  var study = timed(presses.map(((gap, press)) => (Int(gap), press)))
  expect read_study(json.encode(study)) == study
  text = write_study(study)
  study.press(:stop, study.tape.last_key_at)
  expect read_study(text) == study
}

test "a file whose times, taps, counts or ids have been broken is refused" {
  text = write_study(timed([(4, :tap), (9, :tap)]))
  (good, bad) = each(
    (`"time":900`, `"time":700`),
    ("[1,false]", "[2,true]"),
    (`"chore":20`, `"chore":0`),
    (`"id":2`, `"id":1`),
  )
  expect text.contains(good) and read_study(text.replace(good, bad)) is none
}

test "a file is refused if it names a worker that it lacks, or two can't be told apart" {
  var study = timed([(4, :tap), (9, :stop)])
  study.crew.add("Night")
  text = write_study(study)
  (good, bad) = each(
    (`"worker":1`, `"worker":3`),
    (`"watched":1`, `"watched":3`),
    (`"id":2,"name":"Night"`, `"id":1,"name":"Night"`),
    (`"id":2,"name":"Night"`, `"id":10,"name":"Night"`),
    (`"Night"`, `" WORKER 1"`),
    (`"Night"`, `" "`),
  )
  expect read_study(text) == study
  expect text.contains(good) and read_study(text.replace(good, bad)) is none
}

test "a file is refused if any one reading of a run is another worker's" {
  var study =
    timed([(4, :tap), (1, :chore(4)), (5, :tap), (1, :tap), (1, :interruption), (1, :stop)])
  study.crew.add("Night")
  text = write_study(study)
  good = `"worker":1`
  expect read_study(text.replace(good, `"worker":2`))?.tape.readings.first()?.worker == 2
  for at in 0..text.size {
    if text[at..].strip_prefix(good) is some(rest) {
      expect read_study("{text[..at]}\"worker\":2{rest}") is none
    }
  }
}

// The readings are Fold, Fill, a chore, an interruption of it, the chore that it gave way to, an
// interruption of Fill, Tape and an unfinished chore. Number 1 is Fill, which the missed tap led
// to.
test "a file is refused if a missed end of a chore leads anywhere but back to its step" {
  text = write_study(timed([
    (4, :tap), (1, :chore(4)), (5, :interruption), (5, :tap), (5, :chore(5)), (30, :missed_tap),
    (1, :interruption), (5, :tap), (1, :tap), (1, :chore(4)),
  ]))
  next = each(0..10)
  expect text.contains("[1,true]")
  expect (read_study(text.replace("[1,true]", "[{next},true]")) is none) == (next != 1)
}

// The readings are Fold, Fill, an interruption and a chore.
test "a file is refused if its chore breaks into anything but its own step" {
  text = write_study(timed([(4, :tap), (1, :interruption), (5, :missed_tap), (1, :chore(4))]))
  from = each(0..6)
  good = `"from":1,"is_missed":true`
  expect text.contains(good)
  expect (read_study(text.replace(good, good.replace("1", "{from}"))) is none) == (from != 1)
}

test "a file is refused if its chore has no step to go back to" {
  text = json.encode(timed([(1, :chore(4))]))
  (before, some(after)) = text.cut_text(`"open"`) else panic("the step is open")
  expect read_study(text) is not none
  expect read_study("{before}\"stopped\"{after}") is none
}

test "a file is refused if any of its fields' names is damaged" {
  var study = timed([(4, :fumble), (1, :tap)])
  study.crew.set_task_pace(1, 1, 120)
  study.order = Order { pieces: 5000, hourly_rate: 18.50 }
  text = write_study(study)
  expect read_study(text) is not none
  for at in 0..text.size {
    if text[at..].starts_with(`":`) { expect read_study("{text[..at]}x{text[at..]}") is none }
  }
}

test "a file is refused if its last id leaves no room for another task" {
  text = write_study(timed([(4, :stop)]))
  expect read_study(text.replace(`"id":5`, "\"id\":{Int.max_value()}")) is none
}

test "whatever its ids, cycles and counts, a file that opens can be carried on" {
  text = write_study(timed([(4, :stop)]))
  (field, was) = each(("id", 5), ("step", 1), ("cycle", 1), ("chore", 20), ("pieces_per_cycle", 1))
  number = each(Int.min_value(), -1, 0, 1, 10_000_000, 1 << 56, Int.max_value())
  good = "\"{field}\":{was}"
  expect text.contains(good)

  var study = read_study(text.replace(good, "\"{field}\":{number}")) else return
  study.job.add("Label", :step)
  for second in 0..=4 { study.press(:tap, second * 100) }
  expect findings_of(study).standard.covers_every_step()
  expect read_study(write_study(study)) is not none
}

// The other tests read what today's code writes, and so wouldn't notice a field that's renamed.
test "a file that someone has already saved still opens" {
  text = [
    `{"name":"Mugs","created":"2027-01-08T09:00:00.000Z","job":{"tasks":[`,
    `{"id":1,"name":"Fold","kind":"step","pace":120,"is_removed":false},`,
    `{"id":2,"name":"Fetch","kind":{"chore":20},"is_removed":false}],`,
    `"pieces_per_cycle":1,"pace":100,"allowance":10,"precision":5,"counts_fumbles":true},`,
    `"tape":{"readings":[`,
    `{"activity":{"step":1},"cycle":1,"time":500,"ending":{"tap":[2,false]},"mark":"fumble"},`,
    `{"activity":{"chore":2},"cycle":1,"time":2000,"ending":{"tap":[0,false]},"mark":"clean"},`,
    `{"activity":{"step":1},"cycle":2,"time":100,"ending":"stopped","mark":"left_out"},`,
    `{"activity":"interruption","cycle":2,"time":400,"ending":"stopped","mark":"clean"}],`,
    `"observed_before_start":0,"started_at":5000,"last_key_at":8000},`,
    `"order":{"pieces":5000,"hourly_rate":18.50}}`,
  ].join("")
  expect read_study(text).map(it => Int(findings_of(it).standard.per_piece)) == 7_700_000

  expect read_study(text.replace(`"mark"`, `"worker":2,"mark"`)) is none

  var study = read_study(text) else panic("it has just opened")
  [worker] = copy study.crew.workers else panic("an older study has one worker")
  expect worker.name == "Worker 1" and not worker.is_left_out
  expect worker.pace_for(:step(1)) == 120 and worker.pace_for(:chore(2)) == 100

  study.tape.set_missed_start(1, true)
  expect findings_of(study).judged.map(it => it.verdict)
    == [:missed_tap, :missed_tap, :unfinished, :interruption]
  expect read_study(write_study(study)) == study
}

// The chore's start goes with the end of Fold, which is reading 0.
const together: List<(Int, Press)> = [(4, :tap), (0, :chore(4)), (10, :tap), (8, :tap), (1, :stop)]

test "in a study from before taps went together, each is still marked by itself" {
  text = write_study(timed(together)).replace(`,"goes_with":0`, "")
  var study = read_study(text) else panic("an older study opens")
  is_start = each(true, false)
  if is_start { study.tape.set_missed_start(2, true) } else { study.tape.set_missed_end(0, true) }
  missed = findings_of(study).judged.filter(it => it.verdict is :missed_tap)
  expect missed.map(it => Int(it.position)) == if is_start { [1, 2] } else { [0, 1] }
}

test "a file is refused if taps that go together aren't side by side, or differ in their marks" {
  text = write_study(timed(together))
  (good, bad) = each(
    (`"goes_with":0`, `"goes_with":1`),
    (`"goes_with":0`, `"goes_with":9`),
    (`"is_missed":false`, `"is_missed":true`),
  )
  expect text.contains(good) and read_study(text.replace(good, bad)) is none
}

// Older studies have no `break_in`.
fn as_older(study: Study) -> Study {
  var text = json.encode(study)
  for from in 0..study.tape.readings.size {
    text = text.replace(",\"break_in\":\{\"from\":{from},\"is_missed\":false}", "")
  }

  expect not text.contains("break_in")
  read_study(text) else panic("an older study opens")
}

const keys: List<Press> = [:interruption, :chore(4), :chore(5), :chore(6), :tap, :stop]
type KeyNumber = Int where 0 <= it < 6

// Chores only wait on top of each other after interruptions, so there are many of those. No taps go
// together in an older study, so the keys are four seconds apart.
fn timed_with_interruptions(script: [(Bool, KeyNumber)]) -> Study {
  var presses = List<(Int, Press)>()
  for (is_interrupted, number) in script {
    if is_interrupted { presses.push((4, :interruption)) }
    presses.push((4, keys[number]))
  }

  timed(presses)
}

test "an older study's starts are worked out as they would have been recorded" (
  script: List<(Bool, KeyNumber)>,
) {
  study = timed_with_interruptions(script)
  older = as_older(study)
  for at in 0..study.tape.readings.size {
    expect older.tape.start_of(at) == study.tape.start_of(at)
  }
}

test "an older study's starts stay put when its interruptions are called chores and left out" (
  script: List<(Bool, KeyNumber)>,
) {
  var study = timed_with_interruptions(script)
  var older = as_older(study)
  for at in 0..study.tape.readings.size {
    if at == study.tape.readings.size { break }  // Joining a trip takes a reading away.
    expect older.tape.start_of(at) == study.tape.start_of(at)
    expect older.chores_for(at) == study.chores_for(at)
    chore = older.chores_for(at).first() else continue
    study.call_it_a_chore(at, chore.id)
    older.call_it_a_chore(at, chore.id)
    older.tape.mark_reading(at, :left_out)
  }

  expect read_study(json.encode(older)) == older
}

test "in an older study, an interruption that's now a left-out chore isn't taken to have waited" {
  var study =
    as_older(timed([(1, :chore(4)), (10, :interruption), (5, :tap), (3, :interruption), (5, :tap)]))
  study.call_it_a_chore(2, 5)
  study.tape.mark_reading(2, :left_out)
  expect study.tape.start_of(3)?.from == 1
}

test "in an older study, a chore that was left out by hand isn't taken for one that was waiting" {
  var study = timed([(1, :chore(4)), (10, :tap), (1, :interruption), (5, :tap)])
  study.tape.mark_reading(1, :left_out)
  expect as_older(study).tape.start_of(2)?.from == 0
}

test "in an older study, a chore that was passed over is still known to have waited once joined" {
  var study = as_older(timed([
    (1, :chore(4)), (10, :interruption), (5, :chore(5)), (7, :interruption), (5, :chore(4)),
  ]))
  study.call_it_a_chore(2, 5)
  expect study.tape.start_of(3)?.from == 2 and study.chores_for(3).is_empty()
}

test "a trip that was saved as two readings of its chore opens as two" {
  var study = timed([(3, :interruption), (10, :chore(4)), (30, :tap), (5, :stop)])
  study.tape.set_chore(1, 4)
  expect read_study(write_study(study)) == study and study.tape.readings.size == 3
}
