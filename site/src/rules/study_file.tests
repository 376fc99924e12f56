import ./example { example_study }
import ./findings { findings_of }
import ./order { Order }
import ./reading { first_worker }
import ./samples { changing_roll, fetching, folding, timed, with_paired_taps }
import ./study { Press }

test "a study is read back as it was written" {
  study = example_study(Moment.epoch())
  expect read_study(write_study(study)) == study
}

test "whatever keys were pressed, a study is read back, with its watch running or not" (
  presses: List<(u8, Press)>,
) {
  var study = timed(presses.map(((gap, press)) => (1s * gap, press)))
  expect read_study(json.encode(study)) == study
  text = write_study(study)
  study.press(:stop, study.tape.last_key_at)
  expect read_study(text) == study
}

test "a file whose times, taps, counts or ids have been broken is refused" {
  text = write_study(timed([(4s, :tap), (9s, :tap)]))
  (good, bad) = each(
    (`"time":900`, `"time":700`),
    ("[1,false]", "[2,true]"),
    (`"chore":20`, `"chore":0`),
    (`"id":2`, `"id":1`),
  )
  expect text.contains(good) and read_study(text.replace(good, bad)) is none
}

test "a file is refused if it names a worker that it lacks, or two can't be told apart" {
  var study = timed([(4s, :tap), (9s, :stop)])
  study.crew.add("Night")
  text = write_study(study)
  (good, bad) = each(
    (`"worker":1`, `"worker":3`),
    (`"watched":1`, `"watched":3`),
    (`"id":2,"name":"Night"`, `"id":1,"name":"Night"`),
    (`"id":2,"name":"Night"`, `"id":10,"name":"Night"`),
    (`"Night"`, `" WORKER 1"`),
    (`"Night"`, `" "`),
  )
  expect read_study(text) == study
  expect text.contains(good) and read_study(text.replace(good, bad)) is none
}

test "a file is refused if any one reading of a run is another worker's" {
  var study = timed([
    (4s, :tap), (1s, :chore(fetching)), (5s, :tap),
    (1s, :tap), (1s, :interruption), (1s, :stop),
  ])
  study.crew.add("Night")
  text = write_study(study)
  good = `"worker":1`
  expect read_study(text.replace(good, `"worker":2`))?.tape.readings.first()?.worker == 2
  for at in 0..text.size {
    if text[at..].strip_prefix(good) is some(rest) {
      expect read_study("{text[..at]}\"worker\":2{rest}") is none
    }
  }
}

// The readings are Fold, Fill, a chore, an interruption of it, the chore that it gave way to, an
// interruption of Fill, Tape and an unfinished chore. Number 1 is Fill, which the missed tap led
// to.
test "a file is refused if a missed end of a chore leads anywhere but back to its step" {
  text = write_study(timed([
    (4s, :tap), (1s, :chore(fetching)), (5s, :interruption), (5s, :tap),
    (5s, :chore(changing_roll)), (30s, :missed_tap), (1s, :interruption), (5s, :tap), (1s, :tap),
    (1s, :chore(fetching)),
  ]))
  next = each(0..10)
  expect text.contains("[1,true]")
  expect (read_study(text.replace("[1,true]", "[{next},true]")) is none) == (next != 1)
}

// The readings are Fold, Fill, an interruption and a chore.
test "a file is refused if its chore breaks into anything but its own step" {
  text =
    write_study(timed([(4s, :tap), (1s, :interruption), (5s, :missed_tap), (1s, :chore(fetching))]))
  from = each(0..6)
  good = `"from":1,"is_missed":true`
  expect text.contains(good)
  expect (read_study(text.replace(good, good.replace("1", "{from}"))) is none) == (from != 1)
}

test "a file is refused if its chore has no step to go back to" {
  text = json.encode(timed([(1s, :chore(fetching))]))
  (before, some(after)) = text.cut_text(`"open"`) else panic("the step is open")
  expect read_study(text) is not none
  expect read_study("{before}\"stopped\"{after}") is none
}

test "a file is refused if any of its fields' names is damaged" {
  var study = timed([(4s, :fumble), (1s, :tap)])
  study.crew.set_task_pace(first_worker, folding, 120)
  study.order = Order { pieces: 5000, hourly_rate: 18.50 }
  text = write_study(study)
  expect read_study(text) is not none
  for at in 0..text.size {
    if text[at..].starts_with(`":`) { expect read_study("{text[..at]}x{text[at..]}") is none }
  }
}

test "a file is refused if its last id leaves no room for another task" {
  text = write_study(timed([(4s, :stop)]))
  expect read_study(text.replace(`"id":5`, "\"id\":{Int.max_value()}")) is none
}

test "whatever its ids, cycles and counts, a file that opens can be carried on" {
  text = write_study(timed([(4s, :stop)]))
  (field, was) = each(("id", 5), ("step", 1), ("cycle", 1), ("chore", 20), ("pieces_per_cycle", 1))
  number = each(Int.min_value(), -1, 0, 1, 10_000_000, 1 << 56, Int.max_value())
  good = "\"{field}\":{was}"
  expect text.contains(good)

  var study = read_study(text.replace(good, "\"{field}\":{number}")) else return
  study.job.add("Label", :step)
  for second in 0..=4 { study.press(:tap, second * 100) }
  expect findings_of(study).standard.covers_every_step()
  expect read_study(write_study(study)) is not none
}

test "a file is refused if taps that go together aren't side by side, or differ in their marks" {
  text = write_study(with_paired_taps())
  (good, bad) = each(
    (`"goes_with":0`, `"goes_with":1`),
    (`"goes_with":0`, `"goes_with":9`),
    (`"is_missed":false`, `"is_missed":true`),
  )
  expect text.contains(good) and read_study(text.replace(good, bad)) is none
}
