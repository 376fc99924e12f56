import ./example { example_study }
import ./samples { timed }

test "a study is read back as it was written" {
  study = example_study(Moment.epoch())
  expect read_study(write_study(study)) == study
}

test "a file whose times, taps, counts or ids have been broken is refused" {
  text = write_study(timed([(4, :tap), (9, :tap)]))
  (good, bad) = each(
    (`"time":900`, `"time":700`),
    ("[1,false]", "[2,true]"),
    (`"chore":20`, `"chore":0`),
    (`"id":2`, `"id":1`),
  )
  expect text.contains(good) and read_study(text.replace(good, bad)) is none
}
