import ./reading { Mark }
import ./samples { changing_roll, fetching, filling, folding, taping, timed }

fn verdicts(study: Study) -> List<Verdict> { judge(study).map(it => it.verdict) }

test "a missed tap excludes the steps on both sides of it, and no others" {
  study = timed([(4s, :tap), (11s, :missed_tap), (1s, :tap), (5s, :tap)])
  expect verdicts(study) == [:counted, :missed_tap, :missed_tap, :counted, :under_way]
  expect counted_times(judge(study), :step(folding)) == [400, 500]
  expect counted_times(judge(study), :step(each(filling, taping))).is_empty()
}

test "a missed tap reaches over a chore, and into the next cycle" {
  study = timed([
    (4s, :tap), (9s, :tap), (1s, :chore(fetching)),
    (30s, :tap), (5s, :missed_tap), (1s, :tap),
  ])
  expect verdicts(study) == [:counted, :counted, :missed_tap, :counted, :missed_tap, :under_way]
}

test "missing the end of an interruption spoils the step that it broke into" {
  study = timed([(1s, :interruption), (60s, :missed_tap), (1s, :tap), (9s, :tap)])
  expect verdicts(study) == [:missed_tap, :interruption, :counted, :under_way]
}

test "missing the end of a chore spoils the chore and its step" {
  study = timed([(1s, :chore(fetching)), (60s, :missed_tap), (1s, :tap), (9s, :tap)])
  expect verdicts(study) == [:missed_tap, :missed_tap, :counted, :under_way]
}

test "missing the end of an interruption of a chore spoils the chore, and not the step" {
  study =
    timed([(1s, :chore(fetching)), (5s, :interruption), (60s, :missed_tap), (5s, :tap), (3s, :tap)])
  expect verdicts(study) == [:counted, :missed_tap, :interruption, :under_way]
}

test "a tap that's missed between two chores spoils both, and not the step that waited" {
  var study = timed([(1s, :chore(fetching)), (30s, :chore(changing_roll)), (50s, :tap), (3s, :tap)])
  study.tape.set_missed_end(1, true)
  expect verdicts(study) == [:counted, :missed_tap, :missed_tap, :under_way]
}

test "a chore that's passed over is left out, and the tap leads to the chore that took over" {
  var study = timed([
    (1s, :chore(fetching)), (10s, :interruption), (5s, :chore(changing_roll)), (7s, :interruption),
    (5s, :chore(fetching)), (20s, :tap),
  ])
  expect verdicts(study) == [:under_way, :counted, :interruption, :left_out, :interruption]
  study.tape.set_missed_end(4, true)
  expect verdicts(study)[1] == :missed_tap
}

test "a step between two missed taps stays out until both are taken back" {
  var study = timed([(15s, :missed_tap), (0s, :missed_tap), (1s, :tap), (1s, :stop)])
  study.tape.set_missed_end(0, false)
  expect verdicts(study) == [:counted, :missed_tap, :missed_tap, :unfinished]
  study.tape.set_missed_end(1, false)
  expect verdicts(study) == [:counted, :counted, :counted, :unfinished]
}

test "a chore isn't taken to be late after a correction, but only after the Missed tap key" {
  var study = timed([(4s, :interruption), (9s, :tap)])
  study.tape.set_missed_end(1, true)
  study.press(:chore(fetching), study.tape.last_key_at + 100)
  expect verdicts(study) == [:missed_tap, :interruption, :under_way]
}

test "a chore's start shares the mark of a step's end that was corrected just before it" {
  var study = timed([(4s, :tap)])
  study.tape.set_missed_end(0, true)
  study.press(:chore(fetching), study.tape.last_key_at + 100)
  expect verdicts(study) == [:missed_tap, :missed_tap, :missed_tap]
  study.tape.set_missed_end(0, false)
  expect verdicts(study) == [:counted, :under_way, :under_way]
}

test "a start doesn't go with a step's end if the clock was put back between them" {
  var study = timed([(4s, :tap), (-1s, :chore(fetching)), (10s, :tap)])
  study.tape.set_missed_start(2, true)
  expect verdicts(study) == [:counted, :missed_tap, :missed_tap]
}

test "a joined trip's start still goes with the step's end, and so do later ones" {
  var study = timed([
    (4s, :tap), (0s, :interruption), (10s, :chore(fetching)), (30s, :tap), (8s, :tap),
    (1s, :chore(changing_roll)), (20s, :tap), (2s, :tap),
  ])
  study.call_it_a_chore(2, fetching)
  study.tape.set_missed_start(4, true)
  expect verdicts(study) == [:counted, :missed_tap, :counted, :missed_tap, :missed_tap, :under_way]
  study.tape.set_missed_end(1, false)
  study.tape.set_missed_end(0, true)
  expect verdicts(study) == [:missed_tap, :missed_tap, :missed_tap, :counted, :counted, :under_way]
}

test "a late chore stays out when the Missed tap key's own mark is taken back" {
  var study = timed([(4s, :missed_tap), (1s, :chore(fetching)), (10s, :tap), (3s, :tap)])
  study.tape.set_missed_end(0, false)
  expect verdicts(study) == [:counted, :missed_tap, :missed_tap, :under_way]
}

test "an interruption's start is from the chore in hand, even one that's passed over and let in" {
  var study = timed([
    (1s, :chore(fetching)), (10s, :interruption), (5s, :chore(changing_roll)), (7s, :interruption),
    (5s, :chore(fetching)), (20s, :tap),
  ])
  study.tape.mark_reading(3, :clean)
  study.tape.set_missed_start(4, true)
  expect verdicts(study) == [:under_way, :counted, :interruption, :missed_tap, :interruption]
}

test "a fumble counts only if the job says so" {
  var study = timed([(2s, :fumble), (6s, :tap)])
  expect verdicts(study)[0] == :fumble
  study.job.counts_fumbles = true
  expect counted_times(judge(study), :step(folding)) == [800]
}

test "the ledger has a place for every second" {
  study = timed([
    (1s, :chore(fetching)), (30s, :tap), (3s, :tap),
    (2s, :interruption), (60s, :tap), (5s, :stop),
  ])
  expect ledger_of(study)
    == Ledger { steps: 400, chores: 3000, not_counted: 700, interruptions: 6000 }
}

test "an interruption that's called a chore counts with its whole time" {
  var study = timed([(3s, :interruption), (40s, :tap), (5s, :tap)])
  study.call_it_a_chore(1, fetching)
  expect verdicts(study) == [:counted, :counted, :under_way]
  expect ledger_of(study) == Ledger { steps: 800, chores: 4000 }
}

test "calling an interruption a chore doesn't get it, or its step, past a missed tap" {
  var study = timed([(3s, :interruption), (40s, :tap), (5s, :tap)])
  if each(false, true) {
    study.tape.set_missed_end(1, true)
  } else {
    study.tape.set_missed_start(1, true)
  }

  study.call_it_a_chore(1, fetching)
  expect verdicts(study) == [:missed_tap, :missed_tap, :under_way]
}

test "an interruption during which the clock was put back is left out as a chore" {
  var study = timed([(3s, :interruption), (-10s, :tap), (5s, :tap)])
  study.call_it_a_chore(1, fetching)
  expect verdicts(study) == [:counted, :left_out, :under_way]
}

test "a joined trip is a fumble if the chore was, and left out if either part was" {
  (is_clock_put_back, chore_mark, verdict) = each<(Bool, Mark, Verdict)>(
    (false, :clean, :counted),
    (false, :fumble, :fumble),
    (false, :left_out, :left_out),
    (true, :clean, :left_out),
    (true, :fumble, :left_out),
  )
  wait = if is_clock_put_back { -10s } else { 10s }
  var study = timed([(3s, :interruption), (wait, :chore(fetching)), (30s, :tap), (5s, :tap)])
  study.tape.mark_reading(2, chore_mark)
  study.call_it_a_chore(1, fetching)
  expect verdicts(study) == [:counted, verdict, :under_way]
}

test "the tap inside a joined trip goes with its mark, and the taps at its ends keep theirs" {
  var study = timed([(3s, :interruption), (10s, :chore(fetching)), (30s, :tap), (5s, :tap)])
  study.tape.set_missed_end(1, true)
  (is_start_missed, is_end_missed) = (each(false, true), each(false, true))
  study.tape.set_missed_start(1, is_start_missed)
  study.tape.set_missed_end(2, is_end_missed)
  study.call_it_a_chore(1, fetching)
  verdict: Verdict = if is_start_missed or is_end_missed { :missed_tap } else { :counted }
  expect verdicts(study) == [verdict, verdict, :under_way]
}

test "a chore isn't joined if the interruption had ended before its key" {
  var study =
    timed([(3s, :interruption), (10s, :interruption), (0s, :chore(fetching)), (30s, :tap)])
  study.call_it_a_chore(1, fetching)
  expect counted_times(judge(study), :chore(fetching)) == [1000, 3000]
}

// Only a file that was edited can do this.
test "a chore's reading doesn't count once its task has become a step" {
  var study = timed([(1s, :chore(fetching)), (30s, :tap)])
  study.job.change_task(fetching, it => it.kind = :step)
  expect verdicts(study) == [:under_way, :removed]
  expect ledger_of(study) == Ledger { not_counted: 3100 }
}
