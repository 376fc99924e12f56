import ./samples { changing_roll, fetching, filling, folding, packing, taping, timed }

fn seconds(study: Study) -> List<(Activity, Int)> {
  study.tape.readings.map(it => (it.activity, it.time / 100))
}

test "the last step is followed by the first step of a new cycle" {
  study = timed([(4s, :tap), (9s, :tap), (3s, :tap)])
  expect seconds(study)
    == [(:step(folding), 4), (:step(filling), 9), (:step(taping), 3), (:step(folding), 0)]
  expect study.tape.readings.map(it => it.cycle) == [1, 1, 1, 2]
}

test "a job with no steps can't be started" {
  var study = Study { created: Moment.epoch() }
  study.press(:tap, 100)
  expect not study.tape.is_running()
}

test "only a tap starts the watch" {
  var study = packing()
  study.press(each(Press.missed_tap, :fumble, :interruption, :chore(fetching), :stop), 100)
  expect study.tape.readings.is_empty()
}

test "a removed step is passed over" {
  var study = timed([])
  study.job.change_task(filling, it => it.is_removed = true)
  expect study.up_next() == Activity.step(taping)
  study.press(:tap, 6000)
  expect study.in_hand()?.activity == Activity.step(taping)
}

test "a chore's key goes back to it after an interruption" {
  study = timed([
    (1s, :chore(fetching)),
    (10s, :interruption),
    (60s, :chore(fetching)),
    (20s, :chore(fetching)),
    (3s, :stop),
  ])
  expect seconds(study) == [(:step(folding), 4), (:chore(fetching), 30), (:interruption, 60)]
}

test "one chore's key ends another chore" {
  study = timed([(1s, :chore(fetching)), (30s, :chore(changing_roll)), (50s, :tap), (3s, :stop)])
  expect seconds(study)
    == [(:step(folding), 4), (:chore(fetching), 30), (:chore(changing_roll), 50)]
}

test "any presses share out the time as three plain stopwatches would" (
  presses: List<(u8, Press)>,
) {
  var study = packing(), now: Centis = 0
  var on_steps = 0, on_chores = 0, interrupted = 0
  for (gap, press) in presses + [(u8(1), Press.stop)] {
    match study.in_hand()?.activity {
      some(:step(_)) => on_steps += gap
      some(:chore(_)) => on_chores += gap
      some(:interruption) => interrupted += gap
      none => {}
    }

    promised = study.up_next()
    now += gap
    study.press(press, now)
    if press is :tap { expect study.in_hand()?.activity == promised }
  }

  readings = study.tape.readings
  expect readings.filter(it => it.is_step()).sum(it => it.time) == on_steps
  expect readings.filter(it => it.is_chore()).sum(it => it.time) == on_chores
  expect readings.filter(it => it.is_interruption()).sum(it => it.time) == interrupted
  expect study.tape.observed() == on_steps + on_chores + interrupted
}

test "a chore that's begun during an interruption goes back to the chore that was waiting" {
  study = timed([
    (1s, :chore(fetching)), (10s, :interruption), (60s, :chore(changing_roll)),
    (7s, :tap), (20s, :tap), (3s, :stop),
  ])
  expect seconds(study) == [
    (:step(folding), 4),
    (:chore(fetching), 30),
    (:interruption, 60),
    (:chore(changing_roll), 7),
  ]
}

test "a tap stops the watch if every step has been removed" {
  var study = timed([])
  for edit task in study.job.tasks { task.is_removed = true }
  study.press(each(Press.tap, :missed_tap), 5300)
  expect seconds(study) == [(:step(folding), 3)] and study.tape.readings[0].ending == :stopped
}
