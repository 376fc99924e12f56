import ./samples { packing, timed }

fn seconds(study: Study) -> List<(Activity, Int)> {
  study.tape.readings.map(it => (it.activity, it.time / 100))
}

test "the last step is followed by the first step of a new cycle" {
  study = timed([(4, :tap), (9, :tap), (3, :tap)])
  expect seconds(study) == [(:step(1), 4), (:step(2), 9), (:step(3), 3), (:step(1), 0)]
  expect study.tape.readings.map(it => it.cycle) == [1, 1, 1, 2]
}

test "a job with no steps can't be started" {
  var study = Study { created: Moment.epoch() }
  study.press(:tap, 100)
  expect not study.tape.is_running()
}

test "only a tap starts the watch" {
  var study = packing()
  study.press(each(Press.missed_tap, :fumble, :interruption, :chore(4), :stop), 100)
  expect study.tape.readings.is_empty()
}

test "a removed step is passed over" {
  var study = timed([])
  study.job.change_task(2, it => it.is_removed = true)
  expect study.up_next() == Activity.step(3)
  study.press(:tap, 6000)
  expect study.in_hand()?.activity == Activity.step(3)
}

test "a chore's key goes back to it after an interruption" {
  study = timed([(1, :chore(4)), (10, :interruption), (60, :chore(4)), (20, :chore(4)), (3, :stop)])
  expect seconds(study) == [(:step(1), 4), (:chore(4), 30), (:interruption, 60)]
}

test "one chore's key ends another chore" {
  study = timed([(1, :chore(4)), (30, :chore(5)), (50, :tap), (3, :stop)])
  expect seconds(study) == [(:step(1), 4), (:chore(4), 30), (:chore(5), 50)]
}

test "any presses share out the time as three plain stopwatches would" (
  presses: List<(u8, Press)>,
) {
  var study = packing(), now: Centis = 0
  var on_steps = 0, on_chores = 0, interrupted = 0
  for (gap, press) in presses + [(u8(1), Press.stop)] {
    match study.in_hand()?.activity {
      some(:step(_)) => on_steps += gap
      some(:chore(_)) => on_chores += gap
      some(:interruption) => interrupted += gap
      none => {}
    }

    promised = study.up_next()
    now += gap
    study.press(press, now)
    if press is :tap { expect study.in_hand()?.activity == promised }
  }

  readings = study.tape.readings
  expect readings.filter(it => it.is_step()).sum(it => it.time) == on_steps
  expect readings.filter(it => it.is_chore()).sum(it => it.time) == on_chores
  expect readings.filter(it => it.is_interruption()).sum(it => it.time) == interrupted
  expect study.tape.observed() == on_steps + on_chores + interrupted
}

test "a chore that's begun during an interruption goes back to the chore that was waiting" {
  study =
    timed([(1, :chore(4)), (10, :interruption), (60, :chore(5)), (7, :tap), (20, :tap), (3, :stop)])
  expect seconds(study) == [(:step(1), 4), (:chore(4), 30), (:interruption, 60), (:chore(5), 7)]
}

test "a tap stops the watch if every step has been removed" {
  var study = timed([])
  for edit task in study.job.tasks { task.is_removed = true }
  study.press(each(Press.tap, :missed_tap), 5300)
  expect seconds(study) == [(:step(1), 3)] and study.tape.readings[0].ending == :stopped
}

fn offered(study: Study, at: Size) -> List<Int> { study.chores_for(at).map(it => it.id) }

test "an interruption can be called a chore once a tap has ended it" {
  (press, chores) = each(
    (Press.tap, [4, 5].list()),
    (:missed_tap, [4, 5]),
    (:interruption, [4, 5]),
    (:chore(4), [4, 5]),
    (:fumble, []),
    (:stop, []),
  )
  var study = timed([(1, :interruption), (40, press)])
  expect offered(study, 1) == chores
  study.call_it_a_chore(1, 5)
  expect study.tape.readings[1].activity == if chores.has(5) { :chore(5) } else { :interruption }
}

test "a step, a chore or an interruption can't be called what isn't offered" {
  var study = timed([(1, :chore(4)), (10, :interruption), (40, :tap), (5, :tap), (1, :tap)])
  study.job.change_task(5, it => it.is_removed = true)
  before = copy study
  study.call_it_a_chore(each(0..4), each(1, 4, 5, 6))
  expect study == before
}

test "an interruption can't be called a chore that was waiting, even beneath another" {
  var study =
    timed([(1, :chore(4)), (10, :interruption), (5, :chore(5)), (7, :interruption), (5, :tap)])
  study.job.add("Sweep", :chore(30))
  expect offered(study, 2) == [5, 6] and offered(study, 4) == [6]
}

test "an interruption can be called a chore that was over by then" {
  study = timed([(1, :chore(4)), (10, :chore(5)), (7, :interruption), (5, :tap)])
  expect offered(study, 3) == [4]
}
