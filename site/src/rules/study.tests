import ./samples { timed }

fn offered(study: Study, at: Size) -> List<Int> { study.chores_for(at).map(it => it.id) }

test "an interruption can be called a chore once a tap has ended it" {
  (press, chores) = each(
    (Press.tap, [4, 5].list()),
    (:missed_tap, [4, 5]),
    (:interruption, [4, 5]),
    (:chore(4), [4, 5]),
    (:fumble, []),
    (:stop, []),
  )
  var study = timed([(1s, :interruption), (40s, press)])
  expect offered(study, 1) == chores
  study.call_it_a_chore(1, 5)
  expect study.tape.readings[1].activity == if chores.has(5) { :chore(5) } else { :interruption }
}

test "a step, a chore or an interruption can't be called what isn't offered" {
  var study = timed([(1s, :chore(4)), (10s, :interruption), (40s, :tap), (5s, :tap), (1s, :tap)])
  study.job.change_task(5, it => it.is_removed = true)
  before = copy study
  study.call_it_a_chore(each(0..4), each(1, 4, 5, 6))
  expect study == before
}

test "an interruption can't be called a chore that was waiting, even beneath another" {
  var study =
    timed([(1s, :chore(4)), (10s, :interruption), (5s, :chore(5)), (7s, :interruption), (5s, :tap)])
  study.job.add("Sweep", :chore(30))
  expect offered(study, 2) == [5, 6] and offered(study, 4) == [6]
}

test "an interruption can be called a chore that was over by then" {
  study = timed([(1s, :chore(4)), (10s, :chore(5)), (7s, :interruption), (5s, :tap)])
  expect offered(study, 3) == [4]
}
