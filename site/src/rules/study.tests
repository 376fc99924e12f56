import ./samples { changing_roll, fetching, folding, sweeping, timed }

fn offered(study: Study, at: Size) -> List<Int> { study.chores_for(at).map(it => it.id) }

test "an interruption can be called a chore once a tap has ended it" {
  (press, chores) = each(
    (Press.tap, [fetching, changing_roll].list()),
    (:missed_tap, [fetching, changing_roll]),
    (:interruption, [fetching, changing_roll]),
    (:chore(fetching), [fetching, changing_roll]),
    (:fumble, []),
    (:stop, []),
  )
  var study = timed([(1s, :interruption), (40s, press)])
  expect offered(study, 1) == chores
  study.call_it_a_chore(1, changing_roll)
  expect study.tape.readings[1].activity
    == if chores.has(changing_roll) { :chore(changing_roll) } else { :interruption }
}

test "a step, a chore or an interruption can't be called what isn't offered" {
  var study =
    timed([(1s, :chore(fetching)), (10s, :interruption), (40s, :tap), (5s, :tap), (1s, :tap)])
  study.job.change_task(changing_roll, it => it.is_removed = true)
  before = copy study
  study.call_it_a_chore(each(0..4), each(folding, fetching, changing_roll, sweeping))
  expect study == before
}

test "an interruption can't be called a chore that was waiting, even beneath another" {
  var study = timed([
    (1s, :chore(fetching)),
    (10s, :interruption),
    (5s, :chore(changing_roll)),
    (7s, :interruption),
    (5s, :tap),
  ])
  study.job.add("Sweep", :chore(30))
  expect offered(study, 2) == [changing_roll, sweeping] and offered(study, 4) == [sweeping]
}

test "an interruption can be called a chore that was over by then" {
  study =
    timed([(1s, :chore(fetching)), (10s, :chore(changing_roll)), (7s, :interruption), (5s, :tap)])
  expect offered(study, 3) == [fetching]
}
