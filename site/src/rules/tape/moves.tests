import ../reading { first_worker }
import ../samples { fetching, filling, folding }

fn times(tape: Tape) -> List<Int> { tape.readings.map(it => Int(it.time)) }

test "each tap ends one step and begins the next" {
  var tape = Tape()
  tape.start(folding, first_worker, 1000)
  tape.end_step(filling, 1, false, 1400)
  tape.end_step(folding, 2, false, 2100)
  expect times(tape) == [400, 700, 0]
  expect tape.in_hand() == 2 and tape.observed() == 1100
  expect tape.since_last_key(2150) == 50
}

test "the time between a stop and the next start isn't observed" {
  var tape = Tape()
  tape.start(folding, first_worker, 1000)
  tape.stop(1300)
  tape.end_step(filling, 1, false, 5000)
  tape.start(folding, first_worker, 9000)
  tape.start(folding, first_worker, 9100)
  tape.stop(9200)
  expect times(tape) == [300, 200] and tape.observed() == 500
  expect tape.readings.map(it => it.cycle) == [1, 2]
}

test "a clock that's put back spoils only the reading in hand" {
  var tape = Tape()
  tape.start(folding, first_worker, 9000)
  tape.end_step(filling, 1, false, 2000)
  tape.end_step(folding, 2, false, 2600)
  expect times(tape) == [0, 600, 0] and tape.observed() == 600
  expect tape.readings.map(it => it.mark) == [:left_out, :clean, :clean]
}

test "an interruption in the middle of a chore is kept out of the chore and the step" {
  var tape = Tape()
  tape.start(folding, first_worker, 0)
  tape.step_aside(:chore(fetching), 100)
  tape.step_aside(:interruption, 2100)
  expect tape.waiting() == 1
  tape.resume(false, 52100)
  tape.resume(false, 53100)
  tape.end_step(filling, 1, false, 53400)
  expect times(tape) == [400, 3000, 50000, 0]
}

test "stopping in the middle of a chore leaves the chore and its step unfinished" {
  var tape = Tape()
  tape.start(folding, first_worker, 0)
  tape.step_aside(:chore(fetching), 100)
  tape.stop(300)
  expect times(tape) == [100, 200]
  expect tape.readings.all(it => it.ending is :stopped)
}
