import json
import ../samples { changing_roll, fetching, sweeping, timed }
import ../study { Press, Study }
import ../study_file { read_study }

const keys: List<Press> = [
  :interruption,
  :chore(fetching),
  :chore(changing_roll),
  :chore(sweeping),
  :tap,
  :stop,
]

type KeyNumber = Int where 0 <= it < 6

// Older studies have no `break_in`.
fn as_older(study: Study) -> Study {
  var text = json.encode(study)
  for from in 0..study.tape.readings.size {
    text = text.replace(",\"break_in\":\{\"from\":{from},\"is_missed\":false}", "")
  }

  expect not text.contains("break_in")
  read_study(text) else panic("an older study opens")
}

// Chores only wait on top of each other after interruptions, so there are many of those. No taps go
// together in an older study, so the keys are four seconds apart.
fn timed_with_interruptions(script: [(Bool, KeyNumber)]) -> Study {
  var presses = List<(Duration, Press)>()
  for (is_interrupted, number) in script {
    if is_interrupted { presses.push((4s, :interruption)) }
    presses.push((4s, keys[number]))
  }

  timed(presses)
}

test "an older study's starts are worked out as they would have been recorded" (
  script: List<(Bool, KeyNumber)>,
) {
  study = timed_with_interruptions(script)
  older = as_older(study)
  for at in 0..study.tape.readings.size {
    expect older.tape.start_of(at) == study.tape.start_of(at)
  }
}

test "an older study's starts stay put when its interruptions are called chores and left out" (
  script: List<(Bool, KeyNumber)>,
) {
  var study = timed_with_interruptions(script)
  var older = as_older(study)
  for at in 0..study.tape.readings.size {
    if at == study.tape.readings.size { break }  // Joining a trip takes a reading away.
    expect older.tape.start_of(at) == study.tape.start_of(at)
    expect older.chores_for(at) == study.chores_for(at)
    chore = older.chores_for(at).first() else continue
    study.call_it_a_chore(at, chore.id)
    older.call_it_a_chore(at, chore.id)
    older.tape.mark_reading(at, :left_out)
  }

  expect read_study(json.encode(older)) == older
}

test "in an older study, an interruption that's now a left-out chore isn't taken to have waited" {
  var study = as_older(timed([
    (1s, :chore(fetching)), (10s, :interruption), (5s, :tap),
    (3s, :interruption), (5s, :tap),
  ]))
  study.call_it_a_chore(2, changing_roll)
  study.tape.mark_reading(2, :left_out)
  expect study.tape.start_of(3)?.from == 1
}

test "in an older study, a chore that was left out by hand isn't taken for one that was waiting" {
  var study = timed([(1s, :chore(fetching)), (10s, :tap), (1s, :interruption), (5s, :tap)])
  study.tape.mark_reading(1, :left_out)
  expect as_older(study).tape.start_of(2)?.from == 0
}

test "in an older study, a chore that was passed over is still known to have waited once joined" {
  var study = as_older(timed([
    (1s, :chore(fetching)), (10s, :interruption), (5s, :chore(changing_roll)),
    (7s, :interruption), (5s, :chore(fetching)),
  ]))
  study.call_it_a_chore(2, changing_roll)
  expect study.tape.start_of(3)?.from == 2 and study.chores_for(3).is_empty()
}
