import ./reading { first_worker }
import ./samples { after_cycles, changing_roll, fetching, filling, packing }

// The job's only chore is fetching cartons.
fn with_one_chore(fills: [Duration], fetches: [Duration]) -> Study {
  var study = after_cycles(fills, fetches)
  study.job.change_task(changing_roll, it => it.is_removed = true)
  study
}

fn more(study: Study) -> List<Int> { findings_of(study).evidence.map(it => it.more()) }

expect more(packing()) == [5, 5, 5, 3, 3]
expect more(with_one_chore([10s, 10s], [60s])) == [3, 3, 3, 2]

test "the step that varies most decides how many more cycles to watch" {
  var study = with_one_chore([11s, 9s, 10s, 11s, 9s], [60s, 60s, 60s])
  expect more(study) == [0, 13, 0, 0]
  expect findings_of(study).cycles_to_watch() == 13 and not findings_of(study).is_trusted()
  study.job.precision = 13
  expect findings_of(study).is_trusted()
}

test "steady steps aren't enough while a chore hasn't been timed" {
  findings = findings_of(with_one_chore([10s, 10s, 10s, 10s, 10s], []))
  expect findings.cycles_to_watch() == 0 and not findings.is_trusted()
}

// Twenty pieces take 20 × 17 + 60 seconds, and 5% of that is 20.
test "a chore needs more readings only if its spread would show in the time per piece" {
  expect more(with_one_chore([10s], [52s, 60s, 68s]))[3] == 0  // Its margin is 19.9 seconds.
  expect more(with_one_chore([10s], [51s, 60s, 69s]))[3] == 1  // Its margin is 22.4 seconds.
}

// The steps take 17 seconds a cycle, so at four pieces a cycle, twenty take 5 × 17 + 60.
test "a chore's tolerance goes by the cycles that share it, and a step's by its own average" {
  var study = with_one_chore([9s, 11s], [50s, 70s])
  study.job.pieces_per_cycle = 4
  study.job.precision = 10
  study.crew.set_pace(first_worker, 120)
  expect findings_of(study).evidence.map(it => it.tolerance)
    == [40.0, 100.0, 30.0, 1450.0].map(it => it * 120.0)
}

// At a normal pace the steps take 4 + 5 + 3 seconds and the chore 120, so twenty pieces take 360.
test "a chore's tolerance goes by each task's own pace" {
  var study = with_one_chore([10s], [50s, 70s])
  study.crew.set_task_pace(first_worker, filling, 50)
  study.crew.set_task_pace(first_worker, fetching, 200)
  expect findings_of(study).evidence[3].tolerance == 180_000.0
}

test "a long reading isn't unusual if a fumble explains it" {
  var study = with_one_chore([10s, 10s, 10s, 30s, 40s], [])
  study.tape.mark_reading(13, :fumble)
  study.job.counts_fumbles = true
  findings = findings_of(study)
  expect findings.judged.filter(it => findings.is_unusual(it)).map(it => it.reading.time) == [3000]
}
