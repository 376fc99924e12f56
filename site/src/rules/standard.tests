import ./reading { first_worker }
import ./samples { changing_roll, fetching, filling, packing, timed }
import ./study { Study }
import ./verdicts { judge }

// The steps take 4, 10 and 3 seconds, and fetching cartons takes 60.
fn one_cycle() -> Study {
  timed([(4s, :tap), (10s, :tap), (3s, :tap), (0s, :chore(fetching)), (60s, :tap)])
}

fn standard(study: Study) -> Standard { standard_of(study.job, judge(study)) }

test "a chore done once per twenty pieces adds a twentieth of its time" {
  found = standard(one_cycle())
  expect found.shares.map(it => it.per_piece / 1000) == [4000, 10000, 3000, 3000, 0]
  expect found.normal == 20_000_000 and found.rest == 3_000_000 and found.per_piece == 23_000_000
}

test "a fast worker's times are lengthened, and a task can have its own pace" {
  var study = one_cycle()
  study.crew.set_pace(first_worker, 120)
  study.crew.set_task_pace(first_worker, filling, 90)
  expect standard(study).shares.map(it => it.per_piece / 1000) == [4800, 9000, 3600, 3600, 0]
}

test "a cycle that makes several pieces shares its steps, but not the chores again" {
  var study = one_cycle()
  study.job.pieces_per_cycle = 4
  expect standard(study).shares.map(it => it.per_piece / 1000) == [1000, 2500, 750, 3000, 0]
}

test "there's no standard until every step has a reading that counts" {
  expect standard(one_cycle()).covers_every_step()
  expect not standard(packing()).covers_every_step()
  expect not standard(timed([(4s, :tap), (12s, :missed_tap), (1s, :tap)])).covers_every_step()
  expect not standard_of(Job {}, []).covers_every_step()
}

expect time_per_piece([10_000, 10_000, 30_000], 1) == 1_666_667

// The worker fetches cartons for 10 seconds, changes the roll for 7, and fetches for 20 more.
test "one trip is one reading, though another chore was begun and interrupted in the middle" {
  study = timed([
    (1s, :chore(fetching)), (10s, :interruption), (5s, :chore(changing_roll)), (7s, :interruption),
    (5s, :chore(fetching)), (20s, :chore(fetching)), (0s, :tap), (0s, :tap),
  ])
  expect standard(study).shares[3].times == [3000]
}
