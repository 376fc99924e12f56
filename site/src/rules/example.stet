// A study that's part of the way through, made by pressing the same keys that a person would.
import random
import ./order { Order }
import ./reading { Centis, first_worker }
import ./study { Press, Study }

// The times are in hundredths. A step takes its usual time, give or take up to `swing`.
data Routine { name: Text, usual: Int, swing: Int }

const routine: List<Routine> = [
  Routine { name: "Fold the carton", usual: 620, swing: 60 },
  Routine { name: "Wrap two mugs", usual: 1450, swing: 290 },
  Routine { name: "Pack and pad", usual: 910, swing: 130 },
  Routine { name: "Tape it shut", usual: 440, swing: 35 },
  Routine { name: "Label and stack", usual: 530, swing: 50 },
]

const cycles = 14
const carry_stack = Press.chore(routine.size + 1)
const fetch_cartons = Press.chore(routine.size + 2)

pub fn example_study(created: Moment) -> Study {
  var study = Study { name: "Example: packing gift boxes", created }
  for step in routine { study.job.add(step.name, :step) }
  study.job.add("Carry to the pallet", :chore(4))
  study.job.add("Fetch cartons", :chore(20))
  study.crew.set_pace(first_worker, 105)
  study.order = Order { pieces: 5000, hourly_rate: 21.50 }

  var now: Centis = 0
  for (wait, press) in script() {
    now += wait
    study.press(press, now)
  }

  study
}

// Each press, with the wait before it.
fn script() -> List<(Int, Press)> {
  var presses: List<(Int, Press)> = [(0, :tap)]
  var dice = random.new(7)
  for cycle in 1..=cycles {
    for at, step in routine {
      time = step.usual + dice.between(-step.swing, step.swing)
      presses.append(presses_for(cycle, at, time))
    }
  }

  presses + [(80, Press.stop)]
}

fn presses_for(cycle: Int, step: Int, time: Int) -> List<(Int, Press)> {
  match (cycle, step) {
    (3, 3) => [(time, :fumble), (510, :tap)]
    (5 | 9 | 13, 0) => [(20, carry_stack), (3 * time, :tap), (time, :tap)]
    (6, 1) => [(400, :interruption), (3140, :tap), (time - 400, :tap)]
    (8, 2) => [(time + 290, :missed_tap)]
    (8, 3) => [(time - 290, :tap)]
    (11, 0) => [(20, fetch_cartons), (4400, :tap), (time, :tap)]
    else => [(time, :tap)]
  }
}
