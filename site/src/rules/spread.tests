import math { pi }
import ./reading

fn is_close(a: F64, b: F64) -> Bool { (a - b).abs() < 0.001 }

// With t = √freedom × tan(angle), the density of the angle goes as its cosine to the freedom - 1.
fn area_up_to(angle: F64, freedom: Int) -> F64 {
  width = angle / 2000.0
  width * List.filled_by(2000, it => ((F64(it) + 0.5) * width).cos().pow(F64(freedom - 1))).sum()
}

test "the spread of five readings, worked by hand" {
  spread = spread_of([1100, 900, 1000, 1100, 900]) else panic("there are readings")
  expect spread == Spread {
    count: 5,
    mean: 1000.0,
    deviation: 100.0,
    median: 1000.0,
    shortest: 900,
    longest: 1100,
  }

  // 2.776 × 100 / √5 is 124.146. With 17 readings the margin is 51.4, and with 18 it's 49.7.
  expect is_close(spread.margin() else 0.0, 124.146)
  expect spread.readings_needed(50.0) == 18
}

// The variance is also half of the average squared difference between two readings.
test "the deviation and the median agree with plainer definitions" (times: List<u16>) {
  spread = spread_of(times.map(it => reading.Centis(it))) else return
  differences = times.sum(a => times.sum(b => (Int(a) - b).pow(2)))
  pairs = max(1, times.size * (times.size - 1))
  expect is_close(spread.deviation, (F64(differences) / F64(2 * pairs)).sqrt())

  var middle = times.sorted()
  while middle.size > 2 { middle = middle[1..middle.size - 1] }

  expect spread.median == F64(middle.sum(it => Int(it))) / F64(middle.size)
}

test "Student's t agrees with the printed tables" {
  (freedom, printed) = each((11, 2.201), (17, 2.110), (30, 2.042), (120, 1.980))
  expect is_close(student_t(freedom), printed)
}

test "Student's t takes in 95% of its distribution" {
  freedom = each(1..=40)
  angle = (student_t(freedom) / F64(freedom).sqrt()).atan()
  share = area_up_to(angle, freedom) / area_up_to(pi / 2.0, freedom)
  expect (share - 0.95).abs() < 0.0001
}

test "there are enough readings just when the margin is within the tolerance" (times: List<u16>) {
  spread = spread_of(times.map(it => reading.Centis(it))) else return
  margin = spread.margin() else return
  tolerance = spread.mean * each(0.05, 0.5)
  expect (spread.readings_needed(tolerance) <= spread.count) == (margin <= tolerance)
}

test "the readings needed are the first number that would be enough" (times: List<u16>) {
  spread = spread_of(times.map(it => reading.Centis(it))) else return
  if spread.shortest == spread.longest { return }
  tolerance = spread.mean * each(0.05, 0.5)
  var count = 2
  while (Spread { ..spread, count }.margin() else panic("there are two")) > tolerance { count += 1 }

  expect spread.readings_needed(tolerance) == count
}

test "a reading is unusual beyond half of the median, either way" {
  spread = spread_of([990, 20, 1010, 3000]) else panic("there are readings")
  expect [499, 500, 1500, 1501].map(it => spread.is_unusual(it)) == [true, false, false, true]
}
