// The order that's being quoted, and what its labor comes to at a standard time.
import json { Json }
import ./job { Pieces }
import ./standard { Micros, is_nearest }

// Money has no currency here, and is in whichever one the rate was given in.
pub type Money = Decimal(2)
pub type Rate = Money where 0 <= it <= 10_000_000, "Give an amount from 0 to 10,000,000."

pub data Order { pieces: Pieces? = none, hourly_rate: Rate? = none }
pub Order is Json

const micros_per_minute = 60_000_000
const micros_per_hour = 60 * micros_per_minute

pub fn Order.minutes_of_work(self, per_piece: Micros) -> Int? {
  claim (result is none) == (@pieces is none)

  // The time quoted is never less than the work takes, and is over by less than a minute.
  claim if result is some(minutes) and @pieces is some(pieces) {
    (minutes - 1) * 60 * 1_000_000 < per_piece * pieces <= minutes * 60 * 1_000_000
  }

  per_piece.mul_div(try @pieces, micros_per_minute, :ceiling)
}

// Returns none while a figure is blank, or if the answer is too large to count.
pub fn Order.labor_cost(self, per_piece: Micros) -> Money? {
  claim if @pieces is some(pieces) and @hourly_rate is some(hourly) {
    exact = per_piece * pieces * hourly.units
    match result {
      some(cost) => is_nearest(cost.units, exact, 3600 * 1_000_000)
      none => exact > Int.max_value() * 3600 * 1_000_000
    }
  } else {
    result is none
  }

  rate: Money = try @hourly_rate
  Money.units(try per_piece.mul_div(rate.units * (try @pieces), micros_per_hour, :half_up))
}

test "5,000 pieces at 23 seconds and 18.50 an hour" {
  order = Order { pieces: 5000, hourly_rate: 18.50 }
  expect order.minutes_of_work(23_000_000) == 1917
  expect order.labor_cost(23_000_000) == Money.units(59_097)
}

test "part of a second is neither dropped from the time nor from the cost" {
  order = Order { pieces: 10, hourly_rate: 90.00 }
  expect order.minutes_of_work(6_040_000) == 2 and order.minutes_of_work(6_000_000) == 1
  expect order.labor_cost(6_040_000) == Money.units(151)
}

expect Order { hourly_rate: 18.50 }.labor_cost(23_000_000) is none
expect Order { pieces: 61 }.minutes_of_work(1_000_000) == 2
expect Order { pieces: 3599 }.minutes_of_work(1_000_000) == 60
