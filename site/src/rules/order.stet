// The order that's being quoted, and what its labor comes to at a standard time.
import json { Json }
import ./job { Pieces }
import ./standard { Micros }

// Money has no currency here, and is in whichever one the rate was given in.
pub type Money = Decimal(2)
pub type Rate = Money where 0 <= it <= 10_000_000, "Give an amount from 0 to 10,000,000."

pub data Order { pieces: Pieces? = none, hourly_rate: Rate? = none }
pub Order is Json

// These two return none while a figure is blank, or if the answer is too large to count.
pub fn Order.seconds_of_work(self, per_piece: Micros) -> Int? {
  per_piece.mul_div(try @pieces, 1_000_000, :half_up)
}

pub fn Order.labor_cost(self, per_piece: Micros) -> Money? {
  rate: Money = try @hourly_rate
  rate.mul_div(try @seconds_of_work(per_piece), 3600, :half_up)
}

test "5,000 pieces at 23 seconds and 18.50 an hour" {
  order = Order { pieces: 5000, hourly_rate: 18.50 }
  expect order.seconds_of_work(23_000_000) == 115_000
  expect order.labor_cost(23_000_000) == Money.units(59_097)
}

expect Order { hourly_rate: 18.50 }.labor_cost(23_000_000) is none
