// How times are written on the page.

// A time in hundredths, as "12.30".
pub fn seconds(centis: Int) -> Text { "{centis / 100}.{(centis % 100).zero_pad(2)}" }

// As "2:05" or "1:02:05", without the fraction.
pub fn clock(centis: Int) -> Text {
  (minutes, rest) = (centis / 6000, (centis / 100 % 60).zero_pad(2))
  if minutes < 60 { return "{minutes}:{rest}" }
  "{minutes / 60}:{(minutes % 60).zero_pad(2)}:{rest}"
}

// What the watch's face shows, which is tenths for the first minute.
pub fn running(centis: Int) -> Text {
  if centis < 6000 { "{centis / 100}.{centis / 10 % 10}" } else { clock(centis) }
}

expect seconds(5) == "0.05" and seconds(12_340) == "123.40"
expect clock(12_599) == "2:05" and clock(372_500) == "1:02:05"
expect running(5999) == "59.9" and running(6000) == "1:00"

// An average of times in hundredths, as "12.30 s".
pub fn average(centis: F64) -> Text { "{(centis.round() / 100.0).to_fixed(2)} s" }

// An average of normal times, which are in ten-thousandths.
pub fn normal(time: F64) -> Text { average(time / 100.0) }

// A time in millionths, to the nearest hundredth, as "12.30 s".
pub fn per_piece(micros: Int) -> Text {
  // Small parts, made by the hundred in each cycle, would all come out as 0.01 s.
  if 0 < micros < 100_000 { return "{(F64(micros) / 1e6).to_fixed(4)} s" }
  "{seconds((micros + 5000) / 10_000)} s"
}

expect average(1234.5) == "12.35 s" and normal(123_450.0) == "12.35 s"
expect per_piece(1_666_667) == "1.67 s" and per_piece(12_340) == "0.0123 s"

// As "31 h 57 min".
pub fn hours_and_minutes(minutes: Int) -> Text {
  if minutes < 60 { "{minutes} min" } else { "{(minutes / 60).with_commas()} h {minutes % 60} min" }
}

expect hours_and_minutes(2) == "2 min" and hours_and_minutes(60) == "1 h 0 min"
