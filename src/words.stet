// How times, counts and changes are written for a reader.

// Writes a time to about three digits, such as 12ms, 4.2s, 3m05s or 2h10m.
pub fn time(micros: F64) -> Text {
  // Each unit is chosen after rounding, so that 59.99 seconds isn't written as 60.0s.
  if 0.0 < micros < 999.5 { return "{micros.to_fixed(0)}µs" }
  if 0.0 < micros < 99_500.0 { return "{(micros / 1e3).to_fixed(0)}ms" }
  if micros < 59.95e6 { return "{(micros / 1e6).to_fixed(1)}s" }
  seconds = (micros / 1e6).round().to_int() else panic("a time is a whole Int of microseconds")
  if seconds < 3600 { return "{seconds / 60}m{(seconds % 60).zero_pad(2)}s" }
  minutes = (seconds + 30) / 60
  "{minutes / 60}h{(minutes % 60).zero_pad(2)}m"
}

expect [0.0, 40.0, 999.6, 12e3, 99.6e3, 4.24e6].map(micros => time(micros))
  == ["0.0s", "40µs", "1ms", "12ms", "0.1s", "4.2s"]

expect [59.99e6, 185e6, 3599.7e6, 7800e6].map(micros => time(micros))
  == ["1m00s", "3m05s", "1h00m", "2h10m"]

pub fn files(count: Int) -> Text { count.with_noun("file", "files") }

pub fn results(count: Int) -> Text { count.with_noun("result", "results") }

// Writes how a figure has changed, such as −12% or +0.4%.
pub fn change(before: F64, after: F64) -> Text {
  if after == before { return "no change" }
  if before == 0.0 { return "more" }
  percent = 100.0 * (after - before).abs() / before
  amount = if percent < 0.05 {
    "<0.1"
  } else {
    percent.to_fixed(if 9.95 <= percent < 99.0 { 0 } else { 1 })
  }

  "{if after < before { "−" } else { "+" }}{amount}%"
}

expect [200.0, 150.0, 201.0, 199.99, 0.8].map(after => change(200.0, after))
  == ["no change", "−25%", "+0.5%", "−<0.1%", "−99.6%"]

expect change(0.0, 1.0) == "more"
