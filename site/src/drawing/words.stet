// How times, distances and speeds are written. Times are never rounded, so what's shown adds up
// too.

pub fn seconds(ms: Int) -> Text { "{ms.abs() / 1000}.{(ms.abs() % 1000).zero_pad(3)}" }

pub fn signed_seconds(ms: Int) -> Text {
  if ms > 0 { "+{seconds(ms)}" } else if ms < 0 { "−{seconds(ms)}" } else { seconds(ms) }
}

pub fn lap_time(ms: Int) -> Text { "{ms / 60_000}:{seconds(ms % 60_000).pad_start(6, '0')}" }

// A distance is rounded down, so it never seems to reach a limit that it's short of.
pub fn tenths_down(meters: F64) -> Text { ((meters * 10.0).floor() / 10.0).to_fixed(1) }

pub fn km_per_hour(meters_a_second: F64) -> F64 { meters_a_second * 3.6 }

expect [0, 7, -50, 1200, -61_001].map(signed_seconds)
  == ["0.000", "+0.007", "−0.050", "+1.200", "−61.001"]

expect [59_999, 60_000, 65_040, 73_796].map(lap_time)
  == ["0:59.999", "1:00.000", "1:05.040", "1:13.796"]

// The third is the last float below 2.
expect [0.0, 1.96, 1.9999999999999998, 2.0, 2.3, 10.09].map(tenths_down)
  == ["0.0", "1.9", "1.9", "2.0", "2.3", "10.0"]
