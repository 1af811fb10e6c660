// An axis of a chart.

pub data Scale { low: F64, high: F64 }

// A scale that holds all the values with some room, and is at least `least_range` from end to end.
pub fn scale_around(values: [F64], least_range: F64) -> Scale {
  var low = values.first() else 0.0, high = low
  for value in values {
    low = min(low, value)
    high = max(high, value)
  }

  half = max(high - low, least_range) * 0.6
  Scale { low: (low + high) / 2.0 - half, high: (low + high) / 2.0 + half }
}

pub fn Scale.range(self) -> F64 { @high - @low }

// How far up the scale a value is, in percent.
pub fn Scale.percent_of(self, value: F64) -> F64 { (value - @low) / @range() * 100.0 }

// Round values on the scale. There are at most `most` steps between its ends.
pub fn Scale.ticks(self, most: Int) -> List<F64> {
  least_step = @range() / F64(most)
  power = F64(10).pow(least_step.log10().floor())
  step = power * ([1.0, 2.0, 5.0].first_where(it => it * power >= least_step) else 10.0)
  first = (@low / step).ceil().to_int_clamped()
  last = (@high / step).floor().to_int_clamped()
  List.filled_by(max(last - first + 1, 0), i => F64(first + i) * step)
}

expect scale_around([30.0, 10.0, 20.0], 1.0) == Scale { low: 8.0, high: 32.0 }
expect scale_around([5.0, 5.0], 10.0) == Scale { low: -1.0, high: 11.0 }
expect Scale { low: -130.0, high: 420.0 }.ticks(4) == [0.0, 200.0, 400.0]
expect Scale { low: 0.0, high: 3054.0 }.ticks(8).size == 7
