// When a lap reached each station, in whole milliseconds. Every time and gap on the page is a
// difference of these, so nothing is rounded twice.

pub type Timing { pub readonly ms: List<Int> }
  claim @ms.size >= 2 and @ms[0] == 0
  claim every i in 1..@ms.size { @ms[i - 1] <= @ms[i] }

// `arrivals` has a time for each station, from the start line to the finish line. The times at the
// two lines come from the lap's own clock instead.
pub fn Timing.new(arrivals: [Int], lap_ms: Int) -> Timing {
  require arrivals.size >= 2 and lap_ms >= 0
  claim result.ms.size == arrivals.size and result.lap_ms() == lap_ms

  // An arrival is kept as it is, unless it's before the last one or after the finish.
  claim every i in 1..arrivals.size - 1 {
    if result.ms[i - 1] <= arrivals[i] <= lap_ms { result.ms[i] == arrivals[i] }
  }

  var ms: List<Int> = [0]
  for i in 1..arrivals.size - 1 { ms.push(arrivals[i].clamp(ms[i - 1], lap_ms)) }
  ms.push(lap_ms)
  Timing { ms }
}

pub fn Timing.lap_ms(self) -> Int { @ms[@ms.size - 1] }

pub fn Timing.between(self, from: Int, to: Int) -> Int { @ms[to] - @ms[from] }

// How far lap `b` is behind lap `a` at a station. It's negative where `b` is ahead.
pub fn gap(a: Timing, b: Timing, station: Int) -> Int { b.ms[station] - a.ms[station] }

// When the lap was at a place between two stations.
pub fn Timing.ms_at(self, place: F64) -> F64 {
  before = place.floor().to_int_clamped(0, @ms.size - 2)
  F64(@ms[before]) + F64(@between(before, before + 1)) * (place - F64(before))
}

// Where the lap was at a time, in stations.
pub fn Timing.place_at(self, ms: F64) -> F64 {
  next = @ms.partition_point(arrival => F64(arrival) <= ms)
  if next == 0 { return 0.0 }
  if next == @ms.size { return F64(next - 1) }
  F64(next - 1) + (ms - F64(@ms[next - 1])) / F64(@ms[next] - @ms[next - 1])
}

expect Timing([7, 100, 90, 400, 290], 300).ms == [0, 100, 100, 300, 300]
expect gap(Timing([0, 40, 90], 90), Timing([0, 55, 80], 80), 1) == 15

test "a place is found between the stations on either side" {
  timing = Timing([0, 100, 100, 300], 300)
  expect [-5.0, 25.0, 100.0, 250.0, 999.0].map(ms => timing.place_at(ms))
    == [0.0, 0.25, 2.0, 2.75, 3.0]
  expect [0.25, 2.75, 3.0].map(place => timing.ms_at(place)) == [25.0, 250.0, 300.0]
}
