// The things that are traced against distance. A chart's x is the station, and its y is the value
// upside down, since y points down in an SVG.
import ../rules/lap { Lap, Reading }
import ./words { km_per_hour }

pub table Channel | title: Str | unit: Str {
  speed           | "Speed"    | "km/h"
  throttle        | "Throttle" | "%"
  brake           | "Brake"    | "%"
}

pub fn Channel.value(self, reading: Reading) -> F64 {
  match self {
    :speed => km_per_hour(reading.speed)
    :throttle => reading.throttle * 100.0
    :brake => reading.brake * 100.0
  }
}

pub fn Channel.values(self, lap: Lap) -> List<F64> { lap.readings.map(it => @value(it)) }

// The lowest and the highest value of some laps, at each station.
pub data Spread { low: List<F64>, high: List<F64> }

pub fn Channel.spread(self, laps: [Lap], chosen: [Int]) -> Spread {
  first = chosen.first() else return Spread { low: [], high: [] }
  var low = @values(laps[first]), high = @values(laps[first])
  for i in chosen {
    for station, reading in laps[i].readings {
      low[station] = min(low[station], @value(reading))
      high[station] = max(high[station], @value(reading))
    }
  }

  Spread { low, high }
}

fn plotted(values: [F64]) -> List<Text> {
  List.filled_by(values.size, station => "{station},{(0.0 - values[station]).to_fixed(1)}")
}

pub fn line_points(values: [F64]) -> Text { plotted(values).join(" ") }

// The area between the values and zero.
pub fn area_points(values: [F64]) -> Text { "0,0 {line_points(values)} {values.size - 1},0" }

pub fn Spread.points(self) -> Text { (plotted(@high) + plotted(@low).reversed()).join(" ") }

expect area_points([1.0, -2.5]) == "0,0 0,-1.0 1,2.5 1,0"
expect Spread { low: [1.0, 2.0], high: [3.0, 4.0] }.points() == "0,-3.0 1,-4.0 1,-2.0 0,-1.0"
