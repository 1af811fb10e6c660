// What a game records about a lap. The analysis is given this and the track, and nothing else.
import ./point { Point }

pub const sample_ms = 50

// `ms` counts from the start line, `speed` is in meters a second, and the pedals go from 0 to 1.
pub data Sample { ms: Int, position: Point, speed: F64, throttle: F64 = 0.0, brake: F64 = 0.0 }

// The first sample is on the start line, and the last one is on the finish line.
pub data Recording { driver: Text, samples: List<Sample> }
