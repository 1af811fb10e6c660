// A lap that's aligned by distance: it has one reading and one time for each station.
import ./following { Fix, curb_meters }
import ./incidents { Incident, find_incident, is_fair }
import ./point { Point, mix }
import ./projection { project, segment_before }
import ./resets { is_leap }
import ./telemetry { Recording, Sample }
import ./timing { Timing }
import ./track { Track, station_meters }

pub data Reading { speed: F64, throttle: F64, brake: F64, offset: F64 }

pub data Lap {
  number: Int,
  driver: Text,
  timing: Timing,
  readings: List<Reading>,
  incident: Incident?,
  // The places, in stations, where the car was more than 1 m off the road.
  off_road: List<F64>,
  // Kept for drawing, since the readings can't show a way across the grass.
  samples: List<Sample>,
}

// Whether a lap has the time that its samples end with, and has an incident unless they're fair.
pub spec fn is_lap_of(lap: Lap, track: Track, samples: [Sample]) -> Bool {
  samples.size >= 2
    and lap.ms() == samples[samples.size - 1].ms
    and (lap.incident is none) == is_fair(track, samples, project(track, samples))
}

pub fn align(track: Track, number: Int, recording: Recording) -> Lap {
  require recording.samples.size >= 2 and recording.samples[recording.samples.size - 1].ms >= 0
  spec found = project(track, recording.samples)
  claim result.number == number and is_lap_of(result, track, recording.samples)
  claim result.timing.ms.size == track.stations.size and result.readings.size == track.stations.size

  // A lap that counts was followed in steps of 16 m or less, all the way from the start to the
  // finish.
  claim if result.is_clean() {
    (every i, fix in found {
      (fix.segment - segment_before(found, i)).abs() * station_meters <= 16
    })
      and found[0].segment <= 0
      and found[found.size - 1].segment >= track.finish() - 1
  }

  samples = recording.samples
  fixes = project(track, samples)
  passings = find_passings(samples, fixes, track.stations.size)
  readings = passings.map(it => it.reading(samples, fixes))
  Lap {
    number,
    driver: recording.driver,
    timing: Timing(passings.map(it => it.ms(samples)), samples[samples.size - 1].ms),
    readings,
    incident: find_incident(track, samples, fixes),
    off_road: places_off_road(track, fixes, readings),
    samples,
  }
}

pub fn Lap.ms(self) -> Int { @timing.lap_ms() }

pub fn Lap.is_clean(self) -> Bool { @incident is none }

// Whether the car stayed within 1 m of the road, from one station up to and including another.
pub fn Lap.keeps_to_road(self, from: Int, to: Int) -> Bool {
  not @off_road.any(place => F64(from) <= place <= F64(to))
}

// A car can be off the road just between two stations, or at a station that's between two samples.
fn places_off_road(track: Track, fixes: [Fix], readings: [Reading]) -> List<F64> {
  var places = fixes.filter(fix => not fix.is_on_road).map(fix => fix.place)
  for station, reading in readings {
    if reading.offset.abs() > track.half_width + curb_meters { places.push(F64(station)) }
  }

  places
}

// Where the car was at a time. Once it has finished, it waits on the line.
pub fn Lap.position_at(self, ms: F64) -> Point {
  next = @samples.partition_point(sample => F64(sample.ms) <= ms).clamp(1, @samples.size - 1)
  (before, after) = (@samples[next - 1], @samples[next])
  share = (ms - F64(before.ms)) / F64(after.ms - before.ms)
  before.position.toward(after.position, share.clamp(0.0, 1.0))
}

// Where the car was picked up, if it was reset.
pub fn Lap.picked_up_at(self) -> Point? {
  for i in 1..@samples.size {
    if is_leap(@samples[i - 1], @samples[i]) { return @samples[i - 1].position }
  }

  none
}

// A station was passed this share of the way from one sample to the next.
data Passing { sample: Int, share: F64 }

// The first time that the car got to each station, unless it was put back before it got to the
// next. After a reset it drives some stations again, and all of that time is lost on the way to the
// farthest of those. So none of it falls on the road beyond, which was only driven once.
fn find_passings(samples: [Sample], fixes: [Fix], station_count: Size) -> List<Passing> {
  claim result.size == station_count

  var passings = List<Passing>(), ahead = 0
  for station in 0..station_count {
    place = F64(station)
    var sample = ahead, was_reset = false
    while ahead < fixes.size - 2 and fixes[ahead + 1].place < place + 1.0 {
      ahead += 1
      if is_leap(samples[ahead - 1], samples[ahead]) { was_reset = true }
      if was_reset and fixes[ahead].place < place { sample = ahead }
    }

    (before, after) = (fixes[sample].place, fixes[sample + 1].place)
    share = if after > before { (place - before) / (after - before) } else { 1.0 }
    passings.push(Passing { sample, share: share.clamp(0.0, 1.0) })
  }

  passings
}

fn Passing.ms(self, samples: [Sample]) -> Int {
  mix(F64(samples[@sample].ms), F64(samples[@sample + 1].ms), @share).round().to_int_clamped()
}

fn Passing.reading(self, samples: [Sample], fixes: [Fix]) -> Reading {
  (before, after) = (samples[@sample], samples[@sample + 1])
  Reading {
    speed: mix(before.speed, after.speed, @share),
    throttle: mix(before.throttle, after.throttle, @share),
    brake: mix(before.brake, after.brake, @share),
    offset: mix(fixes[@sample].offset, fixes[@sample + 1].offset, @share),
  }
}
