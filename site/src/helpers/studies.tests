// Test days, from which a test works out its own answers without the page.
import ../rules/circuits { Circuit }
import ../rules/corners { find_corners }
import ../rules/study { Study }
import ../rules/telemetry { Recording, Sample }
import ../simulation/banking { built_banking }
import ../simulation/drivers { test_laps }

// A test day on a circuit with the banking that it comes with.
pub fn recordings_on(circuit: Circuit, day: Int) -> List<Recording> {
  track = circuit.track()
  corners = find_corners(track)
  banking = List.filled_by(corners.size, i => built_banking(circuit, i + 1))
  test_laps(track, corners, banking, day)
}

pub fn study_on(circuit: Circuit, day: Int) -> Study {
  Study(circuit.track(), recordings_on(circuit, day))
}

// These two are behind the first screen.
pub fn first_recordings() -> List<Recording> { recordings_on(:kestrel, 1) }
pub fn first_study() -> Study { study_on(:kestrel, 1) }

// The sample that's nearest to a station, which will do away from the bridge and the hairpin.
pub fn sample_at(samples: [Sample], station: Int) -> Sample {
  position = Circuit.kestrel.track().stations[station].position
  samples.min_by(it => it.position.distance_to(position).ordered_bits()) else panic("no samples")
}
