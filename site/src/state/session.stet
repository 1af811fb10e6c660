// The circuit and its test laps.
import ../rules/circuits { Circuit }
import ../rules/corners { find_corners }
import ../rules/study { Study }
import ../simulation/drivers { test_laps }

pub var circuit = Circuit.kestrel
pub var seed = 1

// Lines that are within this many milliseconds of the quickest count as equally quick.
pub var tolerance = 150

pub live track = @circuit.track()
live corners = find_corners(@track)
pub live study = Study(@track, @corners, test_laps(@track, @corners, @seed))

pub fn choose_circuit(circuit: Circuit) { @circuit = circuit }

pub fn drive_new_laps() { @seed += 1 }
