// The circuit and its test laps.
import ../rules/circuits { Circuit }
import ../rules/corners { find_corners }
import ../rules/study { Study }
import ../simulation/drivers { test_laps }
import ./design

// A day's laps on a circuit come from its number, so the same day always has the same laps.
pub data Day { circuit: Circuit = :kestrel, number: Int = 1 }

pub var day = Day {}

// Lines that are within this many milliseconds of the quickest count as equally quick.
pub var tolerance = 150

pub live track = @day.circuit.track()
live corners = find_corners(@track)
pub live banking = List.filled_by(@corners.size, i => design.banking_of(@day.circuit, i + 1))
pub live study = Study(@track, test_laps(@track, @corners, @banking, @day.number))

pub fn choose_circuit(circuit: Circuit) { @day.circuit = circuit }

pub fn set_tolerance(ms: Int) { @tolerance = ms }

pub fn drive_new_laps() { @day.number += 1 }
