// The circuit and its test laps.
import ../rules/blueprint { Blueprint }
import ../rules/circuits { Circuit }
import ../rules/corner_points { corner_radius, driven_banking }
import ../rules/corners { Corner, find_corners }
import ../rules/study { Study }
import ../simulation/banking { Degrees }
import ../simulation/drivers { test_laps }
import ./design
import ./library

pub type Pick = built_in(Circuit) | own(key: Text)

pub const first_circuit = Pick.built_in(:kestrel)

// A day's laps on a circuit come from its number, so the same day always has the same laps.
pub data Day { circuit: Pick, number: Int }

var picked = first_circuit
var day_number = 1

// Lines that are within this many milliseconds of the quickest count as equally quick.
pub var tolerance = 150

// Another tab can delete the circuit that was picked, or what's saved for it can go bad.
live is_gone = @picked is :own(key) and library.shelf.find(key) is none

pub live day = Day { circuit: if @is_gone { first_circuit } else { @picked }, number: @day_number }

pub live blueprint: Blueprint = match @day.circuit {
  :built_in(circuit) => circuit.blueprint()
  :own(key) => library.shelf.find(key)?.blueprint else panic("the circuit is gone")
}

pub live track = @blueprint.track()
pub live corners = find_corners(@track)

pub live banking: List<Degrees> = match @day.circuit {
  :built_in(circuit) => List.filled_by(@corners.size, i => design.banking_of(circuit, i + 1))
  :own(_) => driven_banking(@blueprint).map(degrees => Degrees(degrees))
}

// The station at the middle of each point's bend.
pub live middles = @blueprint.middles()

pub live study = Study(@track, test_laps(@track, @corners, @banking, @day_number))

pub fn radius_of(corner: Corner) -> Int? { corner_radius(@blueprint.points, @middles, corner) }

pub fn choose_circuit(circuit: Pick) { @picked = circuit }

pub fn set_tolerance(ms: Int) { @tolerance = ms }

pub fn drive_new_laps() { @day_number += 1 }
