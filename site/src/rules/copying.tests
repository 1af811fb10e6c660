import ../simulation/banking { Degrees, built_banking }
import ./circuits { Circuit }
import ./corner_points { driven_banking }

test "a copy has its original's track and banking, however that was banked" (changes: [Degrees]) {
  circuit = each(Circuit.all)
  corner_count = driven_banking(circuit.blueprint()).size
  banking =
    List.filled_by(corner_count, i => Int(changes.get(i) else built_banking(circuit, i + 1)))
  copied = banked_by_corner(circuit.blueprint(), banking)
  expect driven_banking(copied) == banking and copied.track() == circuit.track()
}
