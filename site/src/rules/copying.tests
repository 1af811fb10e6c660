import ../simulation/banking { Degrees, built_banking }
import ./circuits { Circuit }

test "a copy has its original's track and banking, however that was banked" (changes: [Degrees]) {
  circuit = each(Circuit.all)
  corner_count = circuit.blueprint().banking().size
  banking =
    List.filled_by(corner_count, i => Int(changes.get(i) else built_banking(circuit, i + 1)))
  copied = banked_by_corner(circuit.blueprint(), banking)
  expect copied.banking() == banking and copied.track() == circuit.track()
}
