// Helps a player who's tracing one of the chef's hints.
import ./carving { Carving }
import ./slice { Slice }

// A drag whose ends are both this close to a hint follows it exactly.
const snap_distance = 6.0

pub fn snapped(line: Slice, hints: [Slice], carving: Carving) -> Slice {
  claim result == line or hints.has(result)

  // A hint never costs the player a fair slice, and a refusal is always for what they drew.
  claim if carving.refusal(result) is some(reason) { carving.refusal(line) == reason }

  hints.first_where(hint => traces(line, hint) and carving.refusal(hint) is none) else line
}

fn traces(line: Slice, hint: Slice) -> Bool {
  max(hint.distance_to(line.from), hint.distance_to(line.to)) <= snap_distance
}
