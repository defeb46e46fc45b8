// What a move may do with the gates, given where the cattle are.
import ./geometry { Point }
import ./spaces { Latch }
import ./yard { Yard }

pub data Leeway {
  // For each gate, whether it's latched beside a group that isn't moving, and so stays as it is.
  is_held: List<Bool>,
  // The positions that leave the other groups' spaces as they are, even on the way there.
  allowed: Set<Latch>,
  // The positions that lie across the moving group's space, and could cut some of it off.
  splitting: Set<Latch>,
}

pub fn Leeway.new(yard: Yard, mover: Size) -> Leeway {
  gates = yard.layout.gates
  occupants = yard.occupants()
  var is_held = List.filled(gates.size, false), intruding = Set<Latch>(), splitting = Set<Latch>()
  for passage in yard.ground.passages {
    beside = [occupants[passage.from], occupants[passage.to]]
    is_by_others = beside.any(occupant => occupant is some(group) and group != mover)
    match passage.closers.filter(latch => latch.is_set(gates)) {
      [] if is_by_others => intruding.extend(passage.closers)
      [] if beside.has(mover) => splitting.extend(passage.closers)
      // Where several gates close a passage, the nearest has one that it closes alone.
      [only] if is_by_others => is_held[only.gate] = true
      else => {}
    }
  }

  // A gate that's held stops another's swing, just as a fence does.
  var fencing = copy yard.fencing
  for at, gate in gates {
    if is_held[at] { fencing.fences.push(gate.line()) }
  }

  var allowed = Set<Latch>()
  for at, gate in gates {
    posts: List<Point> = if is_held[at] { [gate.post] } else { fencing.latch_posts(gate) }

    // A held gate is latched where this open one last was, so it could be folded on either side.
    if not posts.has(gate.post) { continue }
    for post in posts {
      latch = Latch { gate: at, post }
      if not intruding.has(latch) { allowed.add(latch) }
    }
  }

  Leeway { is_held, allowed, splitting }
}

// The positions that a gate may have while the group walks.
pub fn Leeway.for_drive(self) -> Set<Latch> { @allowed.difference(@splitting) }
