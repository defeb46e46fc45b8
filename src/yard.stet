// A layout that has been checked, together with what's worked out from it. Every edit, move and
// saved file comes in through `Yard.new`.
import ./gate { Fencing, Gate }
import ./geometry { Point }
import ./ground { Ground }
import ./layout { Layout }

// Why a layout couldn't stand. A gate is named by its number.
pub type Problem =
  | number_used_twice(gate: Size)
  | post_out_of_reach(gate: Size)
  | gates_collide(gate: Size, other: Size)

pub Problem is Shown {
  fn text(self) -> Text {
    match self {
      :number_used_twice(gate) => "Two gates have the number {gate}."
      :post_out_of_reach(gate) => "Gate {gate} would be cut off from its post."
      :gates_collide(gate, other) => "Gate {gate} would run into gate {other}."
    }
  }
}

pub type Yard {
  pub readonly layout: Layout,
  pub readonly fencing: Fencing,
  // For each gate, the posts that it can latch to.
  pub readonly latch_posts: List<List<Point>>,
  pub readonly ground: Ground,
}

pub fn Yard.new(take layout: Layout) -> Yard {
  claim if succeeds { result.layout == old layout }

  fencing = Fencing { fences: layout.fences, posts: layout.posts() }
  latch_posts = layout.gates.map(gate => fencing.latch_posts(gate))
  check_gates(layout.gates, latch_posts)
  ground = Ground(layout.fences, layout.gates, latch_posts)
  Yard { layout, fencing, latch_posts, ground }
}

fn check_gates(gates: [Gate], latch_posts: [List<Point>]) {
  for at, gate in gates {
    if not latch_posts[at].has(gate.post) { fail Problem.post_out_of_reach(gate.number) }
    for other in gates[..at] {
      if other.number == gate.number { fail Problem.number_used_twice(gate.number) }
      if not gate.is_open and not other.is_open and gate.line().collides(other.line()) {
        fail Problem.gates_collide(gate.number, other.number)
      }
    }
  }
}

// Returns the yard with one gate in the next position that it may take: each of its posts in turn,
// and then open.
pub fn Yard.swung(self, at: Size) -> Yard {
  gate = @layout.gates[at]
  positions = @latch_posts[at].map(post => gate.latched_to(post)) + [gate.opened()]
  current = positions.find(gate) else panic("a gate's post is one that it can latch to")
  others = positions[current + 1..] + positions[..current]
  for position in others[..others.size - 1] {
    return @with_gate(at, position) catch _ { continue }
  }

  // If the last is refused too, its reason is the one that's given.
  @with_gate(at, others[others.size - 1])
}

fn Yard.with_gate(self, at: Size, gate: Gate) -> Yard {
  var layout = copy @layout
  layout.gates[at] = gate
  Yard(layout)
}
