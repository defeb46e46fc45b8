// Plans a move. The manager sets the gates, drives the group, and then shuts it in.
import ./gate { Gate }
import ./geometry { Line, Point }
import ./ground { outside }
import ./group { Group }
import ./leeway { Leeway }
import ./route { Route }
import ./sealing
import ./spaces
import ./yard { Yard }

// Why no move is offered.
pub type Refusal =
  | on_fence
  | outside_yard
  | occupied(Group)
  | already_there
  | blocked_by(Group)
  | no_way
  | cannot_shut_in

pub Refusal is Shown {
  fn text(self) -> Text {
    match self {
      :on_fence => "Pick a spot that's clear of the fences, and of where a gate can latch."
      :outside_yard => "That's outside the fences."
      :occupied(group) => "Group {group.name()} is there."
      :already_there => "They're already there."
      :blocked_by(group) => "Group {group.name()} is in the way. Move them first."
      :no_way => "No gates lead there from inside the yard."
      :cannot_shut_in => "The gates couldn't shut them in there."
    }
  }
}

// Each list has one position for each gate of the yard, in the yard's order.
pub type Plan {
  pub readonly mover: Size,
  pub readonly destination: Point,
  pub readonly route: Route,
  // The gates while the group walks.
  pub readonly during: List<Gate>,
  // The gates once it's shut in.
  pub readonly after: List<Gate>,
}

// `mover` is the index of a group.
pub fn Plan.new(yard: Yard, mover: Size, destination: Point) -> Plan {
  claim if succeeds { result.mover == mover and result.destination == destination }
  claim if succeeds {
    result.during.size == result.after.size == yard.layout.gates.size
  }

  // No two groups can meet, whatever becomes of the gates that the plan swings.
  claim if succeeds {
    every gates: List<Gate> {
      if leaves_the_rest(yard.layout.gates, result.during, result.after, gates) {
        spaces.are_apart(yard.ground.passages, gates, yard.homes)
      }
    }
  }

  (route, during, after) = propose(yard, mover, destination)
  if not is_safe(yard, during, after) { panic("a plan would let two groups meet") }
  Plan { mover, destination, route, during, after }
}

// For each area, whether it's in the group's space before the move.
pub fn Plan.origin(self, yard: Yard) -> List<Bool> {
  yard.ground.space_around(yard.homes[@mover], yard.layout.gates)
}

// The same, after the move.
pub fn Plan.target(self, yard: Yard) -> List<Bool> {
  yard.ground.space_around(yard.ground.area_at(@destination), @after)
}

// Returns the yard as it is after the move. `yard` is the one that the plan was made for.
pub fn Plan.carried_out(self, yard: Yard) -> Yard {
  // Every group keeps its name and its head count, and only the chosen one goes anywhere.
  claim if succeeds {
    result.layout.groups.size == yard.layout.groups.size and every at, was in yard.layout.groups {
      result.layout.groups[at]
        == Group { ..was, spot: if at == @mover { @destination } else { was.spot } }
    }
  }

  var layout = copy yard.layout
  layout.gates = @after
  layout.groups[@mover].spot = @destination
  Yard(layout)
}

fn propose(yard: Yard, mover: Size, destination: Point) -> (Route, List<Gate>, List<Gate>) {
  ground = yard.ground
  occupants = yard.occupants()
  goal = ground.area_at(destination)
  if is_on_a_line(yard, destination) { fail Refusal.on_fence }
  if goal == outside { fail Refusal.outside_yard }
  if occupants[goal] is some(other) and other != mover {
    fail Refusal.occupied(yard.layout.groups[other])
  }

  leeway = Leeway(yard, mover)
  start = yard.layout.groups[mover].spot
  way = route.find(yard, leeway.is_held, start, destination)
    else fail why_no_route(yard, mover, destination)

  var walked = Set.of(way.patches.map(patch => ground.areas[patch]))
  for area, occupant in occupants {
    if occupant == mover { walked.add(area) }
  }

  out_of_the_way =
    leeway.allowed.difference(leeway.splitting).difference(Set.of(way.barring.keys()))
  during = sealing.seal(ground, yard.layout.gates, out_of_the_way, walked)
  after = sealing.seal(ground, during, leeway.allowed, Set.of([goal]))

  new_space = ground.space_around(goal, after)
  if new_space[outside] { fail Refusal.cannot_shut_in }
  if new_space == occupants.map(occupant => occupant == mover) { fail Refusal.already_there }
  (way, during, after)
}

fn is_on_a_line(yard: Yard, point: Point) -> Bool {
  for at, gate in yard.layout.gates {
    if yard.latch_posts[at].any(post => Line(gate.hinge, post).has(point)) { return true }
  }

  yard.layout.fences.any(fence => fence.has(point))
}

fn why_no_route(yard: Yard, mover: Size, destination: Point) -> Refusal {
  none_held = List.filled(yard.layout.gates.size, false)
  way = route.find(yard, none_held, yard.layout.groups[mover].spot, destination) else return :no_way
  occupants = yard.occupants()
  for patch in way.patches {
    if occupants[yard.ground.areas[patch]] is some(other) and other != mover {
      return :blocked_by(yard.layout.groups[other])
    }
  }

  :no_way
}

// In `gates`, each gate that the plan never swings is where it was. The others may be anywhere.
pub spec fn leaves_the_rest(before: [Gate], during: [Gate], after: [Gate], gates: [Gate]) -> Bool {
  before.size == during.size == after.size == gates.size and every at in 0..before.size {
    if during[at] == before[at] and after[at] == before[at] { gates[at] == before[at] }
  }
}

// Tries the worst moment of a move, when every gate that it swings is unlatched.
fn is_safe(yard: Yard, during: [Gate], after: [Gate]) -> Bool {
  require during.size == after.size == yard.layout.gates.size
  claim if result {
    every gates: List<Gate> {
      if leaves_the_rest(yard.layout.gates, during, after, gates) {
        spaces.are_apart(yard.ground.passages, gates, yard.homes)
      }
    }
  }

  before = yard.layout.gates
  loosest = List.filled_by(before.size, at => {
    if during[at] == before[at] and after[at] == before[at] {
      before[at]
    } else {
      before[at].opened()
    }
  })

  if yard.ground.find_meeting(loosest, yard.homes) is not none { return false }

  prove every gates: List<Gate> {
    if leaves_the_rest(before, during, after, gates) {
      spaces.are_apart(yard.ground.passages, gates, yard.homes)
    }
  } by {
    spaces.latching_keeps_apart(yard.ground.passages, loosest, gates, yard.homes)
  }

  true
}
