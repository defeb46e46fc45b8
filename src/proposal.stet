// Searches for a move's route and its gates. Nothing here is proved, so plan.stet checks what it
// finds.
import ./enclosure
import ./gate { Gate }
import ./geometry { Point }
import ./ground { outside }
import ./leeway { Leeway }
import ./refusal { Refusal }
import ./route { Route }
import ./sealing
import ./spaces
import ./yard { Yard }

// The gates while the group walks, and once it's shut in.
pub data Proposal { route: Route, during: List<Gate>, after: List<Gate> }

// Fails with a Refusal if it finds no move. Names and limits have no say in it.
pub fn Proposal.new(yard: Yard, mover: Size, destination: Point) -> Proposal {
  ground = yard.ground
  occupants = yard.occupants()
  goal = ground.area_at(destination)
  if yard.why_not_in_pen(destination) is some(reason) { fail Refusal.not_in_pen(reason) }
  if occupants[goal] is some(other) and other != mover {
    fail Refusal.occupied(yard.layout.groups[other])
  }

  leeway = Leeway(yard, mover)
  (way, during) = find_drive(yard, mover, leeway, destination)
  after = sealing.seal(ground, during, leeway.allowed, Set.of([goal]))

  new_space = ground.space_around(goal, after)
  if new_space[outside] { fail Refusal.cannot_shut_in }
  if new_space == occupants.map(occupant => occupant == mover) { fail Refusal.already_there }

  // This comes last, since the gap is only blamed if it's all that stops the move.
  if way.first_pinch(ground.grid) is some(post) { fail Refusal.too_narrow(post) }
  Proposal { route: way, during, after }
}

// The cheapest route and the gates for it. If those leave a way out of the yard, it looks for a
// route that can be fenced in.
fn find_drive(yard: Yard, mover: Size, leeway: Leeway, destination: Point) -> (Route, List<Gate>) {
  goal = yard.ground.area_at(destination)
  start = yard.layout.groups[mover].spot
  var way = route.find(yard, leeway.is_held, start, destination)
    else fail why_no_route(yard, mover, destination)
  var during = gates_for_drive(yard, mover, leeway, way)
  if yard.ground.space_around(goal, during)[outside]
      and enclosure.find(yard, leeway, start, destination) is some(needed) {
    way = route.find(yard, leeway.is_held, start, destination, needed)
      else panic("an enclosure has a way through it")
    during = gates_for_drive(yard, mover, leeway, way)

    // With a free choice of positions, sealing leaves less ground open, but it may give up.
    if yard.ground.space_around(goal, during)[outside] {
      during = gates_for_drive(yard, mover, leeway, way, needed)
    }
  }

  (way, during)
}

fn gates_for_drive(
  yard: Yard,
  mover: Size,
  leeway: Leeway,
  way: Route,
  favored: Set<spaces.Latch> = Set(),
) -> List<Gate> {
  var walked = Set.of(way.patches.map(patch => yard.ground.areas[patch]))
  for area, occupant in yard.occupants() {
    if occupant == mover { walked.add(area) }
  }

  out_of_the_way = leeway.for_drive().difference(Set.of(way.barring.keys()))
  sealing.seal(yard.ground, yard.layout.gates, out_of_the_way, walked, favored: favored)
}

fn why_no_route(yard: Yard, mover: Size, destination: Point) -> Refusal {
  way = route.through_fewest_groups(yard, mover, destination) else return :no_way
  occupants = yard.occupants()
  for patch in way.patches {
    if occupants[yard.ground.areas[patch]] is some(other) and other != mover {
      return :blocked_by(yard.layout.groups[other])
    }
  }

  :no_way
}
