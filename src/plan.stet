// Plans a move. The manager sets the gates, drives the group, and then shuts it in.
import ./gate { Gate }
import ./geometry { Point }
import ./ground { outside }
import ./group { Group }
import ./layout { Layout }
import ./pen { Pen, exceeded_limit }
import ./proposal { Proposal }
import ./refusal { Refusal }
import ./route { Route }
import ./spaces
import ./yard { Yard, can_stand, check_gates }

// Each list has one position for each gate of the yard, in the yard's order.
pub type Plan {
  pub readonly mover: Size,
  pub readonly destination: Point,
  // The area that the destination is in.
  pub readonly goal: Size,
  pub readonly route: Route,
  // The gates while the group walks.
  pub readonly during: List<Gate>,
  // The gates once it's shut in.
  pub readonly after: List<Gate>,
}

// All that's promised of a plan, while the yard is as it was when that was made.
pub spec fn Plan.is_sound_for(self, yard: Yard) -> Bool {
  @is_workable_in(yard) and @is_within_limit(yard)
}

// All of that which has nothing to do with names.
pub spec fn Plan.is_workable_in(self, yard: Yard) -> Bool {
  are_positions(yard, yard.layout.gates, @during)
    and are_positions(yard, @during, @after)
    and keeps_apart(yard, @during, @after)
    and keeps_others_in(yard, @mover, @during, @after)
    and @mover < yard.homes.size
    and opens_way(yard, @during, yard.homes[@mover], @goal)
    and @route.is_wide_enough(yard.ground.grid)
    and not spaces.can_walk(yard.ground.passages, @after, @goal, outside)
}

// The named pens that the group can walk to afterward have room for it between them, unless there
// are none or one has no limit.
pub spec fn Plan.is_within_limit(self, yard: Yard) -> Bool {
  pens = @pens_in_reach(yard)
  pens.size == 0
    or pens.any(pen => pen.limit is none)
    or yard.layout.groups[@mover].head <= pens.sum(pen => Int(pen.limit else 0))
}

pub spec fn Plan.pens_in_reach(self, yard: Yard) -> List<Pen> {
  range_list(0, yard.pen_areas.size)
    .filter(at => spaces.can_walk(yard.ground.passages, @after, @goal, yard.pen_areas[at]))
    .map(at => yard.layout.pens[at])
}

// Each gate has only swung from where it was, to a post of its own, and is clear of the others.
pub spec fn are_positions(yard: Yard, was: [Gate], gates: [Gate]) -> Bool {
  gates.size == was.size
    and can_stand(gates, yard.latch_posts)
    and every at, gate in gates { gate.is_position_of(was[at]) }
}

// No two groups can meet, whatever becomes of the gates that the plan swings.
pub spec fn keeps_apart(yard: Yard, during: [Gate], after: [Gate]) -> Bool {
  every gates: List<Gate> {
    if leaves_the_rest(yard.layout.gates, during, after, gates) {
      spaces.are_apart(yard.ground.passages, gates, yard.homes)
    }
  }
}

// Nor can any group but the one that's moving get out of the yard.
pub spec fn keeps_others_in(yard: Yard, mover: Size, during: [Gate], after: [Gate]) -> Bool {
  every gates: List<Gate> {
    if leaves_the_rest(yard.layout.gates, during, after, gates) {
      every group, home in yard.homes {
        group == mover or not spaces.can_walk(yard.ground.passages, gates, home, outside)
      }
    }
  }
}

// Wherever in its space an animal stands, it can walk to the goal once the gates are set.
pub spec fn opens_way(yard: Yard, during: [Gate], home: Size, goal: Size) -> Bool {
  every area in 0..yard.ground.area_count() {
    if spaces.can_walk(yard.ground.passages, yard.layout.gates, home, area) {
      spaces.can_walk(yard.ground.passages, during, area, goal)
    }
  }
}

// `mover` is the index of a group.
pub fn Plan.new(yard: Yard, mover: Size, destination: Point) -> Plan {
  claim if succeeds { result.mover == mover and result.destination == destination }
  claim if succeeds { result.goal == yard.ground.area_at(destination) }
  claim if succeeds {
    result.during.size == result.after.size == yard.layout.gates.size
  }

  claim if succeeds { result.is_sound_for(yard) }

  Proposal { route, during, after } = take Proposal(yard, mover, destination)
  plan = Plan { mover, destination, goal: yard.ground.area_at(destination), route, during, after }
  if plan.find_flaw(yard) is some(flaw) { panic("a plan has a flaw: {flaw}") }

  // Names come into it only now, so they sway no route or gate, and hide no other refusal.
  plan.check_limit(yard)
  plan
}

fn Plan.check_limit(self, yard: Yard) {
  claim succeeds == @is_within_limit(yard)

  pens = @target_pens(yard)
  if exceeded_limit(pens, yard.layout.groups[@mover].head) is some(limit) {
    fail Refusal.over_limit(pen.title(pens) else panic("a space with a limit has a name"), limit)
  }
}

// For each area, whether it's in the group's space before the move.
pub fn Plan.origin(self, yard: Yard) -> List<Bool> {
  yard.ground.space_around(yard.homes[@mover], yard.layout.gates)
}

// The same, after the move.
pub fn Plan.target(self, yard: Yard) -> List<Bool> { yard.ground.space_around(@goal, @after) }

// The named pens in that space, oldest first.
pub fn Plan.target_pens(self, yard: Yard) -> List<Pen> {
  claim result == @pens_in_reach(yard)

  target = @target(yard)
  pens = yard.pens_where(area => target[area])

  // A pen is in the target just when the group can walk to it.
  prove every area in yard.pen_areas {
    area < target.size
      and target[area] == spaces.can_walk(yard.ground.passages, @after, @goal, area)
  }

  // So either test picks the same pens.
  proof filter_same(
    range_list(0, yard.pen_areas.size),
    at => target[yard.pen_areas[at]],
    at => spaces.can_walk(yard.ground.passages, @after, @goal, yard.pen_areas[at]),
  )
  pens
}

// Returns the yard as it is after the move.
pub fn Plan.carried_out(self, yard: Yard) -> Yard {
  proved require @is_sound_for(yard)

  // Every group keeps its name and its head count, and only the chosen one goes anywhere.
  claim if succeeds {
    result.layout.groups.size == yard.layout.groups.size and every at, was in yard.layout.groups {
      result.layout.groups[at]
        == Group { ..was, spot: if at == @mover { @destination } else { was.spot } }
    }
  }

  // The gates end where the plan left them, and no fence or post has changed.
  claim if succeeds {
    result.layout == Layout { ..yard.layout, gates: @after, groups: result.layout.groups }
  }

  claim if succeeds { result.fencing == yard.fencing }

  var layout = copy yard.layout
  layout.gates = @after
  layout.groups[@mover].spot = @destination
  prove layout.gates.map(gate => gate.hinge) == yard.layout.gates.map(gate => gate.hinge)
  Yard(layout)
}

// What only a bug in proposal.stet could cause.
type Flaw =
  | impossible_position
  | groups_could_meet
  | others_could_leave
  | way_is_barred
  | way_is_too_narrow
  | not_shut_in

fn Plan.find_flaw(self, yard: Yard) -> Flaw? {
  claim if result is none { @is_workable_in(yard) }

  if not can_be_set(yard, yard.layout.gates, @during) { return :impossible_position }
  if not can_be_set(yard, @during, @after) { return :impossible_position }
  if not is_safe(yard, @during, @after) { return :groups_could_meet }
  if not are_others_in(yard, @mover, @during, @after) { return :others_could_leave }
  if not is_way_open(yard, @during, yard.homes[@mover], @goal) { return :way_is_barred }
  if @route.barring.any((latch, _) => latch.is_set(@during)) { return :way_is_barred }
  if @route.first_pinch(yard.ground.grid) is not none { return :way_is_too_narrow }

  space_of = yard.ground.spaces(@after)
  if space_of[@goal] == space_of[outside] { :not_shut_in } else { none }
}

fn can_be_set(yard: Yard, was: [Gate], gates: [Gate]) -> Bool {
  claim if result { are_positions(yard, was, gates) }

  if gates.size != was.size { return false }
  check_gates(gates, yard.latch_posts) catch _ { return false }
  every at, gate in gates { gate.is_position_of(was[at]) }
}

fn is_way_open(yard: Yard, during: [Gate], home: Size, goal: Size) -> Bool {
  claim if result { opens_way(yard, during, home, goal) }

  (space_before, space_during) = (yard.ground.spaces(yard.layout.gates), yard.ground.spaces(during))
  (start, end) = (space_before[home], space_during[goal])
  every area, space in space_before { space != start or space_during[area] == end }
}

// In `gates`, each gate that the plan never swings is where it was. The others may be anywhere.
pub spec fn leaves_the_rest(before: [Gate], during: [Gate], after: [Gate], gates: [Gate]) -> Bool {
  before.size == during.size == after.size == gates.size and every at in 0..before.size {
    if during[at] == before[at] and after[at] == before[at] { gates[at] == before[at] }
  }
}

// The worst moment of a move, when every gate that it swings is unlatched.
fn loosest(before: [Gate], during: [Gate], after: [Gate]) -> List<Gate> {
  require before.size == during.size == after.size
  claim result.size == before.size and every at, gate in result {
    gate.is_open or (gate == before[at] and during[at] == before[at] and after[at] == before[at])
  }

  List.filled_by(before.size, at => {
    if during[at] == before[at] and after[at] == before[at] {
      before[at]
    } else {
      before[at].opened()
    }
  })
}

fn is_safe(yard: Yard, during: [Gate], after: [Gate]) -> Bool {
  require during.size == after.size == yard.layout.gates.size
  claim if result { keeps_apart(yard, during, after) }

  before = yard.layout.gates
  loose = loosest(before, during, after)
  if yard.ground.find_meeting(loose, yard.homes) is not none { return false }

  prove every gates: List<Gate> {
    if leaves_the_rest(before, during, after, gates) {
      spaces.are_apart(yard.ground.passages, gates, yard.homes)
    }
  } by {
    spaces.latching_adds_no_walk(yard.ground.passages, loose, gates)
  }

  true
}

fn are_others_in(yard: Yard, mover: Size, during: [Gate], after: [Gate]) -> Bool {
  require during.size == after.size == yard.layout.gates.size
  claim if result { keeps_others_in(yard, mover, during, after) }

  before = yard.layout.gates
  loose = loosest(before, during, after)
  space_of = yard.ground.spaces(loose)
  are_in = every group, home in yard.homes { group == mover or space_of[home] != space_of[outside] }
  if not are_in { return false }

  prove every gates: List<Gate> {
    if leaves_the_rest(before, during, after, gates) {
      every group, home in yard.homes {
        group == mover or not spaces.can_walk(yard.ground.passages, gates, home, outside)
      }
    }
  } by {
    spaces.latching_adds_no_walk(yard.ground.passages, loose, gates)
  }

  true
}
