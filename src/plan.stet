// Plans a move. The manager sets the gates, drives the group, and then shuts it in.
//
// A Plan is a proposal that has passed the checks in plan_checks.stet, which are proved to keep the
// promises in plan_promises.stet.
part plan_checks, plan_promises

import ./gate { Gate }
import ./geometry { Point }
import ./ground { outside }
import ./group { Group }
import ./layout { Layout }
import ./pen { Pen, exceeded_limit }
import ./proposal { Proposal }
import ./refusal { Refusal }
import ./route { Route }
import ./spaces
import ./yard { Yard, can_stand, check_gates }

// Each list has one position for each gate of the yard, in the yard's order.
pub type Plan {
  pub readonly mover: Size,
  pub readonly destination: Point,
  // The area that the destination is in.
  pub readonly goal: Size,
  pub readonly route: Route,
  // The gates while the group walks.
  pub readonly during: List<Gate>,
  // The gates once it's shut in.
  pub readonly after: List<Gate>,
}

// `mover` is the index of a group.
pub fn Plan.new(yard: Yard, mover: Size, destination: Point) -> Plan {
  claim if succeeds { result.mover == mover and result.destination == destination }
  claim if succeeds { result.goal == yard.ground.area_at(destination) }
  claim if succeeds {
    result.during.size == result.after.size == yard.layout.gates.size
  }

  claim if succeeds { result.is_sound_for(yard) }

  Proposal { route, during, after } = take Proposal(yard, mover, destination)
  plan = Plan { mover, destination, goal: yard.ground.area_at(destination), route, during, after }
  if plan.find_flaw(yard) is some(flaw) { panic("a plan has a flaw: {flaw}") }

  // Names come into it only now, so they sway no route or gate, and hide no other refusal.
  plan.check_limit(yard)
  plan
}

// For each area, whether it's in the group's space before the move.
pub fn Plan.origin(self, yard: Yard) -> List<Bool> {
  yard.ground.space_around(yard.homes[@mover], yard.layout.gates)
}

// The same, after the move.
pub fn Plan.target(self, yard: Yard) -> List<Bool> { yard.ground.space_around(@goal, @after) }

// The named pens in that space, oldest first.
pub fn Plan.target_pens(self, yard: Yard) -> List<Pen> {
  claim result == @pens_in_reach(yard)

  target = @target(yard)
  pens = yard.pens_where(area => target[area])

  // A pen is in the target just when the group can walk to it.
  prove every area in yard.pen_areas {
    area < target.size
      and target[area] == spaces.can_walk(yard.ground.passages, @after, @goal, area)
  }

  // So either test picks the same pens.
  proof filter_same(
    range_list(0, yard.pen_areas.size),
    at => target[yard.pen_areas[at]],
    at => spaces.can_walk(yard.ground.passages, @after, @goal, yard.pen_areas[at]),
  )
  pens
}

// Returns the yard as it is after the move.
pub fn Plan.carried_out(self, yard: Yard) -> Yard {
  proved require @is_sound_for(yard)

  // Every group keeps its name and its head count, and only the chosen one goes anywhere.
  claim if succeeds {
    result.layout.groups.size == yard.layout.groups.size and every at, was in yard.layout.groups {
      result.layout.groups[at]
        == Group { ..was, spot: if at == @mover { @destination } else { was.spot } }
    }
  }

  // The gates end where the plan left them, and no fence or post has changed.
  claim if succeeds {
    result.layout == Layout { ..yard.layout, gates: @after, groups: result.layout.groups }
  }

  claim if succeeds { result.fencing == yard.fencing }

  var layout = copy yard.layout
  layout.gates = @after
  layout.groups[@mover].spot = @destination
  prove layout.gates.map(gate => gate.hinge) == yard.layout.gates.map(gate => gate.hinge)
  Yard(layout)
}
