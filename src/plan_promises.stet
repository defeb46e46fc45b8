// What's promised of a plan. These only define terms for claims, and are never run.
part of plan

// All that's promised of a plan, while the yard is as it was when that was made.
pub spec fn Plan.is_sound_for(self, yard: Yard) -> Bool {
  @is_workable_in(yard) and @is_within_limit(yard)
}

// All of that which has nothing to do with names.
pub spec fn Plan.is_workable_in(self, yard: Yard) -> Bool {
  are_positions(yard, yard.layout.gates, @during)
    and are_positions(yard, @during, @after)
    and keeps_apart(yard, @during, @after)
    and keeps_others_in(yard, @mover, @during, @after)
    and @mover < yard.homes.size
    and opens_way(yard, @during, yard.homes[@mover], @goal)
    and @route.is_wide_enough(yard.ground.grid)
    and not spaces.can_walk(yard.ground.passages, @after, @goal, outside)
}

// The named pens that the group can walk to afterward have room for it between them, unless there
// are none or one has no limit.
pub spec fn Plan.is_within_limit(self, yard: Yard) -> Bool {
  pens = @pens_in_reach(yard)
  pens.size == 0
    or pens.any(pen => pen.limit is none)
    or yard.layout.groups[@mover].head <= pens.sum(pen => Int(pen.limit else 0))
}

pub spec fn Plan.pens_in_reach(self, yard: Yard) -> List<Pen> {
  range_list(0, yard.pen_areas.size)
    .filter(at => spaces.can_walk(yard.ground.passages, @after, @goal, yard.pen_areas[at]))
    .map(at => yard.layout.pens[at])
}

// Each gate has only swung from where it was, to a post of its own, and is clear of the others.
pub spec fn are_positions(yard: Yard, was: [Gate], gates: [Gate]) -> Bool {
  gates.size == was.size
    and can_stand(gates, yard.latch_posts)
    and every at, gate in gates { gate.is_position_of(was[at]) }
}

// In `gates`, each gate that the plan never swings is where it was. The others may be anywhere.
pub spec fn leaves_the_rest(before: [Gate], during: [Gate], after: [Gate], gates: [Gate]) -> Bool {
  before.size == during.size == after.size == gates.size and every at in 0..before.size {
    if during[at] == before[at] and after[at] == before[at] { gates[at] == before[at] }
  }
}

// No two groups can meet, whatever becomes of the gates that the plan swings.
pub spec fn keeps_apart(yard: Yard, during: [Gate], after: [Gate]) -> Bool {
  every gates: List<Gate> {
    if leaves_the_rest(yard.layout.gates, during, after, gates) {
      spaces.are_apart(yard.ground.passages, gates, yard.homes)
    }
  }
}

// Nor can any group but the one that's moving get out of the yard.
pub spec fn keeps_others_in(yard: Yard, mover: Size, during: [Gate], after: [Gate]) -> Bool {
  every gates: List<Gate> {
    if leaves_the_rest(yard.layout.gates, during, after, gates) {
      every group, home in yard.homes {
        group == mover or not spaces.can_walk(yard.ground.passages, gates, home, outside)
      }
    }
  }
}

// Wherever in its space an animal stands, it can walk to the goal once the gates are set.
pub spec fn opens_way(yard: Yard, during: [Gate], home: Size, goal: Size) -> Bool {
  every area in 0..yard.ground.area_count() {
    if spaces.can_walk(yard.ground.passages, yard.layout.gates, home, area) {
      spaces.can_walk(yard.ground.passages, during, area, goal)
    }
  }
}
