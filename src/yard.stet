// A layout that has been checked, together with what's worked out from it. Every edit, move and
// saved file comes in through `Yard.new`.
import ./gate { Fencing, Gate, latched_lines }
import ./geometry { Point }
import ./ground { Ground, outside }
import ./group { Group }
import ./layout { Layout }
import ./spaces

// Why a layout couldn't stand. A gate is named by its number.
pub type Problem =
  | number_used_twice(gate: Size)
  | post_out_of_reach(gate: Size)
  | gates_collide(gate: Size, other: Size)
  | name_used_twice(Group)
  | on_fence(Group)
  | not_fenced_in(Group)
  | groups_meet(Group, Group)

pub Problem is Shown {
  fn text(self) -> Text {
    match self {
      :number_used_twice(gate) => "Two gates have the number {gate}."
      :post_out_of_reach(gate) => "Gate {gate} would be cut off from its post."
      :gates_collide(gate, other) => "Gate {gate} would run into gate {other}."
      :name_used_twice(group) => "Two groups have the name {group.name()}."
      :on_fence(group) => "Group {group.name()} would be on a fence or a gate."
      :not_fenced_in(group) => "Group {group.name()} wouldn't be fenced in."
      :groups_meet(one, other) => "Groups {one.name()} and {other.name()} would meet."
    }
  }
}

pub type Yard {
  pub readonly layout: Layout,
  pub readonly fencing: Fencing,
  // For each gate, the posts that it can latch to.
  pub readonly latch_posts: List<List<Point>>,
  pub readonly ground: Ground,
  // For each group, the area that its spot is in.
  pub readonly homes: List<Size>,
}
  claim @homes.size == @layout.groups.size
  // No animal can walk to another group.
  claim spaces.are_apart(@ground.passages, @layout.gates, @homes)

pub fn Yard.new(take layout: Layout) -> Yard {
  claim if succeeds { result.layout == old layout }
  claim if succeeds {
    every at, group in result.layout.groups {
      result.homes[at] == result.ground.area_at(group.spot)
    }
  }

  fencing = Fencing { fences: layout.fences, posts: layout.posts() }
  latch_posts = layout.gates.map(gate => fencing.latch_posts(gate))
  check_gates(layout.gates, latch_posts)
  ground = Ground(layout.fences, layout.gates, latch_posts)
  check_groups(layout, ground)

  homes = layout.groups.map(group => ground.area_at(group.spot))
  if ground.find_meeting(layout.gates, homes) is some((one, other)) {
    fail Problem.groups_meet(layout.groups[one], layout.groups[other])
  }

  Yard { layout, fencing, latch_posts, ground, homes }
}

fn check_gates(gates: [Gate], latch_posts: [List<Point>]) {
  for at, gate in gates {
    if not latch_posts[at].has(gate.post) { fail Problem.post_out_of_reach(gate.number) }
    for other in gates[..at] {
      if other.number == gate.number { fail Problem.number_used_twice(gate.number) }
      if gate.collides(other) { fail Problem.gates_collide(gate.number, other.number) }
    }
  }
}

fn check_groups(layout: Layout, ground: Ground) {
  walls = layout.fences + latched_lines(layout.gates)
  space_of = ground.spaces(layout.gates)
  for at, group in layout.groups {
    if layout.groups[..at].any(other => other.number == group.number) {
      fail Problem.name_used_twice(group)
    }

    if walls.any(wall => wall.has(group.spot)) { fail Problem.on_fence(group) }
    if space_of[ground.area_at(group.spot)] == space_of[outside] {
      fail Problem.not_fenced_in(group)
    }
  }
}

// For each area, the index of the group that can walk there, if any.
pub fn Yard.occupants(self) -> List<Size?> {
  space_of = @ground.spaces(@layout.gates)
  var by_space = Map<Size, Size>()
  for group, home in @homes { by_space[space_of[home]] = group }
  space_of.map(space => by_space.get(space))
}

pub fn Yard.group_at(self, point: Point) -> Size? { @occupants()[@ground.area_at(point)] }

// Returns the yard with one gate in the next position that it may take: each of its posts in turn,
// and then open.
pub fn Yard.swung(self, at: Size) -> Yard {
  gate = @layout.gates[at]

  // The gate is unlatched on its way to any position.
  var swinging = copy @layout.gates
  swinging[at] = gate.opened()
  if @ground.find_meeting(swinging, @homes) is some((one, other)) {
    fail Problem.groups_meet(@layout.groups[one], @layout.groups[other])
  }

  positions = @latch_posts[at].map(post => gate.latched_to(post)) + [gate.opened()]
  current = positions.find(gate) else panic("a gate's post is one that it can latch to")
  others = positions[current + 1..] + positions[..current]
  for position in others[..others.size - 1] {
    return @with_gate(at, position) catch _ { continue }
  }

  // If the last is refused too, its reason is the one that's given.
  @with_gate(at, others[others.size - 1])
}

fn Yard.with_gate(self, at: Size, gate: Gate) -> Yard {
  var layout = copy @layout
  layout.gates[at] = gate
  Yard(layout)
}
