// A layout that has been checked, together with what's worked out from it. Every edit, move and
// saved file comes in through `Yard.new`.
import ./gate { Fencing, Gate, latched_lines }
import ./geometry { Line, Point }
import ./ground { Ground, outside }
import ./group { Group }
import ./layout { Layout }
import ./pen { Name, Pen }
import ./spaces

// Why a layout couldn't stand. A gate is named by its number.
pub type Problem =
  | number_used_twice(gate: Size)
  | post_out_of_reach(gate: Size)
  | gates_collide(gate: Size, other: Size)
  | name_used_twice(Group)
  | on_fence(Group)
  | not_fenced_in(Group)
  | groups_meet(Group, Group)
  | pen_name_taken(Name)
  | pen_name_on_fence(Name)
  | pen_not_fenced_in(Name)
  | pens_joined(Name, Name)

pub Problem is Shown {
  fn text(self) -> Text {
    match self {
      :number_used_twice(gate) => "Two gates have the number {gate}."
      :post_out_of_reach(gate) => "Gate {gate} would be cut off from its post."
      :gates_collide(gate, other) => "Gate {gate} would run into gate {other}."
      :name_used_twice(group) => "Two groups have the name {group.name()}."
      :on_fence(group) => "Group {group.name()} would be on a fence or a gate."
      :not_fenced_in(group) => "Group {group.name()} wouldn't be fenced in."
      :groups_meet(one, other) => "Groups {one.name()} and {other.name()} would meet."
      :pen_name_taken(name) => "Pen {name} already has that name."
      :pen_name_on_fence(name) => "Pen {name}'s name would be on a fence or a gate."
      :pen_not_fenced_in(name) => "Pen {name} wouldn't be fenced in."
      :pens_joined(one, other) => "Pens {one} and {other} would be one pen."
    }
  }
}

// Why a spot can't be named, or be a destination.
pub table NotInPen | message: Str {
  on_fence         | "Pick a spot that's clear of the fences, and of where a gate can latch."
  outside_yard     | "That's outside the fences."
}

pub NotInPen is Shown {
  fn text(self) -> Text { @message }
}

pub type Yard {
  pub readonly layout: Layout,
  pub readonly fencing: Fencing,
  // For each gate, the posts that it can latch to.
  pub readonly latch_posts: List<List<Point>>,
  pub readonly ground: Ground,
  // For each group, the area that its spot is in.
  pub readonly homes: List<Size>,
  // The same for each named pen.
  pub readonly pen_areas: List<Size>,
}
  // What's worked out from the layout is never out of date.
  claim @fencing.fences == @layout.fences and @fencing.posts == @layout.posts()
  claim @latch_posts.size == @layout.gates.size
    and every at, gate in @layout.gates { @latch_posts[at] == @fencing.latch_posts(gate) }
  claim identical(@ground, Ground(@fencing, @layout.gates, @latch_posts))
  claim @homes.size == @layout.groups.size
    and every at, group in @layout.groups { @homes[at] == @ground.area_at(group.spot) }
  claim @pen_areas.size == @layout.pens.size
    and every at, pen in @layout.pens { @pen_areas[at] == @ground.area_at(pen.spot) }
  claim can_stand(@layout.gates, @latch_posts)
  claim are_one_to_one(@layout.pens, @pen_areas)
  // No animal can walk to another group, or out of the yard.
  claim spaces.are_apart(@ground.passages, @layout.gates, @homes)
  claim every home in @homes {
    not spaces.can_walk(@ground.passages, @layout.gates, home, outside)
  }

// Each gate is at one of its own posts, and no two are latched across each other or in one gap.
pub spec fn can_stand(gates: [Gate], latch_posts: [List<Point>]) -> Bool {
  gates.size == latch_posts.size and every at, gate in gates {
    latch_posts[at].has(gate.post) and every other in 0..at { not gate.collides(gates[other]) }
  }
}

// A name means exactly one pen, whatever its capitals, and no pen has two. The outside is no pen.
pub spec fn are_one_to_one(pens: [Pen], areas: [Size]) -> Bool {
  pens.size == areas.size and every at in 0..pens.size {
    areas[at] != outside and every later in at + 1..pens.size {
      areas[later] != areas[at] and not pens[at].name.equals_no_case_ascii(pens[later].name)
    }
  }
}

pub fn Yard.new(take layout: Layout) -> Yard {
  claim if succeeds { result.layout == old layout }

  fencing = Fencing { fences: layout.fences, posts: layout.posts() }
  latch_posts = layout.gates.map(gate => fencing.latch_posts(gate))
  check_gates(layout.gates, latch_posts)
  ground = Ground(fencing, layout.gates, latch_posts)
  homes = layout.groups.map(group => ground.area_at(group.spot))
  check_groups(layout, ground, homes)
  if ground.find_meeting(layout.gates, homes) is some((one, other)) {
    fail Problem.groups_meet(layout.groups[one], layout.groups[other])
  }

  pen_areas = layout.pens.map(pen => ground.area_at(pen.spot))
  check_pens(layout, latch_posts, pen_areas)
  Yard { layout, fencing, latch_posts, ground, homes, pen_areas }
}

pub fn check_gates(gates: [Gate], latch_posts: [List<Point>]) {
  require gates.size == latch_posts.size
  claim if succeeds { can_stand(gates, latch_posts) }

  for at, gate in gates {
    invariant every done in 0..at {
      latch_posts[done].has(gates[done].post)
        and every other in 0..done { not gates[done].collides(gates[other]) }
    }

    if not latch_posts[at].has(gate.post) { fail Problem.post_out_of_reach(gate.number) }
    for index, other in gates[..at] {
      invariant every done in 0..index { not gate.collides(gates[done]) }

      if other.number == gate.number { fail Problem.number_used_twice(gate.number) }
      if gate.collides(other) { fail Problem.gates_collide(gate.number, other.number) }
    }
  }
}

fn check_groups(layout: Layout, ground: Ground, homes: [Size]) {
  require homes.size == layout.groups.size
  claim if succeeds {
    every home in homes {
      not spaces.can_walk(ground.passages, layout.gates, home, outside)
    }
  }

  walls = layout.fences + latched_lines(layout.gates)
  space_of = ground.spaces(layout.gates)
  for at, group in layout.groups {
    if layout.groups[..at].any(other => other.number == group.number) {
      fail Problem.name_used_twice(group)
    }

    if walls.any(wall => wall.has(group.spot)) { fail Problem.on_fence(group) }
    if space_of[homes[at]] == space_of[outside] { fail Problem.not_fenced_in(group) }
  }
}

// Fails with the problem of the oldest name that has one.
fn check_pens(layout: Layout, latch_posts: [List<Point>], areas: [Size]) {
  require areas.size == layout.pens.size
  claim if succeeds { are_one_to_one(layout.pens, areas) }

  pens = layout.pens
  bounds = layout.fences + latch_lines(layout.gates, latch_posts)
  is_on_fence = pens.map(pen => bounds.any(line => line.has(pen.spot)))
  for at, pen in pens {
    invariant every done in 0..at {
      not is_on_fence[done] and areas[done] != outside and every later in done + 1..pens.size {
        not pens[done].is_called(pens[later].name)
          and (areas[later] != areas[done] or is_on_fence[later])
      }
    }

    if is_on_fence[at] { fail Problem.pen_name_on_fence(pen.name) }
    if areas[at] == outside { fail Problem.pen_not_fenced_in(pen.name) }
    for later in at + 1..pens.size {
      if pen.is_called(pens[later].name) { fail Problem.pen_name_taken(pen.name) }

      // A name that's on a line isn't in the pen beside it, and is refused in its turn.
      if areas[later] == areas[at] and not is_on_fence[later] {
        fail Problem.pens_joined(pen.name, pens[later].name)
      }
    }
  }
}

// Every line where a gate can latch.
pub fn latch_lines(gates: [Gate], latch_posts: [List<Point>]) -> List<Line> {
  var lines = List<Line>()
  for at, gate in gates {
    lines.append(latch_posts[at].map(post => Line(gate.hinge, post)))
  }

  lines
}

// Whether the point is on a fence, or on a line where a gate can latch.
fn Yard.is_on_a_line(self, point: Point) -> Bool {
  (@layout.fences + latch_lines(@layout.gates, @latch_posts)).any(line => line.has(point))
}

pub fn Yard.why_not_in_pen(self, spot: Point) -> NotInPen? {
  if @is_on_a_line(spot) { return :on_fence }
  if @ground.area_at(spot) == outside { :outside_yard } else { none }
}

// For each area, the index of the group that can walk there, if any.
pub fn Yard.occupants(self) -> List<Size?> {
  space_of = @ground.spaces(@layout.gates)
  var by_space = Map<Size, Size>()
  for group, home in @homes { by_space[space_of[home]] = group }
  space_of.map(space => by_space.get(space))
}

pub fn Yard.group_at(self, point: Point) -> Size? { @occupants()[@ground.area_at(point)] }

// The index of the named pen that has this point in it.
pub fn Yard.pen_at(self, point: Point) -> Size? {
  if @is_on_a_line(point) { none } else { @pen_areas.find(@ground.area_at(point)) }
}

// The named pens whose areas are wanted, oldest first.
pub fn Yard.pens_where(self, is_wanted: fn(Size) -> Bool) -> List<Pen> {
  claim result == range_list(0, @pen_areas.size)
    .filter(at => is_wanted(@pen_areas[at]))
    .map(at => @layout.pens[at])

  var pens = List<Pen>()
  for at, area in @pen_areas {
    invariant pens == range_list(0, at)
      .filter(done => is_wanted(@pen_areas[done]))
      .map(done => @layout.pens[done])

    if is_wanted(area) { pens.push(@layout.pens[at]) }
  }

  pens
}

// Returns the yard with one gate in the next position that it may take: each of its posts in turn,
// and then open.
pub fn Yard.swung(self, at: Size) -> Yard {
  // The groups stay apart while it swings, wherever it is on the way.
  claim if succeeds {
    every gates: List<Gate> {
      if differ_only_at(at, @layout.gates, gates) {
        spaces.are_apart(@ground.passages, gates, @homes)
      }
    }
  }

  // It's the same gate afterward, and nothing else has changed.
  claim if succeeds {
    result.layout == Layout { ..@layout, gates: result.layout.gates }
      and differ_only_at(at, @layout.gates, result.layout.gates)
      and result.layout.gates[at].is_position_of(@layout.gates[at])
  }

  gate = @layout.gates[at]

  // The gate is unlatched on its way to any position.
  var swinging = copy @layout.gates
  swinging[at] = gate.opened()
  if @ground.find_meeting(swinging, @homes) is some((one, other)) {
    fail Problem.groups_meet(@layout.groups[one], @layout.groups[other])
  }

  prove every gates: List<Gate> {
    if differ_only_at(at, @layout.gates, gates) {
      spaces.are_apart(@ground.passages, gates, @homes)
    }
  } by {
    // With the gate open, an animal can get to wherever it could in any other position.
    spaces.latching_adds_no_walk(@ground.passages, swinging, gates)
  }

  positions = @latch_posts[at].map(post => gate.latched_to(post)) + [gate.opened()]
  current = positions.find(gate) else panic("a gate's post is one that it can latch to")
  others = positions[current + 1..] + positions[..current]
  for position in others[..others.size - 1] {
    return @with_gate(at, position) catch _ { continue }
  }

  // If the last is refused too, its reason is the one that's given.
  @with_gate(at, others[others.size - 1])
}

pub spec fn differ_only_at(at: Size, before: [Gate], gates: [Gate]) -> Bool {
  before.size == gates.size
    and every other in 0..before.size { other == at or gates[other] == before[other] }
}

fn Yard.with_gate(self, at: Size, gate: Gate) -> Yard {
  var layout = copy @layout
  layout.gates[at] = gate
  Yard(layout)
}
