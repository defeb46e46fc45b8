import random
import ./gate { Fencing }
import ./geometry { Line }
import ./helpers { line }
import ./layout { Layout }
import ./leeway { Leeway }
import ./random_yards
import ./rings { are_divided }
import ./roaming { Roaming }
import ./sample
import ./sketches { far_outside, feet, southeast_pen }
import ./squeezes
import ./swings

fn positions(gates: [Gate]) -> Text {
  gates.map(gate => if gate.is_open { "open" } else { gate.line().compass() }).join(" ")
}

test "each pen's own gate blocks the alley, and then one closes behind the group" {
  yard = Yard(sample.layout())
  plan = Plan(yard, 0, southeast_pen)
  expect positions(yard.layout.gates) == "east west west east west south"
  expect positions(plan.during) == "south west west east north south"
  expect positions(plan.after) == "south west west east west south"
  expect plan.carried_out(yard).group_at(feet(84, 64)) == 0
}

test "a move that can't be made says why" {
  var layout = sample.layout()
  expect Plan(Yard(layout), 0, each(feet(32, 12), feet(52, 28))) fails :not_in_pen(:on_fence)
  expect Plan(Yard(layout), 0, feet(160, 12)) fails :not_in_pen(:outside_yard)
  expect Plan(Yard(layout), 0, feet(8, 48)) fails :occupied(Group { number: 2, .. })
  expect Plan(Yard(layout), 0, each(feet(8, 8), feet(16, 12))) fails :already_there

  layout.add_group(feet(32, 28), 5)
  expect Plan(Yard(layout), 0, southeast_pen) fails :blocked_by(Group { number: 4, .. })

  layout.add_fence(Line(feet(60, 24), feet(60, 36)))
  expect Plan(Yard(layout), 0, southeast_pen) fails :no_way
}

test "a pen whose one gate would have to close two gaps is no destination" {
  var layout = sample.layout()
  layout.cut(Line(feet(88, 40), feet(88, 64)))
  layout.gates.push(Gate(7, feet(88, 52), 12, feet(88, 40)))
  expect Plan(Yard(layout), 0, southeast_pen) fails :cannot_shut_in
}

test "a group that has the run of the alley can be shut back in its pen" {
  var layout = sample.layout()
  layout.gates[0] = layout.gates[0].opened()
  expect Plan(Yard(layout), 0, feet(16, 12)).after == sample.layout().gates
}

test "the last check refuses a plan that swings another group's gate" {
  yard = Yard(sample.layout())
  plan = Plan(yard, 0, southeast_pen)
  var careless = copy plan.after
  careless[3] = careless[3].latched_to(feet(12, 24))
  expect not are_groups_apart(yard, plan.during, careless)
}

// The flaw that the last check finds in a plan for the first group, once that has been spoiled.
fn flaw_after(layout: Layout, spoil: fn(edit Plan)) -> Flaw? {
  yard = Yard(layout)
  var plan = Plan(yard, 0, southeast_pen)
  spoil(edit plan)
  plan.find_flaw(yard)
}

test "the last check refuses a position that isn't this gate's own" {
  wrong = each(
    Gate(1, feet(12, 24), 12, feet(12, 12)),  // There's no post there.
    Gate(1, feet(12, 24), 13, feet(12, 36)),
    Gate(1, feet(24, 36), 12, feet(12, 36)),
    Gate(9, feet(12, 24), 12, feet(12, 36)),
  )
  expect flaw_after(sample.layout(), (edit plan) => plan.during[0] = wrong) == :impossible_position
  expect flaw_after(sample.layout(), (edit plan) => plan.after[0] = wrong) == :impossible_position
}

test "the last check refuses two gates in one gap" {
  var layout = sample.layout()
  _ = layout.groups.remove(1)
  expect flaw_after(layout, (edit plan) => plan.during[3] = plan.during[3].latched_to(feet(12, 24)))
    == :impossible_position
}

test "the last check refuses a gate across the way, or one that lets another group onto it" {
  expect flaw_after(sample.layout(), (edit plan) => {
    plan.during[1] = plan.during[1].latched_to(feet(52, 36))
  }) == :way_is_barred

  expect flaw_after(sample.layout(), (edit plan) => plan.during[2] = plan.during[2].opened())
    == :groups_could_meet
}

test "the last check refuses a gate that cuts off some of the group, though the route is clear" {
  // They have the run of the alley, so some may be at its west end.
  var layout = sample.layout()
  layout.gates[0] = layout.gates[0].opened()
  across_alley = layout.gates[0].latched_to(feet(12, 36))
  expect flaw_after(layout, (edit plan) => {
    (plan.during[0], plan.after[0]) = (across_alley, across_alley)
  }) == :way_is_barred
}

test "the last check refuses a route that's drawn through a latched gate" {
  through_gate = spaces.Latch { gate: 1, post: feet(40, 24) }
  expect flaw_after(sample.layout(), (edit plan) => plan.route.barring[through_gate] = 0)
    == :way_is_barred
}

test "the last check refuses a plan that leaves the new pen open to the outside" {
  var layout = sample.layout()
  layout.cut(Line(feet(88, 40), feet(88, 52)))
  layout.gates.push(Gate(7, feet(88, 52), 12, feet(88, 40)))
  expect flaw_after(layout, (edit plan) => plan.after[6] = plan.after[6].opened()) == :not_shut_in
}

test "the last check refuses a plan that lets a waiting group out of the yard for the drive" {
  var layout = sample.layout()
  layout.cut(Line(feet(4, 44), feet(4, 56)))
  layout.gates.push(Gate(7, feet(4, 44), 12, feet(4, 56)))
  expect flaw_after(layout, (edit plan) => plan.during[6] = plan.during[6].opened())
    == :others_could_leave
}

fn walls(yard: Yard, gates: [Gate]) -> List<Line> {
  yard.layout.fences
    + gates.filter(gate => not gate.is_open).map(gate => Line(gate.hinge, gate.post))
}

test "an offered move frees its own way, and leaves every other group's ground as it was" (
  seed: u64,
) {
  var rng = random.new(seed)
  yard = random_yards.block(edit rng, 10)
  check_random_moves(yard, edit rng, (edit source) => random_yards.spot(edit source))
}

test "a move among fences and gates at any angle frees its way, and disturbs no other group" (
  seed: u64,
) {
  var rng = random.new(seed)
  yard = random_yards.tangle(edit rng)
  check_random_moves(yard, edit rng, random_yards.any_point)
}

test "so does a move in a yard that's only held shut by its gates" {
  var yard = Yard(sketches.square_with_open_side())
  probes = List.filled_by(81, at => Point(at % 9, at / 9))
  for destination in [feet(8, 16), feet(28, 8)] {
    yard = check_move(yard, Plan(yard, 0, destination), probes)
  }

  expect Plan(yard, 0, feet(16, 20)) fails :not_in_pen(:on_fence)
  expect Plan(yard, 0, feet(8, 8)) fails :cannot_shut_in
}

test "a move that can't be kept inside the yard comes with a warning" {
  var layout = sketches.two_alleys()
  layout.add_group(feet(44, 36), 20)
  yard = Yard(layout)
  plan = Plan(yard, 0, feet(76, 8))
  expect Roaming(yard, plan).side_alleys.any(alley => alley.leads_outside)
  _ = check_move(yard, plan, [feet(44, 8), feet(28, 36)])
}

fn check_random_moves(take yard: Yard, edit rng: random.Rng, pick: fn(edit random.Rng) -> Point) {
  for _ in 0..4 {
    if yard.homes.is_empty() { return }
    (mover, destination) = (rng.below(yard.homes.size), pick(edit rng))
    plan = Plan(yard, mover, destination) catch _ { continue }
    yard = check_move(yard, plan, List.filled_by(4, _ => pick(edit rng)))
  }
}

// Checks who can get to these probes and to each group's spot. Returns the yard after the move.
fn check_move(yard: Yard, plan: Plan, probes: [Point]) -> Yard {
  // A Yard is also refused if two gates collide, or one is at a post that it can't latch to.
  drive = Layout { ..yard.layout, gates: plan.during }
  if Roaming(yard, plan).side_alleys.any(alley => alley.leads_outside) {
    expect Yard(drive) fails :not_fenced_in(_)
  } else {
    _ = Yard(drive)
  }

  groups = yard.layout.groups
  (before, during, after) =
    (walls(yard, yard.layout.gates), walls(yard, plan.during), walls(yard, plan.after))
  expect are_divided(after, plan.destination, far_outside)
  for probe in groups.map(group => group.spot) + probes {
    for at, group in groups {
      was_divided = are_divided(before, group.spot, probe)
      if at == plan.mover {
        expect was_divided or not are_divided(during, probe, plan.destination)
      } else {
        expect are_divided(during, group.spot, probe) == was_divided
        expect are_divided(after, group.spot, probe) == was_divided
      }
    }
  }

  moved = plan.carried_out(yard)
  expect moved.latch_posts == yard.latch_posts
  moved
}

fn areas_of(yard: Yard, group: Size, gates: [Gate]) -> List<Bool> {
  yard.ground.space_around(yard.homes[group], gates)
}

test "a way is only refused if no setting of the gates gives one" (seed: u64) {
  var rng = random.new(seed)
  yard = random_yards.block(edit rng, 6)
  if yard.homes.is_empty() { return }
  destination = random_yards.spot(edit rng)
  _ = Plan(yard, 0, destination) catch refusal {
    if refusal is not (:no_way | :blocked_by(_)) { return }
    for gates in random_yards.all_settings(yard) {
      reached = areas_of(yard, 0, gates)
      if reached[outside] or not reached[yard.ground.area_at(destination)] { continue }
      expect any other in 1..yard.homes.size {
        areas_of(yard, other, gates) != areas_of(yard, other, yard.layout.gates)
      }
    }
  }
}

test "a gate isn't swung through one that holds another group" {
  // A 15 ft gate hangs across a 12 ft alley from group B's gate, and reaches both ends of that. To
  // get from one to the other, its tip would have to go through B's pen.
  var layout = Layout {
    fences: [
      line(0, 0, 12, 0),
      line(12, 0, 12, 8),
      line(12, 8, 0, 8),
      line(0, 8, 0, 0),
      line(0, 3, 4, 3),
      line(8, 3, 12, 3),
    ],
    gates: [Gate(1, Point(6, 0), 15, Point(4, 3)), Gate(2, Point(4, 3), 16, Point(8, 3))],
  }

  layout.add_group(Point(1, 1), 10)
  east_end = Point(10, 1)
  expect Plan(Yard(layout), 0, east_end).after[0] == layout.gates[0].latched_to(Point(8, 3))

  layout.add_group(Point(6, 6), 20)
  expect Plan(Yard(layout), 0, east_end).after[0] == layout.gates[0].latched_to(Point(4, 3))
}

fn holds_a_waiting_group(yard: Yard, mover: Size, gate: Size) -> Bool {
  gates = yard.layout.gates
  var unlatched = copy gates
  unlatched[gate] = gates[gate].opened()
  any group in 0..yard.homes.size {
    group != mover and areas_of(yard, group, unlatched) != areas_of(yard, group, gates)
  }
}

// All that a manager can't move without letting out a group that's to stay where it is.
fn immovable(yard: Yard, mover: Size) -> Fencing {
  var fencing = copy yard.fencing
  for at, gate in yard.layout.gates {
    if holds_a_waiting_group(yard, mover, at) { fencing.fences.push(gate.line()) }
  }

  fencing
}

test "every swing in a plan can be made while the other groups stay shut in" {
  set_time_limit(120s)
  var swing_count = 0
  for seed in 0..2000 {
    var (yard, rng) = random_yards.pick(seed, [:tangle, :block(14), :block(14)])
    if yard.homes.size < 2 { continue }
    fencing = immovable(yard, 0)
    for _ in 0..6 {
      plan = Plan(yard, 0, random_yards.any_point(edit rng)) catch _ { continue }
      for at, gate in yard.layout.gates {
        for next in [plan.during[at], plan.after[at]] {
          if next.is_open or next == gate { continue }
          expect swings.within_swing(fencing, gate, [next.post]) == [next.post]
          swing_count += 1
        }
      }
    }
  }

  expect swing_count > 1000
}

// Whether the rules let a plan for the first group swing a gate to this position for the drive.
fn may_swing(yard: Yard, at: Size, next: Gate) -> Bool {
  if holds_a_waiting_group(yard, 0, at) { return false }
  if next.is_open { return true }

  before = walls(yard, yard.layout.gates)
  (x, y) = next.line().dots()[1]
  is_among_cattle = not before.any(wall => wall.has(Point(x, y)))
    and yard.layout.groups.any(group => not are_divided(before, group.spot, Point(x, y)))
  in_reach = swings.within_swing(immovable(yard, 0), yard.layout.gates[at], [next.post])
  not is_among_cattle and not in_reach.is_empty()
}

// Tries every setting of the gates.
fn has_tight_drive(yard: Yard, destination: Point) -> Bool {
  positions = List.filled_by(yard.layout.gates.size, at => {
    gate = yard.layout.gates[at]
    swung = yard.latch_posts[at].map(post => gate.latched_to(post)) + [gate.opened()]
    swung.filter(next => next == gate or may_swing(yard, at, next))
  })

  random_yards.settings_among(positions).any(gates => {
    reached = areas_of(yard, 0, gates)
    reached[yard.ground.area_at(destination)] and not reached[outside]
  })
}

test "a plan only leaves a way out of the yard if every setting that the rules allow does" {
  set_time_limit(120s)
  var warned = 0
  for seed in 0..1000 {
    (yard, destination, _) = random_yards.pick_move(seed, [:leaky]) else continue
    plan = Plan(yard, 0, destination) catch _ { continue }
    if are_divided(walls(yard, plan.during), destination, far_outside) { continue }
    expect not has_tight_drive(yard, destination)
    warned += 1
  }

  expect warned > 100
}

test "no route passes between a post and a fence under 2 ft apart, and any other is taken" {
  set_time_limit(120s)
  var offered = 0, too_narrow = 0
  for seed in 0..3000 {
    var (yard, rng) = random_yards.pick(seed, [:thicket])
    (start, destination) = (yard.layout.groups[0].spot, Point(9, 1 + rng.below(7)))
    (fences, rails) = (yard.layout.fences, squeezes.rails(yard.layout))
    plan = Plan(yard, 0, destination) catch refusal {
      expect squeezes.are_divided(fences, rails, start, destination)
      expect (refusal is :no_way) == are_divided(fences, start, destination)
      if refusal is :no_way { continue }

      // If widening the gaps at any one post would do, the one that's named is such a post.
      posts = rails.map(rail => rail.post)
      cures = posts.filter(post => {
        not squeezes.are_divided(
          fences,
          rails.filter(rail => rail.post != post),
          start,
          destination,
        )
      })

      expect (if cures.is_empty() { posts } else { cures }).any(
        post => "{refusal}" == "The gap at {post} is too narrow for cattle."
      )
      too_narrow += 1
      continue
    }

    var squares = plan.route.patches.map(patch => yard.ground.grid.corner_of(patch))
    squares.dedup()
    expect squeezes.can_follow(yard.layout, squares)
    offered += 1
  }

  expect offered > 1000 and too_narrow > 100
}

test "a narrow gap is only blamed if nothing else stops the move" {
  var layout = sketches.funnel(40)
  layout.groups[0].spot = feet(28, 16)
  expect Plan(Yard(layout), 0, feet(96, 24)) fails :too_narrow(Point { x: 10, y: 5 })
  expect Plan(Yard(layout), 0, feet(72, 24)) fails :already_there

  layout = sketches.funnel(40)
  layout.add_group(feet(72, 24), 20)
  expect Plan(Yard(layout), 0, feet(96, 24)) fails :blocked_by(Group { number: 2, .. })
}

test "the last check refuses a route through a narrow gap" {
  var layout = sketches.funnel(40)
  layout.groups[0].spot = feet(72, 24)
  yard = Yard(layout)
  var plan = Plan(yard, 0, feet(96, 24))
  plan.route = route.find(yard, [false; 2], feet(28, 16), feet(96, 24)) else panic("there's a gap")
  expect plan.find_flaw(yard) == :way_is_too_narrow
}

fn answer(layout: Layout, mover: Size, destination: Point) -> Text {
  _ = Plan(Yard(layout), mover, destination) catch refusal { return "{refusal}" }
  "offered"
}

test "the group that's named is one that every way goes through, and not one with an alley round it" {
  var layout = Layout {}
  sketches.fence_box(edit layout, (4, 4), (160, 160))
  sketches.run_fence(edit layout, [(40, 16), (40, 148), (80, 148), (80, 16)])
  for east in [28, 92, 124] { sketches.run_fence(edit layout, [(east, 16), (east, 160)]) }
  for east in [28, 40, 80, 92, 124] { sketches.hang_gate(edit layout, (east, 16), (east, 4)) }
  for spot in [feet(12, 12), feet(56, 40), feet(104, 40)] { layout.add_group(spot, 20) }
  expect answer(layout, 0, feet(140, 12)) == "Group C is in the way. Move them first."

  sketches.run_fence(edit layout, [(40, 148), (40, 160)])
  expect answer(layout, 0, feet(140, 12)) == "Group B is in the way. Move them first."
}

// Whether the first group has a way once these others are gone, and if so whether it's wide enough.
fn way_without(yard: Yard, gone: [Group], destination: Point) -> Bool? {
  emptied =
    Yard(Layout { ..yard.layout, groups: yard.layout.groups.filter(group => not gone.has(group)) })

  is_held = Leeway(emptied, 0).is_held
  way = try route.find(emptied, is_held, yard.layout.groups[0].spot, destination)
  way.first_pinch(yard.ground.grid) is none
}

// Tries taking out every set of groups. Returns the smallest sets that open a way, and that way is
// wide enough if any is.
fn fewest_to_move(yard: Yard, destination: Point) -> List<List<Group>> {
  others = yard.layout.groups[1..]
  best = way_without(yard, others, destination) else return []
  var sets: List<List<Group>> = [[]]
  for group in others { sets += sets.map(set => set + [group]) }
  for size in 0..=others.size {
    enough = sets.filter(set => set.size == size and way_without(yard, set, destination) == best)
    if not enough.is_empty() { return enough }
  }

  panic("taking them all out is enough")
}

test "the group that's named is the nearest of the fewest that have to be moved" {
  set_time_limit(120s)
  var refused = 0, several = 0
  for seed in 0..1500 {
    var (yard, rng) = random_yards.pick(seed, [:tangle, :crowded, :crowded, :crowded])
    if yard.homes.is_empty() { continue }
    destination = random_yards.spot(edit rng, cells: 4)
    _ = Plan(yard, 0, destination) catch refusal {
      if refusal is not (:no_way | :blocked_by(_)) { continue }
      fewest = fewest_to_move(yard, destination)
      :blocked_by(named) = refusal else {
        expect fewest.is_empty()
        continue
      }

      // With the rest still there, the first group can get to where the named one was.
      expect fewest.any(set => set.has(named))
      expect way_without(yard, [named], named.spot) is not none
      refused += 1
      if fewest[0].size > 1 { several += 1 }
      continue
    }
  }

  expect refused > 100 and several > 10
}

// Two alleys lead from group A to the pen at 76,8, and the north one is the shorter from there.
fn two_held_alleys() -> Layout {
  var layout = Layout {}
  sketches.fence_box(edit layout, (4, 4), (84, 40))
  sketches.fence_box(edit layout, (24, 16), (64, 28))
  for east in [24, 64] {
    sketches.hang_gate(edit layout, (east, 4), (east, 16))
    sketches.hang_gate(edit layout, (east, 40), (east, 28))
  }

  for spot in [feet(12, 8), feet(28, 12), feet(28, 36)] { layout.add_group(spot, 20) }
  layout
}

test "of two ways with as many groups, the cheaper one counts" {
  var layout = two_held_alleys()
  expect answer(layout, 0, feet(76, 8)).starts_with("Group B is in the way.")
  layout.groups[0].spot = feet(12, 36)
  expect answer(layout, 0, feet(76, 36)).starts_with("Group C is in the way.")
}

test "a group isn't named for a way that's too narrow, if there's a wider one" {
  var layout = two_held_alleys()
  sketches.run_fence(edit layout, [(32, 4), (60, 12)])
  sketches.run_fence(edit layout, [(56, 12), (56, 16)])
  sketches.hang_gate(edit layout, (44, 40), (44, 28))
  layout.add_group(feet(52, 36), 20)
  expect answer(layout, 0, feet(76, 8)).starts_with("Group C is in the way.")
}

test "the gap is named if one way is too narrow, and a wider one has a group in it" {
  var layout = two_held_alleys()
  sketches.run_fence(edit layout, [(32, 4), (60, 12)])
  sketches.run_fence(edit layout, [(56, 12), (56, 16)])
  layout.remove_at(feet(28, 12))
  expect answer(layout, 0, feet(76, 8)) == "The gap at 56,12 is too narrow for cattle."

  layout.remove_at(feet(28, 36))
  expect positions(Plan(Yard(layout), 0, feet(76, 8)).during) == "south open south open"
}

test "a group counts once, though the cheapest way goes out of its space and back in" {
  // B has the run of a long loop round an empty pen, which has a gate at each end. The way through
  // C is dearer than the one through that pen, and cheaper than the loop.
  var layout = Layout {}
  sketches.fence_box(edit layout, (4, 4), (124, 800))
  for east in [24, 104] {
    sketches.run_fence(edit layout, [(east, 16), (east, 200)])
    sketches.run_fence(edit layout, [(east, 212), (east, 800)])
    sketches.hang_gate(edit layout, (east, 4), (east, 16))
    sketches.hang_gate(edit layout, (east, 200), (east, 212))
  }

  sketches.run_fence(edit layout, [(24, 196), (104, 196)])
  sketches.run_fence(edit layout, [(44, 196), (44, 200)])
  sketches.run_fence(edit layout, [(84, 196), (84, 200)])
  sketches.run_fence(edit layout, [(44, 212), (44, 780), (84, 780), (84, 212)])
  for east in [44, 84] { sketches.hang_gate(edit layout, (east, 200), (east, 212)) }
  for spot in [feet(12, 204), feet(32, 300), feet(64, 100)] { layout.add_group(spot, 20) }
  expect answer(layout, 0, feet(112, 204)).starts_with("Group B is in the way.")
}

test "a group is named though its space is only a sliver where the way crosses it" {
  // Two gates fan out from one post, and B is between them.
  var layout = Layout {}
  sketches.fence_box(edit layout, (4, 4), (104, 84))
  for east in [60, 72] { sketches.hang_gate(edit layout, (48, 4), (east, 84)) }
  for spot in [feet(12, 8), feet(64, 80)] { layout.add_group(spot, 20) }
  expect answer(layout, 0, feet(96, 8)).starts_with("Group B is in the way.")
}

test "a move is refused if it would end over the limit, and offered right up to it" {
  var layout = sketches.named_sample()
  expect answer(layout, 0, feet(80, 60)) == "offered"
  expect answer(layout, 1, feet(80, 60)) == "Pen SE holds only 42 head."
  layout.groups[0].head = 43
  expect answer(layout, 0, feet(80, 60)) == "Pen SE holds only 42 head."
}

test "a group that's over its limit can be moved out" {
  var layout = sketches.named_sample()
  layout.pens[0].limit = 1
  expect answer(layout, 0, feet(8, 8)) == "They're already there."
  expect answer(layout, 0, southeast_pen) == "offered"
}

test "a narrow gap is blamed before a limit" {
  var layout = sketches.funnel(40)
  layout.pens.push(Pen { name: "East", spot: feet(96, 24), limit: 1 })
  expect answer(layout, 0, feet(96, 24)) == "The gap at 40,20 is too narrow for cattle."
}

test "pens that end up in one space have the sum of their limits" {
  var layout = sketches.shared_gate()
  x = Pen { name: "X", spot: feet(64, 8), limit: 12 }
  layout.pens = [x, Pen { name: "Y", spot: feet(64, 24), limit: 8 }]
  expect answer(layout, 0, x.spot) == "offered"
  layout.pens[1].limit = 7
  expect answer(layout, 0, x.spot) == "Pen X/Y holds only 19 head."
  layout.pens[1].limit = none
  expect answer(layout, 0, x.spot) == "offered"
  layout.pens = [x]
  expect answer(layout, 0, x.spot) == "Pen X holds only 12 head."

  // The gate can shut the other pen off by itself, and X's limit then has no say.
  expect answer(layout, 0, feet(64, 24)) == "offered"
}

test "a sum of limits may be more than any one limit can" {
  var layout = sketches.shared_gate()
  layout.groups[0].head = 999_999
  layout.pens = [
    Pen { name: "X", spot: feet(64, 8), limit: 999_999 },
    Pen { name: "Y", spot: feet(64, 24), limit: 999_999 },
  ]
  expect answer(layout, 0, feet(64, 8)) == "offered"
}

test "names change nothing about a move, except to refuse one that would end over the limit" {
  set_time_limit(120s)
  var offered = 0, refused = 0, shared = 0
  for seed in 0..1500 {
    var (plain, rng) = random_yards.pick(seed, [:tangle, :block(10)])
    if plain.homes.is_empty() { continue }
    named = random_yards.with_names(plain, edit rng)
    for destination in named.layout.pens.map(pen => pen.spot) + [random_yards.any_point(edit rng)] {
      usual = Plan(plain, 0, destination) catch refusal {
        expect answer(named.layout, 0, destination) == "{refusal}"
        continue
      }

      after = walls(plain, usual.after)
      inside = named.layout.pens.filter(pen => not are_divided(after, destination, pen.spot))
      limits = inside.filter_map(pen => pen.limit)
      total = limits.sum(limit => Int(limit))
      if 0 < limits.size == inside.size and total < plain.layout.groups[0].head {
        title = inside.map(pen => pen.name).join("/")
        expect answer(named.layout, 0, destination) == "Pen {title} holds only {total} head."
        refused += 1
        if inside.size > 1 { shared += 1 }
        continue
      }

      plan = Plan(named, 0, destination)
      expect (plan.route, plan.during, plan.after) == (usual.route, usual.during, usual.after)
      moved = plan.carried_out(named)
      occupants = moved.occupants()
      expect moved.pens_where(area => occupants[area] == 0) == inside
      offered += 1
    }
  }

  expect offered > 200 and refused > 200 and shared > 10
}
