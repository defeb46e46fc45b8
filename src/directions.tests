import random
import ./alleys { bearings }
import ./gate { latched_lines }
import ./geometry { Line, Point }
import ./layout { Layout }
import ./pacing { Drive, Square, square_at }
import ./random_yards
import ./rings
import ./sample
import ./sketches { far_outside, feet, southeast_pen }

fn directions_for(layout: Layout, group: Size, destination: Point) -> List<Text> {
  yard = Yard(layout)
  directions = Directions(yard, Plan(yard, group, destination))
  directions.items.map(item => directions.describe(yard, item))
}

fn gate_numbers(lines: [Text]) -> List<Int> {
  lines.filter_map(text => text.cut(':').0.strip_prefix("Gate ")?.to_int())
}

test "gates and side alleys come in walking order, and then the gate that shuts the group in" {
  expect directions_for(sample.layout(), 0, southeast_pen) == [
    "Gate 1: latch south at 12,36",
    "Gate 4: keep east",
    "36 ft side alley at 44,40",
    "Gate 6: keep south",
    "Gate 2: keep west",
    "Gate 3: keep west",
    "Gate 5: latch north at 80,24",
    "Gate 5: latch west at 68,36",
  ]
}

test "a gate is named for the pens beside its gaps, and for no others" {
  set_time_limit(120s)
  var shared = 0
  for seed in 0..60 {
    var (plain, rng) = random_yards.pick(seed, [:block(8), :tangle, :tangle])
    yard = random_yards.with_names(plain, edit rng)
    gaps = List.filled_by(yard.layout.gates.size, at => {
      yard.latch_posts[at].map(post => Line(yard.layout.gates[at].hinge, post))
    })

    walls = yard.layout.fences + gaps.flat_map(lines => lines)
    for at, gate in yard.layout.gates {
      spots = gaps[at].flat_map(gap => rings.spots_beside(gap, walls))
      beside = yard.layout.pens.filter(named => {
        spots.any(spot => not rings.are_spots_divided(walls, rings.nudged(named.spot), spot))
      })

      names = beside.map(named => named.name).join("/")
      expect gate_title(yard, at)
        == if beside.is_empty() { "Gate {gate.number}" } else { "Gate {gate.number} (pen {names})" }
      if beside.size > 1 { shared += 1 }
    }
  }

  expect shared > 100
}

test "a gate that would bar the way at either post stands open" {
  var layout = sample.layout()
  layout.groups[0].spot = feet(44, 12)
  expect directions_for(layout, 0, southeast_pen).first() == "Gate 2: swing open"
}

test "walking the other way reverses the order" {
  var layout = sample.layout()
  layout.groups[0].spot = southeast_pen
  expect gate_numbers(directions_for(layout, 0, feet(16, 12))) == [5, 3, 2, 6, 4, 1, 1]
}

test "pens' gates are listed as they're passed, whichever way the alley runs" (seed: u64) {
  var rng = random.new(seed), numbers = List.filled_by(8, at => at + 1)
  rng.shuffle(edit numbers)
  bearing = bearings[rng.below(bearings.size)]

  // Eight pens, each with a gate in the middle of its front, stand in a row along one alley.
  var layout = Layout { fences: bearing.ring([(0, 0), (56, 0), (56, 8), (0, 8)]) }
  layout.add_fence(bearing.line((0, 3), (56, 3)))
  for pen, number in numbers {
    (near, far) = (7 * pen + 2, 7 * pen + 5)
    (hinge, post) = if rng.below(2) == 0 { (near, far) } else { (far, near) }
    layout.add_fence(bearing.line((7 * pen, 3), (7 * pen, 8)))
    layout.cut(bearing.line((near, 3), (far, 3)))
    layout.add_post(bearing.point(hinge, 0))
    layout.gates.push(bearing.gate(number, (hinge, 3), (post, 3)))
  }

  rng.shuffle(edit layout.gates)
  (first, last) = each((0, 7), (7, 0))
  layout.add_group(bearing.point(7 * first + 1, 7), 10)
  listed = gate_numbers(directions_for(layout, 0, bearing.point(7 * last + 1, 7)))
  expect listed == (if first < last { numbers } else { numbers.reversed() }) + [numbers[last]]
}

// The steps of the route from which it's the shortest walk to one of these squares.
fn nearest_steps(drive: Drive, squares: [Square]) -> List<Int> {
  paces = drive.walls(drive.plan.during).steps_from(squares)
  least = drive.route.map(square => paces[square]).min()
  List.filled_by(drive.route.size, step => step).filter(step => least == paces[drive.route[step]])
}

// Where on the route a gate is met: where that first goes through one of its gaps, or else comes
// nearest to one. It's empty if the group can't get to the gate.
fn steps_by_gate(drive: Drive, reached: Map<Square, Int>, gate: Size) -> List<Int> {
  hinge = drive.yard.layout.gates[gate].hinge
  gaps = drive.yard.latch_posts[gate].flat_map(post => pacing.faces(Line(hinge, post)))
  for step in 0..drive.route.size - 1 {
    (here, next) = (drive.route[step], drive.route[step + 1])
    if gaps.has((here, next)) or gaps.has((next, here)) { return [step] }
  }

  beside = gaps.flat_map(((one, other)) => [one, other]).filter(square => reached.has(square))
  if beside.is_empty() { [] } else { nearest_steps(drive, beside) }
}

// Returns how many items there were.
fn check_order(drive: Drive) -> Int {
  directions = Directions(drive.yard, drive.plan)
  reached = drive.walls(drive.plan.during).steps_from(drive.route)
  for gate in 0..drive.yard.layout.gates.size {
    expect directions.items.has(:set(gate)) or steps_by_gate(drive, reached, gate).is_empty()
  }

  // The manager walks the route once to set the gates, and once more to shut them.
  var walked = 0, is_shutting = false
  for item in directions.items {
    if item is :shut(_) and not is_shutting { (walked, is_shutting) = (0, true) }
    expect is_shutting == (item is :shut(_))
    steps = match item {
      :set(gate) | :shut(gate) => steps_by_gate(drive, reached, gate)
      :way_out(_, _) => panic("a maze has no way out")
      :watch(at) => {
        alley = directions.side_alleys[at]
        squares = alley.patches.map(patch => square_at(drive.yard.ground.grid.corner_of(patch)))
        mouth = reached[square_at(alley.place)]
        nearest_steps(drive, squares.filter(square => reached[square] == mouth))
      }
    }

    // A gate that the group can't get to is seen to before setting out.
    next = if steps.is_empty() {
      0
    } else {
      steps.first_where(step => step >= walked) else steps[0]
    }

    expect next >= walked
    walked = next
  }

  directions.items.size
}

test "a manager who follows a plan through a maze never has to turn back" {
  set_time_limit(120s)
  var items = 0
  for seed in 0..400 { items += check_order(pacing.drive(seed) else continue) }
  expect items > 2000
}

// A move, and a spot in each part of the new space that the animals can walk to during the drive.
data Penning { yard: read Yard, plan: read Plan, spots: List<rings.Spot> }

fn Penning.new(yard: Yard, plan: Plan) -> Penning {
  during = yard.layout.fences + latched_lines(plan.during)
  after = yard.layout.fences + latched_lines(plan.after)
  goal = rings.nudged(plan.destination)
  swung = latched_lines(plan.during.filter(gate => not plan.after.has(gate)))
  var spots = swung.flat_map(line => rings.spots_beside(line, during + after))
  spots.retain(spot => [during, after].all(walls => not rings.are_spots_divided(walls, goal, spot)))
  Penning { yard, plan, spots: spots + [goal] }
}

// The latched gates, once these have been shut and any that were in their way unlatched.
fn Penning.latched(self, shut: [Size]) -> List<Line> {
  var gates = copy @plan.during
  for at in shut {
    for edit other in gates {
      if other.collides(@plan.after[at]) { other = other.opened() }
    }

    gates[at] = @plan.after[at]
  }

  latched_lines(gates)
}

fn Penning.is_tight(self, shut: [Size]) -> Bool {
  walls = @yard.layout.fences + @latched(shut)
  @spots.all(spot => rings.are_spots_divided(walls, spot, rings.nudged(far_outside)))
}

fn Penning.is_safe(self, order: [Size]) -> Bool {
  every count in 0..=order.size { @is_tight(order[..count]) }
}

// Tries every order of the gates that are left.
fn Penning.has_safe_order(self, shut: [Size], left: [Size]) -> Bool {
  @is_tight(shut)
    and (left.is_empty() or left.any(next => {
      @has_safe_order(shut + [next], left.filter(gate => gate != next))
    }))
}

// A way out has to follow each line that lets them out, and be in a gap that the line opened.
fn Penning.check_ways_out(self, directions: Directions) {
  var shut = List<Size>()
  for at, item in directions.items {
    if item is :shut(gate) {
      was_tight = @is_tight(shut)
      shut.push(gate)
      if not was_tight or @is_tight(shut) { continue }
      expect directions.describe(@yard, directions.items[at + 1]).starts_with("WAY OUT OF THE YARD")
    } else if not shut.is_empty() {
      left = @latched(shut[..shut.size - 1]).filter(gap => not @latched(shut).has(gap))
      expect not @is_tight(shut) and left.any(gap => gap.dots().any(((x, y)) => {
        directions.describe(@yard, item) == "WAY OUT OF THE YARD at {Point(x, y)}"
      }))
    }
  }
}

type Shutting = drive_leaks | in_walking_order | reordered | warned

fn check_shutting(yard: Yard, plan: Plan) -> Shutting {
  (directions, penning) = (Directions(yard, plan), Penning(yard, plan))
  order = directions.items.filter_map(item => if item is :shut(gate) { gate } else { none })
  expect (directions.risk() is :way_out) == not penning.is_safe(order)
  if not penning.is_tight([]) { return :drive_leaks }

  penning.check_ways_out(directions)
  stops = gate_stops(yard, plan, Roaming(yard, plan))
  walking = order.sorted_by(gate => (stops.get(gate) else Stop { step: 0, distance: 0 }, gate))
  if penning.is_safe(walking) {
    expect order == walking
    :in_walking_order
  } else if penning.has_safe_order([], walking) {
    expect penning.is_safe(order)
    :reordered
  } else {
    expect order == walking
    :warned
  }
}

test "no line lets them out of the yard if some order wouldn't, and none does without a warning" {
  set_time_limit(120s)
  var seen = Map<Shutting, Int>()
  for seed in 0..1500 {
    var (yard, rng) = random_yards.pick(seed, [:tangle, :leaky, :block(14), :gappy])
    if yard.homes.is_empty() { continue }
    for _ in 0..4 {
      plan = Plan(yard, 0, random_yards.spot(edit rng, cells: 4)) catch _ { continue }
      seen.increment(check_shutting(yard, plan))
    }
  }

  expect Shutting.all.all(outcome => (seen.get(outcome) else 0) > 10)
}
