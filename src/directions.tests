import random
import ./alleys { bearings }
import ./geometry { Line, Point }
import ./layout { Layout }
import ./pacing { Drive, Square, square_at }
import ./random_yards
import ./rings
import ./sample

fn directions_for(layout: Layout, group: Size, destination: Point) -> List<Text> {
  yard = Yard(layout)
  directions = Directions(yard, Plan(yard, group, destination))
  directions.items.map(item => directions.describe(yard, item))
}

fn gate_numbers(lines: [Text]) -> List<Int> {
  lines.filter_map(text => text.cut(':').0.strip_prefix("Gate ")?.to_int())
}

test "gates and side alleys come in walking order, and then the gate that shuts the group in" {
  expect directions_for(sample.layout(), 0, Point(17, 13)) == [
    "Gate 1: latch south at 12,36",
    "Gate 4: keep east",
    "36 ft side alley at 44,40",
    "Gate 6: keep south",
    "Gate 2: keep west",
    "Gate 3: keep west",
    "Gate 5: latch north at 80,24",
    "Gate 5: latch west at 68,36",
  ]
}

test "a gate is named for the pens beside its gaps, and for no others" {
  set_time_limit(120s)
  var shared = 0
  for seed in 0..60 {
    var rng = random.new(u64(seed))
    plain = if seed % 3 == 0 {
      random_yards.yard(edit rng, 8)
    } else {
      random_yards.tangle(edit rng)
    }

    yard = random_yards.with_names(plain, edit rng)
    gaps = List.filled_by(yard.layout.gates.size, at => {
      yard.latch_posts[at].map(post => Line(yard.layout.gates[at].hinge, post))
    })

    walls = yard.layout.fences + gaps.flat_map(lines => lines)
    for at, gate in yard.layout.gates {
      spots = gaps[at].flat_map(gap => rings.spots_beside(gap, walls))
      beside = yard.layout.pens.filter(named => {
        spots.any(spot => not rings.are_spots_divided(walls, rings.nudged(named.spot), spot))
      })

      names = beside.map(named => named.name).join("/")
      expect gate_title(yard, at)
        == if beside.is_empty() { "Gate {gate.number}" } else { "Gate {gate.number} (pen {names})" }
      if beside.size > 1 { shared += 1 }
    }
  }

  expect shared > 100
}

test "a gate that would bar the way at either post stands open" {
  var layout = sample.layout()
  layout.groups[0].spot = Point(11, 3)
  expect directions_for(layout, 0, Point(17, 13)).first() == "Gate 2: swing open"
}

test "walking the other way reverses the order" {
  var layout = sample.layout()
  layout.groups[0].spot = Point(17, 13)
  expect gate_numbers(directions_for(layout, 0, Point(4, 3))) == [5, 3, 2, 6, 4, 1, 1]
}

test "pens' gates are listed as they're passed, whichever way the alley runs" (seed: u64) {
  var rng = random.new(seed), numbers = List.filled_by(8, at => at + 1)
  rng.shuffle(edit numbers)
  bearing = bearings[rng.below(bearings.size)]

  // Eight pens, each with a gate in the middle of its front, stand in a row along one alley.
  var layout = Layout { fences: bearing.ring([(0, 0), (56, 0), (56, 8), (0, 8)]) }
  layout.add_fence(bearing.line((0, 3), (56, 3)))
  for pen, number in numbers {
    (near, far) = (7 * pen + 2, 7 * pen + 5)
    (hinge, post) = if rng.below(2) == 0 { (near, far) } else { (far, near) }
    layout.add_fence(bearing.line((7 * pen, 3), (7 * pen, 8)))
    layout.cut(bearing.line((near, 3), (far, 3)))
    layout.add_post(bearing.point(hinge, 0))
    layout.gates.push(bearing.gate(number, (hinge, 3), (post, 3)))
  }

  rng.shuffle(edit layout.gates)
  (first, last) = each((0, 7), (7, 0))
  layout.add_group(bearing.point(7 * first + 1, 7), 10)
  listed = gate_numbers(directions_for(layout, 0, bearing.point(7 * last + 1, 7)))
  expect listed == (if first < last { numbers } else { numbers.reversed() }) + [numbers[last]]
}

// The steps of the route from which it's the shortest walk to one of these squares.
fn nearest_steps(drive: Drive, squares: [Square]) -> List<Int> {
  paces = drive.walls(drive.plan.during).steps_from(squares)
  least = drive.route.map(square => paces[square]).min()
  List.filled_by(drive.route.size, step => step).filter(step => least == paces[drive.route[step]])
}

// Where on the route a gate is met: where that first goes through one of its gaps, or else comes
// nearest to one. It's empty if the group can't get to the gate.
fn steps_by_gate(drive: Drive, reached: Map<Square, Int>, gate: Size) -> List<Int> {
  hinge = drive.yard.layout.gates[gate].hinge
  gaps = drive.yard.latch_posts[gate].flat_map(post => pacing.faces(Line(hinge, post)))
  for step in 0..drive.route.size - 1 {
    (here, next) = (drive.route[step], drive.route[step + 1])
    if gaps.has((here, next)) or gaps.has((next, here)) { return [step] }
  }

  beside = gaps.flat_map(((one, other)) => [one, other]).filter(square => reached.has(square))
  if beside.is_empty() { [] } else { nearest_steps(drive, beside) }
}

// Returns how many items there were.
fn check_order(drive: Drive) -> Int {
  directions = Directions(drive.yard, drive.plan)
  reached = drive.walls(drive.plan.during).steps_from(drive.route)
  for gate in 0..drive.yard.layout.gates.size {
    expect directions.items.has(:set(gate)) or steps_by_gate(drive, reached, gate).is_empty()
  }

  // The manager walks the route once to set the gates, and once more to shut them.
  var walked = 0, is_shutting = false
  for item in directions.items {
    if item is :shut(_) and not is_shutting { (walked, is_shutting) = (0, true) }
    expect is_shutting == (item is :shut(_))
    steps = match item {
      :set(gate) | :shut(gate) => steps_by_gate(drive, reached, gate)
      :watch(at) => {
        alley = directions.side_alleys[at]
        squares = alley.patches.map(patch => square_at(drive.yard.ground.grid.corner_of(patch)))
        mouth = reached[square_at(alley.mouth)]
        nearest_steps(drive, squares.filter(square => reached[square] == mouth))
      }
    }

    // A gate that the group can't get to is seen to before setting out.
    next = if steps.is_empty() {
      0
    } else {
      steps.first_where(step => step >= walked) else steps[0]
    }

    expect next >= walked
    walked = next
  }

  directions.items.size
}

test "a manager who follows a plan through a maze never has to turn back" {
  set_time_limit(120s)
  var items = 0
  for seed in 0..400 { items += check_order(pacing.drive(seed) else continue) }
  expect items > 2000
}
