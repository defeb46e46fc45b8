// Yards whose dead ends are known from the drawing, and what a plan has to say of each.
import random
import ./alleys { Bearing, Branch, MainAlley, bearings }
import ./directions { Directions }
import ./geometry { Line, Point }
import ./layout { Layout }
import ./plan { Plan }
import ./roaming { Roaming }
import ./yard { Yard }

// A rectangle of ground, by its sides.
data Plot { sides: List<Line> }

fn Plot.new(bearing: Bearing, from: (Int, Int), to: (Int, Int)) -> Plot {
  Plot { sides: bearing.ring([from, (to.0, from.1), to, (from.0, to.1)]) }
}

// Whether the square that has this top left corner touches the plot, or is so many steps from it.
fn Plot.touches(self, square: Point, steps: Int = 0) -> Bool {
  (low, high) = (-steps, 1 + steps)
  corners = [(low, low), (high, low), (low, high), (high, high)].map(((x, y)) => square.moved(x, y))
  @sides.all(side => corners.any(corner => side.side(corner) >= 0))
}

// Checks that each of these dead ends that's shaded has a line with its own length and a place in
// it, and that those come in this order. Returns how many were shaded, and how many lines there
// are.
fn check_lines(layout: Layout, destination: Point, dead_ends: [Plot]) -> (Size, Size) {
  yard = Yard(layout)
  plan = Plan(yard, 0, destination)
  (directions, detours) = (Directions(yard, plan), Roaming(yard, plan).detours)
  lines = directions.items.filter_map(item => {
    if item is :watch(at) { directions.side_alleys[at] } else { none }
  })

  shaded = lines.flat_map(line => line.patches)
  var order = List<Size>()
  for dead_end in dead_ends {
    inside = shaded.filter(patch => dead_end.touches(yard.ground.grid.corner_of(patch)))
    steps = inside.filter_map(patch => detours[patch]?.distance).max() else continue
    own = lines.find_where(
      line => dead_end.touches(line.place, steps: 1) and line.feet == 4 * steps
    )
    expect own is some(at) and order.all(earlier => earlier < at)
    order.push(own else continue)
  }

  (order.size, lines.size)
}

fn first_end(alley: MainAlley) -> Plot { Plot(alley.bearing, (0, 0), (alley.behind, alley.width)) }

fn last_end(alley: MainAlley) -> Plot {
  Plot(alley.bearing, (alley.exit(), 0), (alley.exit() + alley.ahead, alley.width))
}

// The alley is up to about 50 ft wide, and each end is at least as deep as that.
fn random_alley(edit rng: random.Rng) -> MainAlley {
  bearing = bearings[rng.below(bearings.size)]
  width = 1 + rng.below(52 / bearing.line((0, 0), (1, 0)).feet())
  (behind, ahead) = (width + 4 + rng.below(12), width + 4 + rng.below(12))
  MainAlley { bearing, width, behind, gap: [0, 1, 2, 4, 10, 25][rng.below(6)], ahead }
}

test "each end of a straight alley has its own line, at any width, angle and distance" {
  set_time_limit(120s)
  for seed in 0..400 {
    var rng = random.new(u64(seed))
    alley = random_alley(edit rng)
    (layout, destination) = alley.layout()
    (shaded, lines) = check_lines(layout, destination, [first_end(alley), last_end(alley)])

    // A slanted route may swing so wide that there's far ground between the gates too.
    expect shaded == 2 and (lines == 2 or (lines == 3 and layout.fences[0].is_slanted()))
  }
}

test "shallow ends have a line each too, if they're shaded apart" {
  (width, depth) = each((6, 3), (6, 5), (7, 2), (7, 5))
  alley = MainAlley {
    bearing: bearings[each(0..4)],
    width,
    behind: depth,
    gap: each(0, 10),
    ahead: depth,
  }

  (layout, destination) = alley.layout()
  expect check_lines(layout, destination, [first_end(alley), last_end(alley)]) == (2, 2)
}

test "a fence of no length, which a file may hold, doesn't upset that" {
  alley = MainAlley { bearing: bearings[0], width: 3, behind: 9, gap: 4, ahead: 9 }
  var (layout, destination) = alley.layout()
  layout.fences.push(alley.bearing.line((0, 0), (0, 0)))
  expect check_lines(layout, destination, [first_end(alley), last_end(alley)]) == (2, 2)
}

test "an alley's ends are listed after the gate into it, and before the gate out" {
  set_time_limit(120s)
  for seed in 0..200 {
    var rng = random.new(u64(seed))

    // A gate comes at the first of its gaps, so these are too far apart to share one.
    alley = MainAlley { ..random_alley(edit rng), gap: 3 + rng.below(10) }
    (layout, destination) = alley.layout()
    yard = Yard(layout)
    items = Directions(yard, Plan(yard, 0, destination)).items.filter(item => item is not :shut(_))
    expect items.first() == :set(0) and items.last() == :set(1)
  }
}

test "a square pen takes one line, though the route turns in and out by one side" {
  pen = MainAlley { bearing: each(bearings), width: 18, behind: 5, gap: 2, ahead: 5 }
  (layout, destination) = pen.layout()
  expect check_lines(layout, destination, []).1 == 1
}

test "a wide alley's one dead end has its line there, and not on the far side of the alley" {
  set_time_limit(120s)
  for seed in 0..300 {
    var rng = random.new(u64(seed))
    alley = MainAlley { ..random_alley(edit rng), behind: 0 }
    (layout, destination) = alley.layout()
    expect check_lines(layout, destination, [last_end(alley)]).0 == 1
  }
}

fn plot_of(alley: MainAlley, branch: Branch) -> Plot {
  back = (branch.along + branch.width, alley.width + branch.depth)
  Plot(alley.bearing, (branch.along, alley.width), back)
}

// The ends and the branches, in order.
fn dead_ends_of(alley: MainAlley) -> List<Plot> {
  [first_end(alley)] + alley.branches.map(branch => plot_of(alley, branch)) + [last_end(alley)]
}

// Those that open off one turn of the route may come in any order.
fn check_each_line(alley: MainAlley) {
  (layout, destination) = alley.layout()
  for plot in dead_ends_of(alley) { expect check_lines(layout, destination, [plot]).0 == 1 }
}

test "a sliver along a slanted fence doesn't make a side alley part of the alley's end" {
  (bearing, branch) = (Bearing { east: 2, south: -1 }, Branch { along: 12, width: 2, depth: 11 })
  check_each_line(MainAlley { bearing, width: 4, behind: 12, gap: 1, ahead: 7, branches: [branch] })
}

test "nor does far ground that's in sight of both" {
  (bearing, branch) = (Bearing { east: 1, south: 1 }, Branch { along: 12, width: 2, depth: 5 })
  check_each_line(MainAlley { bearing, width: 5, behind: 8, gap: 4, ahead: 10, branches: [branch] })
}

test "a shallow end isn't taken for the way in to a side alley that opens beside it" {
  (bearing, branch) = (bearings[0], Branch { along: 6, width: 3, depth: 12 })
  check_each_line(MainAlley { bearing, width: 8, behind: 6, gap: 9, ahead: 20, branches: [branch] })
}

fn random_branch(edit rng: random.Rng, along: Int) -> Branch {
  width = 1 + rng.below(4)
  Branch { along, width, depth: width + 2 + rng.below(10) }
}

test "a side alley across from the gates has its own line, and so does each end" {
  set_time_limit(120s)
  for seed in 0..200 {
    var rng = random.new(u64(seed))
    var alley = MainAlley { ..random_alley(edit rng), gap: 2 }
    alley.branches = [random_branch(edit rng, alley.behind + 1)]
    check_each_line(alley)
  }
}

test "side alleys along the way have a line each, in the order that they're passed" {
  set_time_limit(120s)
  for seed in 0..200 {
    var rng = random.new(u64(seed))
    var alley = random_alley(edit rng)
    var along = alley.behind + alley.width + 2
    for _ in 0..3 {
      branch = random_branch(edit rng, along)
      alley.branches.push(branch)
      along += branch.width + 2 + rng.below(4)
    }

    alley.gap = along + alley.width - alley.behind
    (layout, destination) = alley.layout()
    expect check_lines(layout, destination, dead_ends_of(alley)).0 == 5
  }
}
