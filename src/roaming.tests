import random
import ./alleys { Bearing, CrossedPen, DeadEnd, OpenPen, bearings }
import ./gate { Gate }
import ./geometry { Coordinate }
import ./helpers { line }
import ./layout { Layout }
import ./pacing { Drive, Square, Walls, square_at }
import ./random_yards
import ./rings
import ./sample
import ./sketches { far_outside, feet, run_fence, southeast_pen }

fn side_alleys(layout: Layout, destination: Point) -> List<SideAlley> {
  yard = Yard(layout)
  Roaming(yard, Plan(yard, 0, destination)).side_alleys
}

test "a side alley is listed as far as the first gate that's free to close it" {
  var layout = sample.layout()
  expect side_alleys(layout, southeast_pen).map(alley => (alley.place, alley.feet))
    == [(feet(44, 40), 36)]

  // Gate 6 was holding this group.
  _ = layout.groups.remove(1)
  expect side_alleys(layout, southeast_pen).map(alley => alley.feet) == [20]
}

test "a side alley that a gate closes at its mouth isn't listed" {
  var layout = sample.layout()
  layout.gates.push(Gate(7, feet(52, 36), 12, feet(52, 24)))
  expect side_alleys(layout, southeast_pen).is_empty()
}

test "a way out of the yard is pointed out" {
  var layout = sample.layout()
  layout.cut(Line(feet(40, 68), feet(48, 68)))
  layout.gates.push(Gate(7, feet(44, 68), 4, feet(48, 68)))
  expect side_alleys(layout, southeast_pen).map(alley => alley.leads_outside) == [true]
}

fn ring(corners: [(Coordinate, Coordinate)]) -> List<Line> {
  points = corners.map(((x, y)) => Point(x, y))
  List.filled_by(points.size, at => Line(points[at], points[(at + 1) % points.size]))
}

// Two pens at the ends of an alley, which goes `drop` steps south on its way east.
fn plain_alley(width: Coordinate, drop: Coordinate) -> Layout {
  var layout = Layout {
    fences: ring([
      (0, 0),
      (5, 0),
      (35, drop),
      (40, drop),
      (40, drop + width),
      (35, drop + width),
      (5, width),
      (0, width),
    ]),
    gates: [
      Gate(1, Point(5, 0), 4 * width, Point(5, width)),
      Gate(2, Point(35, drop), 4 * width, Point(35, drop + width)),
    ],
  }

  layout.add_group(Point(2, 1), 10)
  layout
}

fn lists_only_far_ground(layout: Layout, destination: Point) -> Bool {
  yard = Yard(layout)
  roaming = Roaming(yard, Plan(yard, 0, destination))
  roaming.side_alleys.all(alley => alley.patches.all(patch => {
    roaming.detours[patch] is some(detour) and 4 * detour.distance > 24
  }))
}

test "a plain alley has no side alley within 24 ft of the route, however wide or slanted it is" {
  drop = each(0, 2, 7, 15, 22, 30, 45)
  expect lists_only_far_ground(plain_alley(each(2, 3, 5, 8, 12), drop), Point(38, drop + 1))
}

test "nor has one that's fenced with short panels" {
  (bearing, width) = (each(bearings), each(2, 3, 6))
  var layout = Layout {
    fences: bearing.ring(
      List.filled_by(31, at => (at, 0)) + List.filled_by(31, at => (30 - at, width))
    ),
    gates: [bearing.gate(1, (3, 0), (3, width)), bearing.gate(2, (27, 0), (27, width))],
  }

  layout.add_group(bearing.point(1, 1), 10)
  expect lists_only_far_ground(layout, bearing.point(29, 1))
}

test "a wide dead end off a 12 ft alley is listed, though it's only a little deeper than wide" {
  // These are 40 by 44 ft and 80 by 84 ft, and the route passes 4 ft from the mouth.
  (width, depth, feet) = each((10, 11, 48), (20, 21, 88))
  (layout, destination) = DeadEnd { alley: 3, width, depth }.beside()
  expect side_alleys(layout, destination).map(alley => alley.feet) == [feet]
}

// Whether the plan lists some ground that's to the right of this line.
fn lists_ground_past(layout: Layout, destination: Point, mouth: Line) -> Bool {
  yard = Yard(layout)
  Roaming(yard, Plan(yard, 0, destination)).side_alleys.any(alley => alley.patches.any(patch => {
    corner = yard.ground.grid.corner_of(patch)
    mouth.side(corner) + mouth.side(corner.moved(1, 1)) > 0
  }))
}

test "a dead end that's as deep as it's wide is listed, at any size and angle" {
  set_time_limit(120s)
  for bearing in bearings {
    for alley in [2, 3, 7] {
      for width in [1, 2, 3, 5, 8, 13] {
        for depth in [width, width + 1] {
          dead_end = DeadEnd { bearing, alley, width, depth }
          (side_yard, side_pen) = dead_end.beside()
          expect lists_ground_past(side_yard, side_pen, bearing.line((0, alley), (1, alley)))

          (end_yard, end_pen) = dead_end.ahead()
          mouth = 2 * alley + 6
          expect lists_ground_past(end_yard, end_pen, bearing.line((mouth, 1), (mouth, 0)))
        }
      }
    }
  }
}

test "a pen that stands open to the way is listed, though the route swerves into it" {
  // A 4 ft chute passes a 28 ft opening, with a pen 80 ft square behind that.
  var layout = plain_alley(4, 0)
  layout.add_fence(line(6, 0, 6, 3))
  layout.add_fence(line(6, 3, 34, 3))
  layout.add_fence(line(34, 3, 34, 0))
  layout.fences.append([line(10, 4, 10, 24), line(10, 24, 30, 24), line(30, 24, 30, 4)])
  layout.cut(line(17, 4, 24, 4))
  expect side_alleys(layout, Point(38, 1)).size == 1
}

test "so is one that opens at its corner, onto a slanted alley" {
  var layout = Layout {
    fences: ring([
      (0, 14),
      (14, 0),
      (16, 2),
      (10, 8),
      (27, 8),
      (27, 28),
      (7, 28),
      (7, 11),
      (2, 16),
    ]),
    extra_posts: [Point(4, 14), Point(14, 4)],
    gates: [Gate(1, Point(2, 12), 12, Point(4, 14)), Gate(2, Point(12, 2), 12, Point(14, 4))],
  }

  layout.add_group(Point(2, 14), 10)
  expect side_alleys(layout, Point(14, 2)).size == 1
}

test "a pen that's wider than its opening is listed, at any size and angle" {
  set_time_limit(120s)
  for bearing in bearings {
    for alley in [1, 2, 3, 5] {
      for (opening, width) in [(2, 3), (2, 12), (4, 5), (4, 20), (6, 11), (10, 11), (10, 20)] {
        pen = OpenPen { bearing, alley, opening, width }
        for (layout, destination) in [pen.facing(), pen.cornering()] {
          expect lists_ground_past(layout, destination, bearing.line((0, alley), (1, alley)))
        }
      }
    }
  }
}

test "a place where the alley only widens isn't listed" {
  (layout, destination) = DeadEnd { alley: 3, width: each(10, 20), depth: each(1, 3, 5) }.beside()
  expect side_alleys(layout, destination).is_empty()
}

// Whether this patch is in the ring that's made by the route and a way back round these corners.
fn is_encircled(yard: Yard, plan: Plan, corners: [Point], patch: Size) -> Bool {
  grid = yard.ground.grid
  points = plan.route.patches.map(step => grid.corner_of(step)) + corners
  spot = grid.corner_of(patch)
  sides = List.filled_by(points.size, at => Line(points[at], points[(at + 1) % points.size]))
  sides.count(
    line => (line.from.y > spot.y) != (line.to.y > spot.y) and line.side(spot) * line.south() > 0
  ) % 2 == 1
}

// Checks that all ground over 24 ft from the route is listed, in at most one line for each side of
// the route. Returns how many lines that is.
fn check_far_ground(layout: Layout, destination: Point, bearing: Bearing) -> Size {
  yard = Yard(layout)
  plan = Plan(yard, 0, destination)
  (roaming, origin, target) = (Roaming(yard, plan), plan.origin(yard), plan.target(yard))
  listed = Set.of(roaming.side_alleys.flat_map(alley => alley.patches))
  for patch, detour in roaming.detours {
    area = yard.ground.areas[patch]
    if detour is some(way) and 4 * way.distance > 24 {
      expect origin[area] or target[area] or listed.has(patch)
    }
  }

  way_back = [bearing.point(60, -9), bearing.point(-9, -9)]
  sides = roaming.side_alleys
    .filter(alley => alley.feet > 24)
    .map(alley => is_encircled(yard, plan, way_back, alley.patches[0]))
  expect Set.of(sides).size == sides.size
  sides.size
}

test "a plain bay's far ground takes one line, or two if a slanted route cuts through it" {
  set_time_limit(120s)
  for bearing in bearings {
    for width in [8, 11, 20] {
      for depth in [1, 2, 3, 4, 6, 9, 25] {
        (layout, destination) = DeadEnd { bearing, alley: 2, width, depth }.beside()
        lines = check_far_ground(layout, destination, bearing)
        expect lines <= 1 or bearing.line((0, 0), (1, 0)).is_slanted()
      }
    }
  }
}

test "a pen that the route runs down the middle of takes a line for each side" {
  pen = CrossedPen { bearing: each(bearings), length: 6, width: 24, entry: 11, exit: 11 }
  (layout, destination) = pen.layout()
  expect check_far_ground(layout, destination, pen.bearing) == 2
}

test "a plain pen's far ground takes one line on each side, however the route crosses it" {
  set_time_limit(120s)
  var lines = 0
  for seed in 0..300 {
    var rng = random.new(u64(seed))
    (bearing, turns) = (bearings[seed % bearings.size], rng.below(2) == 0)
    (length, width) = (4 + rng.below(22), 4 + rng.below(22))
    (entry, exit) = (rng.below(width - 1), 1 + rng.below((if turns { length } else { width }) - 2))
    (layout, destination) = CrossedPen { bearing, length, width, entry, exit, turns }.layout()
    lines += check_far_ground(layout, destination, bearing)
  }

  expect lines > 200
}

test "dead ends off a pen that the route crosses keep their own lines" {
  var layout = sketches.alley_with_bay(24, 104, 84)
  for (from, to, back) in [(32, 44, 124), (80, 92, 104)] {
    layout.cut(Line(feet(from, 84), feet(to, 84)))
    run_fence(edit layout, [(from, 84), (from, back), (to, back), (to, 84)])
  }

  layout.cut(Line(feet(104, 20), feet(104, 24)))
  run_fence(edit layout, [(104, 20), (112, 20), (112, 24), (104, 24)])
  expect side_alleys(layout, feet(116, 8)).map(alley => alley.feet).sorted() == [20, 92, 112]
}

test "a dead end's line that covers a pen too has its place at the dead end" {
  var layout = sketches.alley_with_bay(24, 104, 84)
  layout.cut(Line(feet(32, 84), feet(44, 84)))
  run_fence(edit layout, [(32, 84), (32, 124), (44, 124), (44, 84)])
  expect side_alleys(layout, feet(116, 8)).map(alley => (alley.feet, alley.place))
    == [(112, feet(36, 84))]
}

test "the line for a wide alley's dead end isn't placed halfway along the alley's far side" {
  var layout = sketches.alley_with_pens((52, 300), [4, 200])
  layout.add_group(feet(76, 8), 20)
  [alley] = side_alleys(layout, feet(76, 204)) else panic("there's one dead end")
  expect alley.feet == 132 and alley.place.y >= feet(52, 212).y
}

test "two bays with just a fence between them take a line each" {
  var layout = sketches.alley_with_bay(24, 104, 44)
  run_fence(edit layout, [(64, 16), (64, 44)])
  expect side_alleys(layout, feet(116, 8)).map(alley => alley.feet) == [32, 32]
}

test "two dead ends off one corner of the way keep their own lines" {
  var layout = Layout {}
  run_fence(edit layout, [(12, 24), (12, 0), (24, 0), (24, 24), (60, 24), (60, 36), (24, 36)])
  run_fence(edit layout, [(24, 36), (24, 48), (12, 48), (12, 36), (0, 36), (0, 12), (12, 12)])
  sketches.hang_gate(edit layout, (12, 12), (24, 12))
  sketches.hang_gate(edit layout, (48, 24), (48, 36))
  layout.add_group(feet(16, 4), 20)
  expect side_alleys(layout, feet(52, 28)).map(alley => alley.feet) == [28, 20]
}

test "both ends of a way round an island are listed" {
  var layout = plain_alley(12, 0)
  layout.fences.append(ring([(8, 3), (32, 3), (32, 9), (8, 9)]))
  expect side_alleys(layout, Point(38, 1)).size == 2
}

test "a listed side alley can be reached, and all ground far off the way is listed" {
  set_time_limit(120s)
  var plans = 0, side_alley_count = 0, escapes = 0
  for seed in 0..1500 {
    var kinds: List<random_yards.Kind> = [:maze(5)]
    kinds.grow_by(4, :block(8 + seed % 6))
    var (yard, destination, rng) = random_yards.pick_move(seed, kinds) else continue
    plan = Plan(yard, 0, destination) catch _ { continue }
    roaming = Roaming(yard, plan)
    compare_with_rings(yard, plan, roaming, edit rng)
    plans += 1
    side_alley_count += roaming.side_alleys.size
    escapes += roaming.side_alleys.count(alley => alley.leads_outside)
  }

  // The yards have to be varied enough for that to mean something.
  expect plans > 200 and side_alley_count > 50 and escapes > 0
}

fn compare_with_rings(yard: Yard, plan: Plan, roaming: Roaming, edit rng: random.Rng) {
  group = yard.layout.groups[plan.mover]
  fences = yard.layout.fences
  for _ in 0..12 {
    probe = random_yards.spot(edit rng, cells: 5)
    patch = yard.ground.grid.patch_at(probe)
    is_listed = roaming.side_alleys.any(alley => alley.patches.has(patch))
    if rings.are_divided(fences + latched_lines(plan.during), group.spot, probe) {
      expect not is_listed
    } else if roaming.detours[patch] is some(detour) {
      expect is_listed
        or 4 * detour.distance <= 24
        or not rings.are_divided(fences + latched_lines(yard.layout.gates), group.spot, probe)
        or not rings.are_divided(fences + latched_lines(plan.after), plan.destination, probe)
    } else {
      expect roaming.side_alleys.any(alley => alley.leads_outside)
    }
  }

  can_escape = not rings.are_divided(fences + latched_lines(plan.during), group.spot, far_outside)
  expect roaming.side_alleys.any(alley => alley.leads_outside) == can_escape
}

// The width of the largest block of ground that has this square at its top left, and no wall in it.
fn clear_width(walls: Walls, corner: Square) -> Int {
  var width = 1
  loop {
    for at in 0..=width {
      (east, south) = (corner.moved(width, at), corner.moved(at, width))
      inward = [(east, east.moved(-1, 0)), (south, south.moved(0, -1))]
      sideways = [(east, east.moved(0, -1)), (south, south.moved(-1, 0))]
      if inward.any(step => walls.barred.has(step)) { return width }
      if at > 0 and sideways.any(step => walls.barred.has(step)) { return width }
    }

    width += 1
  }
}

// The route at its full width, with how wide it is at each square.
fn full_width(walls: Walls, route: [Square]) -> Map<Square, Int> {
  var widths = Map<Square, Int>()
  for corner, _ in walls.steps_from(route) {
    width = clear_width(walls, corner)
    if not route.any(at => 0 <= at.x - corner.x < width and 0 <= at.y - corner.y < width) {
      continue
    }

    for at in 0..width * width {
      edit widest = widths.get_or_insert(corner.moved(at % width, at / width), 0)
      widest = max(widest, width)
    }
  }

  widths
}

// The ground behind each opening between two posts that goes at least as far back as it's wide.
fn deep_nooks(drive: Drive) -> List<List<Square>> {
  walls = drive.walls(drive.plan.during)
  reached = walls.steps_from(drive.route)
  posts = drive.yard.layout.posts()
  mouths = posts.flat_map(from => {
    posts.filter(to => from < to and (from.x == to.x or from.y == to.y)).map(to => Line(from, to))
  })

  mouths.filter_map(mouth => {
    steps = pacing.faces(mouth)
    if steps.any(step => walls.barred.has(step) or not reached.has(step.0)) { return none }
    var shut = copy walls
    shut.add(mouth)
    in_front = shut.steps_from(drive.route)
    behind = reached.keys().filter(square => not in_front.has(square))

    (east, south) = if mouth.from.x == mouth.to.x { (steps.size, 0) } else { (0, steps.size) }
    is_deep = steps.any(((one, other)) => {
      behind.has(one.moved(east, south)) or behind.has(other.moved(-east, -south))
    })

    if is_deep { behind } else { none }
  })
}

// Returns how many nooks had to be listed. The model knows of no slanted openings, so it would
// object to a room that's listed for lying behind one. About one maze in 250 has that, but none of
// these.
fn compare_with_paces(drive: Drive) -> Int {
  Drive { yard, plan, route } = drive
  reached = drive.walls(plan.during).steps_from(route)
  old_space = drive.walls(yard.layout.gates).steps_from([square_at(yard.layout.groups[0].spot)])
  new_space = drive.walls(plan.after).steps_from([square_at(plan.destination)])
  way = full_width(drive.walls(plan.during), route)
  between = reached.keys().filter(at => not old_space.has(at) and not new_space.has(at))
  far = Set.of(between.filter(at => 4 * reached[at] > 24))
  aside = Set.of(between.filter(at => far.has(at) or not way.has(at)))

  var listed = Set<Square>()
  for alley in Roaming(yard, plan).side_alleys {
    squares = Set.of(alley.patches.map(patch => square_at(yard.ground.grid.corner_of(patch))))
    expect aside.has_all(squares) and not listed.has_any(squares)
    distances = squares.map(square => reached[square])
    expect distances.map(steps => 4 * steps).max() == alley.feet

    // The place is where the line's ground starts, on the way to its farthest part. That way may
    // take 32 ft longer than the shortest, to cross the mouth, and may end 8 ft short.
    mouth = square_at(alley.place)
    paces = drive.walls(plan.during).steps_from([mouth])
    expect squares.has(mouth)
    expect squares.any(square => {
      4 * reached[square] + 8 >= alley.feet
        and reached[mouth] + paces[square] <= reached[square] + 8
    })

    expect paces.any((square, steps) => {
      steps == 1
        and reached[square] < reached[mouth]
        and (way.has(square) or not squares.has(square))
    })

    listed.add_all(squares)
  }

  expect listed.has_all(far)

  // What's left out lies along the edge of the way, within a step and a third of its width.
  for square in aside.difference(listed) {
    expect way.any(
      (at, width) => 3 * ((at.x - square.x).abs() + (at.y - square.y).abs() - 1) <= width
    )
  }

  nooks = deep_nooks(drive)
    .filter(nook => nook.all(at => not old_space.has(at) and not new_space.has(at)))
  for squares in nooks { expect squares.any(square => listed.has(square)) }
  nooks.size
}

test "the side alleys of a maze are those that pacing it out finds" {
  set_time_limit(120s)
  var nooks = 0
  for seed in 0..400 {
    nooks += compare_with_paces(pacing.drive(seed) else continue)
  }

  expect nooks > 200
}

// Checks that each line has a place of its own, in its own ground. Ground that's too thin to have a
// point in it has one just outside. Returns how many lines there were of each kind.
fn check_places(yard: Yard, plan: Plan) -> (Int, Int) {
  ground = yard.ground
  grid = ground.grid
  alleys = Roaming(yard, plan).side_alleys
  places = alleys.map(alley => alley.place)
  expect Set.of(places).size == places.size

  slanted = (yard.layout.fences + latched_lines(plan.during)).filter(wall => wall.is_slanted())
  has_point = List.filled_by(grid.patch_count(), patch => {
    corner = grid.corner_of(patch)
    grid.patch_at(corner) == patch and not slanted.any(wall => wall.has(corner))
  })

  open = ground.gateways.filter(gateway => gateway.is_open(plan.during))
  network = ground.network(ground.steps_through(open))
  var thin = 0
  for alley in alleys {
    place = grid.patch_at(alley.place)
    expect has_point[place]
    if alley.patches.has(place) { continue }
    expect not alley.patches.any(patch => has_point[patch])

    // From across a fence, the rider would have to go round, and would pass a better place.
    walk = network.graph.shortest_path(place, patch => alley.patches.has(patch))
      else panic("he can't get there")
    expect walk[1..].all(patch => {
      not has_point[patch]
        or places.has(grid.corner_of(patch))
        or alleys.any(other => other.patches.has(patch))
    })

    thin += 1
  }

  (alleys.size - thin, thin)
}

test "each line's place is in its own ground, and never across a fence from it" {
  set_time_limit(120s)
  var inside = 0, beside = 0
  for seed in 0..3000 {
    kinds: List<random_yards.Kind> = [:thicket, :tangle, :block(12), :crossed_pen]
    (yard, destination, _) = random_yards.pick_move(seed, kinds) else continue
    plan = Plan(yard, 0, destination) catch _ { continue }
    counts = check_places(yard, plan)
    (inside, beside) = (inside + counts.0, beside + counts.1)
  }

  expect inside > 1000 and beside > 100
}
