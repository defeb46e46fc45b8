// Tells a dead end from a sliver beside the route, by the shape of the walls around it.
//
// A nook's *mouth* runs from the end of one wall to the nearest point of another. A *trip* goes
// from a square of the route to one that's off it. Squares are given by their top left corners.
import ./geometry { Line, Point, feet_per_step }

// To keep clear of the fences, a route may swerve this many steps into a nook that it's passing.
const swerve = 2

// The squares of a route, and the fences and latched gates that can be reached from it.
pub data Wayside { route: List<Point>, walls: List<Line> }

// Whether one of these trips ends at least as far into a nook as that nook is wide.
pub fn Wayside.has_deep_nook(self, trips: [Line]) -> Bool {
  longest = trips.max_by(trip => trip.feet_squared()) else return false
  nearby = @walls_around(trips)
  ends = Set.of(nearby.flat_map(wall => [wall.from, wall.to]))

  // A nook is deepest where two walls meet.
  to_corners = trips.filter(trip => trip == longest or corners(trip.to).any(at => ends.has(at)))
  ends.any(end => nearby.any(wall => {
    mouth = Line(end, wall.nearest_to(end))
    to_corners.any(trip => goes_deep(trip, mouth))
      and not nearby.any(other => runs_along(other, mouth))
      and not goes_through(@route, mouth)
  }))
}

// Whether an animal that leaves the route at `step`, and walks these squares, ends up behind a
// mouth that the group needn't go through, and at least as far behind it as it's wide.
pub fn Wayside.leads_behind_mouth(self, step: Size, trail: [Point]) -> Bool {
  last = trail[trail.size - 1]
  nearby = @walls_around([Line(@route[step], last)])
  walk = @route[..step] + trail
  ends = Set.of(nearby.flat_map(wall => [wall.from, wall.to]))
  ends.any(end => nearby.any(wall => {
    mouth = Line(end, wall.nearest_to(end))
    corners(last).any(corner => 0 < mouth.along(mouth.to) <= mouth.side(corner).abs())
      and goes_through(walk, mouth)
      and not goes_through(@route, mouth)
      and not nearby.any(other => spoils(other, mouth))
  }))
}

// The walls that are close enough to form a mouth that one of these trips goes deep into.
fn Wayside.walls_around(self, trips: [Line]) -> List<Line> {
  var low = trips[0].to, high = trips[0].to
  for trip in trips {
    steps = 2 * (trip.feet().ceil_div(feet_per_step) + swerve)
    (near, far) = (trip.to.moved(-steps, -steps), trip.to.moved(steps, steps))
    low = Point(min(low.x, near.x), min(low.y, near.y))
    high = Point(max(high.x, far.x), max(high.y, far.y))
  }

  @walls.filter(wall => Line(low, high).is_near(wall))
}

fn goes_deep(trip: Line, mouth: Line) -> Bool {
  // Each of these distances is multiplied by the width of the mouth.
  width = mouth.along(mouth.to)
  twice_start = twice_side(mouth, trip.from)
  width > 0 and corners(trip.to).any(corner => {
    depth = mouth.side(corner)
    starts_outside = twice_start * depth < 0 or twice_start.pow(2) <= (2 * swerve).pow(2) * width
    starts_outside and depth.abs() >= width and 0 <= mouth.along(corner) <= width
  })
}

// Whether a wall sets off from the same post in much the same direction, so that it's no opening.
fn runs_along(wall: Line, mouth: Line) -> Bool {
  wall.has(mouth.from) and [wall.from, wall.to].any(end => mouth.along(end) > mouth.side(end).abs())
}

// Whether a wall shows that this isn't one clear opening, taken straight across.
fn spoils(wall: Line, mouth: Line) -> Bool {
  narrows = [(mouth.from, mouth.to), (mouth.to, mouth.from)].any(((here, across)) => {
    wall.has(here) and Line(across, wall.nearest_to(across)).feet_squared() < mouth.feet_squared()
  })

  narrows or wall.collides(mouth) or mouth.passes(wall.from) or mouth.passes(wall.to)
}

// Whether a walk goes in at this mouth without coming back out.
fn goes_through(walk: [Point], mouth: Line) -> Bool {
  var crossings = 0
  for at in 1..walk.size {
    (from, to) = (walk[at - 1], walk[at])
    changes_side = (twice_side(mouth, from) > 0) != (twice_side(mouth, to) > 0)
    twice_along = mouth.along(from) + mouth.along(to.moved(1, 1))
    if changes_side and 0 <= twice_along <= 2 * mouth.along(mouth.to) { crossings += 1 }
  }

  crossings % 2 == 1
}

fn corners(square: Point) -> [Point; 4] {
  [square, square.moved(1, 0), square.moved(0, 1), square.moved(1, 1)]
}

// Twice the `side` of a square's middle, which makes it a whole number.
fn twice_side(line: Line, square: Point) -> Int {
  line.side(square) + line.side(square.moved(1, 1))
}
