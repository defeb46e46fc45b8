// Tells the two ends of a straight alley from a pen, though each end is in sight of the other.
//
// An *end* is ground that runs on along a fence, beyond all of the route. A pen that the route goes
// through or past has at most one along each fence. There are two only if the route turns in and
// out again by the same side.
part of roaming

const ragged_feet = raggedness * feet_per_step

// The outermost patches of some ground, and the squares of the route that it's reached from.
data Outline { tips: List<Size>, turnings: List<Point> }

// An end starts as many feet along the fence as the route gets, and goes on for `depth` more.
data End { fence: Line, start: Int, depth: Int }

// Returns a listing for each end of this ground, if it may be an alley, or else one for all of it.
fn Terrain.parted_into_ends(self, take pocket: Pocket) -> List<Listing> {
  @as_two_ends(pocket) else [Listing { lead: pocket }]
}

fn Terrain.as_two_ends(self, pocket: Pocket) -> List<Listing>? {
  outline = @outline(pocket)
  spots = outline.tips.map(patch => @ground.grid.corner_of(patch))
  ends = try @fences_by(spots)
    .filter_map(fence => {
      [try @end_along(fence, outline), try @end_along(Line(fence.to, fence.from), outline)]
    })
    .first()

  // The arms of a fork share an entrance, so one rider can watch both.
  back = farthest_in(pocket)
  if @leads_outside(pocket) or not @is_in_sight_of_route(back) { return none }

  var listings = List.filled(2, Listing { lead: [] }), middle = Pocket()
  for stray in pocket {
    spot = @ground.grid.corner_of(stray.patch)
    match ends.find_where(end => end.fence.feet_ahead(spot) > end.start) {
      some(at) => listings[at].lead.push(stray)
      none => middle.push(stray)
    }
  }

  // Where the shading runs from one end to the other, it takes an alley's shape to part them.
  length = spread(spots.map(spot => ends[0].fence.feet_ahead(spot)))
  width = spread((spots + outline.turnings).map(spot => ends[0].fence.feet_aside(spot)))
  is_alley = length > 2 * width and ends.all(end => 2 * end.depth >= width)
  if not is_alley and @is_one_stretch(pocket, listings.map(end => farthest_in(end.lead).patch)) {
    return none
  }

  // The ground between the ends has its own line only if it's longer than both.
  match listings.find_where(end => length_of(end.lead) == back.detour.distance) {
    some(at) => listings[at].rest = middle
    none => listings.push(Listing { lead: middle })
  }

  listings
}

fn Terrain.outline(self, pocket: Pocket) -> Outline {
  var steps = pocket.map(stray => stray.detour.step)
  steps.dedup()
  Outline {
    tips: @corners(pocket) + @extremes(pocket, [(0, -1), (1, 0), (0, 1), (-1, 0)]),
    turnings: Set.of(steps).map(step => @wayside.route[step]),
  }
}

// The fences and latched gates that pass these spots. Those that run lengthwise come first.
fn Terrain.fences_by(self, spots: [Point]) -> List<Line> {
  boxes = spots.map(
    spot => Line(spot.moved(-raggedness, -raggedness), spot.moved(raggedness, raggedness))
  )
  @wayside.walls
    .filter(wall => wall.from != wall.to and boxes.any(box => box.is_near(wall)))
    .filter(wall => spots.any(spot => Line(spot, wall.nearest_to(spot)).feet() <= ragged_feet))
    .sorted_by(wall => -spread(spots.map(spot => wall.feet_ahead(spot))))
}

// How many feet are covered by squares at these distances.
fn spread(feet: [Int]) -> Int {
  (some(least), some(most)) = (feet.min(), feet.max()) else panic("there's a square")
  most - least + feet_per_step
}

// Returns none unless the ground goes on plainly farther than the route does.
fn Terrain.end_along(self, fence: Line, outline: Outline) -> End? {
  grid = @ground.grid
  tip = try outline.tips.max_by(patch => fence.feet_ahead(grid.corner_of(patch)))
  back = fence.feet_ahead(grid.corner_of(tip))
  start = try outline.turnings.map(spot => fence.feet_ahead(spot)).max()
  slack = if fence.is_slanted() { ragged_feet } else { feet_per_step }
  if back - start <= slack { return none }

  // The route may come level with a corner, though it's nearer to it somewhere else.
  level = graph.reachable([tip], patch => @next_to(patch).filter(next => {
    @detours[next] is not none and (fence.feet_ahead(grid.corner_of(next)) - back).abs() <= slack
  }))

  if level.any(patch => @detours[patch]?.distance == 0) { return none }
  End { fence, start, depth: back - start }
}

// Whether an animal could walk between these patches without leaving this ground.
fn Terrain.is_one_stretch(self, pocket: Pocket, patches: [Size]) -> Bool {
  inside = Set.of(pocket.map(stray => stray.patch))
  reached = graph.reachable(patches[..1], patch => @next_to(patch).filter(next => inside.has(next)))
  patches.all(patch => reached.has(patch))
}
