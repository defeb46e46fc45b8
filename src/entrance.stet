// Finds where a side alley starts, which gives its line a place and a turn in the walking order.
//
// Its *entrance* is the patches by which an animal comes into it.
part of roaming

// An entrance reaches at most this far to the side of the shortest walks through it.
const entrance_spread_feet = 16

// How many steps up and down the route to look for a turn on the entrance's own side of a gate.
const turn_search_steps = 4

// Where an animal comes into this ground on its way to the farthest part. Some other part may be
// nearer to the route, such as a sliver or the far side of a wide alley.
fn Terrain.entrance_of(self, lead: Pocket, leads: [Size?]) -> List<Stray> {
  (front, distance) = @walk_out_from_back(lead, leads)

  // The shortest walks may keep to one side of the entrance, so this takes the rest of it too.
  spots = front.map(patch => @ground.grid.corner_of(patch))
  behind = lead.filter(stray => stray.detour.distance == distance + 1 and not stray.is_fringe())
  leads_on = Set.of(behind.flat_map(stray => @next_to(stray.patch)))
  lead.filter(stray => {
    if stray.detour.distance != distance { return false }
    if front.has(stray.patch) { return true }
    spot = @ground.grid.corner_of(stray.patch)
    leads_on.has(stray.patch)
      and @ways_back(stray.patch, distance).any(next => leads[next] is none)
      and spots.any(other => Line(spot, other).feet() <= entrance_spread_feet)
  })
}

// Follows every shortest walk from the farthest part toward the route, until it could step off the
// listed ground. Returns the patches at which the longest of those stop, and their distance.
fn Terrain.walk_out_from_back(self, lead: Pocket, leads: [Size?]) -> (Set<Size>, Size) {
  length = length_of(lead)
  back = nearest_in(lead.filter(stray => stray.detour.distance + raggedness >= length))
  var front = Set.of(back.map(stray => stray.patch)), distance = length_of(back)
  loop {
    var nearer = Set<Size>()
    for patch in front {
      ways = @ways_back(patch, distance)
      if ways.any(next => leads[next] is none) { continue }
      nearer.extend(ways.filter(next => leads[next] == leads[patch]))
    }

    if nearer.is_empty() { return (front, distance) }
    (front, distance) = (nearer, distance - 1)
  }
}

// The place for a line: the point in its own ground that's nearest to the middle of its entrance.
// That ground may be too thin to have one, and is then given the first outside it that's no other
// line's.
fn Terrain.place_for(
  self,
  lead: Pocket,
  entrance: [Stray],
  leads: [Size?],
  unusable: Set<Point>,
) -> Point {
  middle = entrance[entrance.size / 2].patch
  spot = @ground.grid.corner_of(middle)
  for strays in [entrance, lead] {
    points = strays.filter_map(stray => @usable_point_in(stray.patch, unusable))
    if points.min_by(point => Line(spot, point).feet_squared()) is some(nearest) { return nearest }
  }

  beside = graph.first_reachable(
    [middle] + entrance.map(stray => stray.patch),
    patch => leads[patch] is none and @usable_point_in(patch, unusable) is not none,
    patch => @next_to(patch),
  )

  // There may be more slivers than there are points to go round.
  @ground.grid.corner_of(beside else middle)
}

fn Terrain.usable_point_in(self, patch: Size, unusable: Set<Point>) -> Point? {
  point = try @ground.grid.point_in(patch)
  if unusable.has(point) { none } else { point }
}

// The points that are right on a slanted fence or gate, and so on neither side of it.
fn Terrain.points_on_slants(self) -> Set<Point> {
  Set.of(@wayside.walls.filter(wall => wall.is_slanted()).flat_map(wall => {
    wall.dots().map(((x, y)) => Point(x, y)).filter(point => wall.has(point))
  }))
}

// The patches that are a step nearer to the route than this one, which is at this distance.
fn Terrain.ways_back(self, patch: Size, distance: Size) -> List<Size> {
  @next_to(patch).filter(next => @detours[next]?.distance == distance - 1)
}

// The step of the route that's nearest to an entrance may be just across a slanted gate from it.
// Returns the closest step that's taken on the entrance's own side, if there's one near.
fn Terrain.turn_for(self, entrance: Stray) -> Size {
  (nearest, area) = (entrance.detour.step, @ground.areas[entrance.patch])
  var turn: Size? = none
  (first, last) = (nearest - turn_search_steps, nearest + turn_search_steps)
  for step in max(first, 0)..min(last + 1, @route.size - 1) {
    is_in_area = @route[step..step + 2].all(patch => @ground.areas[patch] == area)
    if is_in_area and (turn is none or step <= nearest) { turn = step }
  }

  turn else nearest
}
