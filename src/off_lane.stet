// Finds the ground that's a side alley for its shape, however near the route it is.
part of roaming

// The pockets outside every block that has some of the route in it, but for slivers at its edge.
fn Terrain.pockets_off_lane(self, lane: Lane) -> List<Pocket> {
  route_areas = Set.of(@route.map(patch => @ground.areas[patch]))
  var pockets = @find_pockets(@strays_outside(lane.touched))
  pockets.retain(pocket => {
    may_be_sliver =
      is_shallow(pocket) and pocket.all(stray => route_areas.has(@ground.areas[stray.patch]))
    not may_be_sliver or @is_deep_nook(pocket)
  })

  pockets
}

// A block that the route only brushes may be a whole pen, which stands open to the way. Returns the
// pockets of that kind that have no ground in one that's been `found` already.
fn Terrain.brushed_pockets(self, lane: Lane, found: [Pocket]) -> List<Pocket> {
  var is_found = List.filled(@detours.size, false)
  for pocket in found {
    for stray in pocket { is_found[stray.patch] = true }
  }

  var pockets = @find_pockets(@strays_outside(lane.travelled))
  pockets.retain(pocket => {
    pocket.any(stray => lane.touched[@ground.grid.square_of(stray.patch)])
      and not pocket.any(stray => is_found[stray.patch])
      and @is_behind_mouth(pocket)
  })

  pockets
}

// For each patch, whether it has a detour and isn't in one of these squares of the yard.
fn Terrain.strays_outside(self, squares: [Bool]) -> List<Bool> {
  List.filled_by(@detours.size, patch => {
    @detours[patch] is not none
      and (not squares[@ground.grid.square_of(patch)] or @ground.areas[patch] == outside)
  })
}

// A slanted fence leaves slivers at the edge of the lane, and the wider the lane is, the deeper
// those are. The lane also spreads into a dead end as far as that's wide, and what it leaves of one
// can be just as shallow, so only the walls can tell the two apart.
fn is_shallow(pocket: Pocket) -> Bool {
  (nearest, farthest) = distance_range(pocket)
  3 * (farthest - nearest) < nearest or pocket.all(stray => stray.is_fringe())
}

fn Terrain.is_deep_nook(self, pocket: Pocket) -> Bool {
  @wayside.has_deep_nook(pocket.map(stray => {
    Line(@wayside.route[stray.detour.step], @ground.grid.corner_of(stray.patch))
  }))
}

fn Terrain.is_behind_mouth(self, pocket: Pocket) -> Bool {
  farthest = farthest_in(pocket)
  var trail = List<Point>(), next: Size? = farthest.patch
  while next is some(patch) {
    trail.push(@ground.grid.corner_of(patch))
    next = @all_detours[patch]?.came_from
  }

  @wayside.leads_behind_mouth(farthest.detour.step, trail.reversed())
}
