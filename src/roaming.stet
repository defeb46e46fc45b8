// Where the moving group can get to during a move, and the side alleys among that ground.
import graph { UnionFind }
import ./gate { latched_lines }
import ./geometry { Line, Point, feet_per_step }
import ./ground { outside }
import ./nook { Wayside }
import ./plan { Plan }
import ./yard { Yard }

// Ground that's entered from places farther apart on the route than this many steps counts as two
// side alleys, so that both ends of a loop are listed.
const same_turning = 4

// How a patch is reached: by leaving the route at `step`, and going `distance` more steps.
pub data Detour { step: Size, distance: Size }

pub data SideAlley {
  // The step of the route at which it branches off.
  step: Size,
  mouth: Point,
  // How far from the route an animal could get in it.
  feet: Int,
  leads_outside: Bool,
  patches: List<Size>,
}

pub data Roaming {
  // For each patch, how the group could reach it. The outside is only followed for one step.
  detours: List<Detour?>,
  side_alleys: List<SideAlley>,
}

pub fn Roaming.new(yard: Yard, plan: Plan) -> Roaming {
  ground = yard.ground
  steps = ground.steps_through(ground.gateways.filter(gateway => gateway.is_open(plan.during)))
  detours = find_detours(yard, plan, steps)
  Roaming { side_alleys: find_side_alleys(yard, plan, steps, detours), detours }
}

fn find_detours(yard: Yard, plan: Plan, steps: [(Int, Int)]) -> List<Detour?> {
  network = yard.ground.network(steps)
  var detours: List<Detour?> = List.filled(yard.ground.grid.patch_count(), none)
  var pending = Deque<(Size, Detour)>()
  for step, patch in plan.route.patches { pending.push_back((patch, Detour { step, distance: 0 })) }

  while pending.pop_front() is some((patch, detour)) {
    if detours[patch] is not none { continue }
    detours[patch] = detour
    if yard.ground.areas[patch] == outside { continue }
    for next in network.successors(patch) {
      pending.push_back((next, Detour { ..detour, distance: detour.distance + 1 }))
    }
  }

  detours
}

// A side alley is ground that the group can reach, but that isn't where it starts, where it ends or
// in the lane between them.
fn find_side_alleys(
  yard: Yard,
  plan: Plan,
  steps: [(Int, Int)],
  detours: [Detour?],
) -> List<SideAlley> {
  ground = yard.ground
  (origin, target, lane) = (plan.origin(yard), plan.target(yard), lane_squares(yard, plan))
  strays = List.filled_by(detours.size, patch => {
    area = ground.areas[patch]
    is_in_lane = lane[ground.grid.square_of(patch)] and area != outside
    if origin[area] or target[area] or is_in_lane { none } else { detours[patch] }
  })

  var joined = UnionFind.new(), fringe = Set<Int>()
  for (from, to) in steps {
    match (strays[from], strays[to]) {
      (some(a), some(b)) => if (a.step - b.step).abs() <= same_turning {
        _ = joined.union(from, to)
      }
      (some(_), none) => fringe.add(from)
      (none, some(_)) => fringe.add(to)
      (none, none) => {}
    }
  }

  var pockets = Map<Size, List<Stray>>()
  for patch, stray in strays {
    if stray is some(detour) {
      pockets.get_or_insert(joined.find(patch), [])
        .push(Stray { patch, detour, is_fringe: fringe.has(patch) })
    }
  }

  route_areas = Set.of(plan.route.patches.map(patch => ground.areas[patch]))
  wayside = find_wayside(yard, plan, detours)
  pockets.filter_map((_, pocket) => as_side_alley(yard, route_areas, wayside, pocket))
}

fn find_wayside(yard: Yard, plan: Plan, detours: [Detour?]) -> Wayside {
  grid = yard.ground.grid
  var is_reached = List.filled(grid.square_count(), false)
  for patch, detour in detours {
    if detour is not none { is_reached[grid.square_of(patch)] = true }
  }

  walls = (yard.layout.fences + latched_lines(plan.during)).filter(wall => {
    wall.dots().any(((x, y)) => grid.squares_around(x, y).any(square => is_reached[square]))
  })

  Wayside { route: plan.route.patches.map(patch => grid.corner_of(patch)), walls }
}

// A patch that's off the way. It's on the fringe if one step leads back.
data Stray { patch: Size, detour: Detour, is_fringe: Bool }

// Returns none for a sliver at the edge of the lane, such as a slanted fence leaves. The wider the
// lane is, the deeper those are. The lane also spreads into a dead end as far as that's wide, and
// what it leaves of one can be just as shallow, so only the walls can tell the two apart.
fn as_side_alley(
  yard: Yard,
  route_areas: Set<Size>,
  wayside: Wayside,
  pocket: [Stray],
) -> SideAlley? {
  nearest = try pocket.map(stray => stray.detour.distance).min()
  farthest = try pocket.map(stray => stray.detour.distance).max()
  areas = Set.of(pocket.map(stray => yard.ground.areas[stray.patch]))
  is_shallow = 3 * (farthest - nearest) < nearest or pocket.all(stray => stray.is_fringe)
  if is_shallow and route_areas.has_all(areas) {
    trips = pocket.map(stray => {
      Line(wayside.route[stray.detour.step], yard.ground.grid.corner_of(stray.patch))
    })

    if not wayside.has_deep_nook(trips) { return none }
  }

  entrance = pocket.filter(stray => stray.detour.distance == nearest)
  middle = entrance[entrance.size / 2]
  SideAlley {
    step: try entrance.map(stray => stray.detour.step).min(),
    mouth: yard.ground.grid.corner_of(middle.patch),
    feet: farthest * feet_per_step,
    leads_outside: areas.has(outside),
    patches: pocket.map(stray => stray.patch),
  }
}

// The lane is the route at the full width of the ground that it goes through. It's made of every
// square block that has some of the route in it, and no fence or latched gate.
fn lane_squares(yard: Yard, plan: Plan) -> List<Bool> {
  grid = yard.ground.grid
  count = grid.square_count()
  var is_walled = List.filled(count, false)
  for wall in yard.layout.fences + latched_lines(plan.during) {
    for (x, y) in wall.dots() { is_walled[grid.square_at(x, y)] = true }
  }

  // Take the blocks that have a square as their bottom right. `widest` is the width of the largest
  // that has no wall in it, and `needed` that of the smallest that has some of the route.
  var widest = List.filled(count, 1), needed = List.filled(count, Int(count))
  for patch in plan.route.patches { needed[grid.square_of(patch)] = 1 }
  for square in grid.columns..count {
    if square % grid.columns == 0 { continue }
    (left, above, corner) = (square - 1, square - grid.columns, square - grid.columns - 1)
    if not is_walled[square] {
      widest[square] += min(widest[corner], min(widest[left], widest[above]))
    }

    if needed[square] > 1 {
      needed[square] = 1 + min(needed[corner], min(needed[left], needed[above]))
    }
  }

  // Now fill in each block that has both, back from its bottom right.
  var fill = List.filled_by(count, square => if needed[square] <= widest[square] {
    widest[square]
  } else {
    0
  })

  for square in reverse 0..count {
    if fill[square] <= 1 { continue }
    for next in [square - 1, square - grid.columns, square - grid.columns - 1] {
      fill[next] = max(fill[next], fill[square] - 1)
    }
  }

  fill.map(width => width > 0)
}
