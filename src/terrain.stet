// The ground during the drive, as every pass sees it.
part of roaming

// The patches along a slanted fence may be out of line by this many steps.
const raggedness = 2

data Terrain {
  ground: read Ground,
  route: [Size],
  wayside: Wayside,
  // The steps between patches that no latched gate stops, and the same as a graph.
  steps: List<(Int, Int)>,
  network: Network,
  // For each patch, how the group could reach it.
  all_detours: List<Detour?>,
  // The same, but with none in the group's old and new spaces, which are never side alleys.
  detours: List<Detour?>,
}

fn Terrain.new(yard: Yard, plan: Plan) -> Terrain {
  ground = yard.ground
  steps = ground.steps_through(ground.gateways.filter(gateway => gateway.is_open(plan.during)))
  network = ground.network(steps)
  all_detours = find_detours(yard, plan, network)
  (origin, target) = (plan.origin(yard), plan.target(yard))
  detours = List.filled_by(all_detours.size, patch => {
    area = ground.areas[patch]
    if origin[area] or target[area] { none } else { all_detours[patch] }
  })

  wayside = find_wayside(yard, plan, all_detours)
  Terrain {
    ground: yard.ground,
    route: plan.route.patches,
    wayside,
    steps,
    network,
    all_detours,
    detours,
  }
}

fn find_detours(yard: Yard, plan: Plan, network: Network) -> List<Detour?> {
  var detours: List<Detour?> = List.filled(yard.ground.grid.patch_count(), none)
  var pending = Deque<(Size, Detour)>()
  for step, patch in plan.route.patches { pending.push_back((patch, Detour { step, distance: 0 })) }

  while pending.pop_front() is some((patch, detour)) {
    if detours[patch] is not none { continue }
    detours[patch] = detour
    if yard.ground.areas[patch] == outside { continue }
    for next in network.successors(patch) {
      pending.push_back(
        (next, Detour { ..detour, distance: detour.distance + 1, came_from: patch })
      )
    }
  }

  detours
}

fn find_wayside(yard: Yard, plan: Plan, detours: [Detour?]) -> Wayside {
  grid = yard.ground.grid
  var is_reached = List.filled(grid.square_count(), false)
  for patch, detour in detours {
    if detour is not none { is_reached[grid.square_of(patch)] = true }
  }

  walls = (yard.layout.fences + latched_lines(plan.during)).filter(wall => {
    wall.dots().any(((x, y)) => grid.squares_around(x, y).any(square => is_reached[square]))
  })

  Wayside { route: plan.route.patches.map(patch => grid.corner_of(patch)), walls }
}

fn Terrain.next_to(self, patch: Size) -> List<Size> {
  @network.successors(patch).map(next => Size(next))
}

// Whether an animal could walk from one patch to the other, by squares that a straight line between
// them might touch.
fn Terrain.is_in_sight(self, from: Size, to: Size) -> Bool {
  grid = @ground.grid
  line = Line(grid.corner_of(from), grid.corner_of(to))
  seen = graph.reachable([from], patch => {
    @next_to(patch).filter(next => {
      corner = grid.corner_of(next)
      line.is_near(Line(corner, corner)) and line.side(corner).pow(2) <= 2 * line.along(line.to)
    })
  })

  seen.has(to)
}

// Whether it can be seen from where its detour leaves the route.
fn Terrain.is_in_sight_of_route(self, stray: Stray) -> Bool {
  @is_in_sight(stray.patch, @route[stray.detour.step])
}
