// Finds the way that a group will walk.
import graph { ShortestPath }
import ./geometry { Point }
import ./grid { Grid }
import ./ground { outside }
import ./spaces { Latch, Passage }
import ./yard { Yard }

// A route is the one that costs least. The costs keep it to the middle of an alley, clear of the
// lines that gates might be needed on, and out of empty pens unless they save a long walk.
const step_cost: u32 = 2
const fence_side_cost: u32 = 3
const gateway_cost: u32 = 4
const unlatching_cost: u32 = 60

// This is more than any way round could cost.
const pinch_cost: u32 = 1_000_000_000

pub data Route {
  patches: List<Size>,
  // Each gate position that would bar the way, with the first step at which it would.
  barring: Map<Latch, Size>,
}

// Returns a route that stays in the yard, if there is one. It passes no gate that `is_held`, and no
// position where one is `needed`. It only goes through a pinch if every such route does.
pub fn find(
  yard: Yard,
  is_held: [Bool],
  start: Point,
  goal: Point,
  needed: Set<Latch> = Set(),
) -> Route? {
  ground = yard.ground
  gates = yard.layout.gates
  gateways = ground.gateways.filter(gateway => {
    ground.areas[gateway.from] != outside
      and ground.areas[gateway.to] != outside
      and not gateway.closers.any(latch => is_held[latch.gate] and latch.is_set(gates))
      and not gateway.closers.any(latch => needed.has(latch))
  })

  steps = ground.steps_through(gateways)

  is_by_fence = squares_by_fences(yard)
  var costs = steps.map(((from, to)) => {
    is_tight = is_by_fence[ground.grid.square_of(from)] or is_by_fence[ground.grid.square_of(to)]
    if is_tight { step_cost + fence_side_cost } else { step_cost }
  })

  for at, gateway in gateways {
    costs[at] += if gateway.is_open(gates) { gateway_cost } else { unlatching_cost }
  }

  network = ground.network(steps)
  ends = (ground.grid.patch_at(start), ground.grid.patch_at(goal))
  way = as_route(try network.shortest_path(ends.0, ends.1, costs), gateways)
  if way.first_pinch(ground.grid) is none { return way }

  // Pinches are only priced now, so that one elsewhere can't sway a tie between two routes.
  for at, step in steps {
    if ground.grid.pinched_steps.has(step) { costs[at] += pinch_cost }
  }

  as_route(try network.shortest_path(ends.0, ends.1, costs), gateways)
}

// The post of the first pinch that the route goes through, if any.
pub fn Route.first_pinch(self, grid: Grid) -> Point? {
  claim (result is none) == @is_wide_enough(grid)

  for at in 1..@patches.size {
    if grid.pinched_steps.get((@patches[at - 1], @patches[at])) is some(post) { return post }
  }

  none
}

pub spec fn Route.is_wide_enough(self, grid: Grid) -> Bool {
  every at in 1..@patches.size { not grid.pinched_steps.has((@patches[at - 1], @patches[at])) }
}

// The gateways are the first edges of the path's network.
fn as_route(path: ShortestPath, gateways: [Passage]) -> Route {
  var barring = Map<Latch, Size>()
  for step, edge in path.edges {
    gateway = gateways.get(edge) else continue
    for latch in gateway.closers { _ = barring.get_or_insert(latch, step) }
  }

  Route { patches: path.nodes.map(node => Size(node)), barring }
}

fn squares_by_fences(yard: Yard) -> List<Bool> {
  grid = yard.ground.grid
  var is_by_fence = List.filled(grid.square_count(), false)
  for fence in yard.layout.fences {
    for (x, y) in fence.dots() {
      for square in grid.squares_around(x, y) { is_by_fence[square] = true }
    }
  }

  is_by_fence
}
