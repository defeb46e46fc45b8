// Finds the way that a group will walk.
import graph { Network, ShortestPath }
import ./geometry { Point }
import ./grid { Grid }
import ./ground { Ground, outside }
import ./spaces { Latch, Passage }
import ./yard { Yard }

// A route is the one that costs least. The costs keep it to the middle of an alley, clear of the
// lines that gates might be needed on, and out of empty pens unless they save a long walk.
const step_cost: u32 = 2
const fence_side_cost: u32 = 3
const gateway_cost: u32 = 4
const unlatching_cost: u32 = 60

// Each of these is more than any way round could cost.
const pinch_cost: u32 = 1_000_000_000
const group_cost: u32 = 1_000_000_000

pub data Route {
  patches: List<Size>,
  // Each gate position that would bar the way, with the first step at which it would.
  barring: Map<Latch, Size>,
}

// Returns a route that stays in the yard, if there is one. It passes no gate that `is_held`, and no
// position where one is `needed`. It only goes through a pinch if every such route does.
pub fn find(
  yard: Yard,
  is_held: [Bool],
  start: Point,
  goal: Point,
  needed: Set<Latch> = Set(),
) -> Route? {
  ground = yard.ground
  gates = yard.layout.gates
  gateways = gateways_inside(ground, gateway => {
    not gateway.closers.any(latch => is_held[latch.gate] and latch.is_set(gates))
      and not gateway.closers.any(latch => needed.has(latch))
  })

  steps = ground.steps_through(gateways)
  var costs = costs_of(yard, steps, gateways)
  network = ground.network(steps)
  ends = (ground.grid.patch_at(start), ground.grid.patch_at(goal))
  way = as_route(try network.shortest_path(ends.0, ends.1, costs), gateways)
  if way.first_pinch(ground.grid) is none { return way }

  // Pinches are only priced now, so that one elsewhere can't sway a tie between two routes.
  for at, step in steps {
    if ground.grid.pinched_steps.has(step) { costs[at] += pinch_cost }
  }

  as_route(try network.shortest_path(ends.0, ends.1, costs), gateways)
}

// Returns the cheapest of the routes that go through the fewest other groups' spaces, whatever
// gates those groups hold. It only goes through a pinch if every route does.
pub fn through_fewest_groups(yard: Yard, mover: Size, goal: Point) -> Route? {
  ground = yard.ground
  grid = ground.grid

  // One step across two latched gates could skip a group that's between them.
  gateways = gateways_inside(ground, gateway => {
    gateway.closers.count(latch => latch.is_set(yard.layout.gates)) < 2
  })

  steps = ground.steps_through(gateways)
  (network, costs) = (ground.network(steps), costs_of(yard, steps, gateways))
  occupants = yard.occupants()
  others = ground.areas.map(area => if occupants[area] == mover { none } else { occupants[area] })
  ends = (grid.patch_at(yard.layout.groups[mover].spot), grid.patch_at(goal))

  way = as_route(try path_among(others, network, costs, ends, _ => true), gateways)
  if way.first_pinch(grid) is none { return way }
  wide = path_among(others, network, costs, ends, edge => not grid.pinched_steps.has(steps[edge]))
  as_route(wide else return way, gateways)
}

// The cheapest path by edges that it `may_take`, when each group on it has a cost too. `groups` has
// the one that can walk to each patch. Going back into the last group's space costs no more.
fn path_among(
  groups: [Size?],
  network: Network,
  costs: [u32],
  ends: (Size, Size),
  may_take: fn(Size) -> Bool,
) -> ShortestPath? {
  var search = graph.Search.new(groups.size), last_met: List<Size?> = List.filled(groups.size, none)

  // allow(slow-guard): the list that's checked has one step.
  search.start([graph.Step { to: ends.0, cost: 0 }])
  while search.next() is some((patch, _)) {
    if patch == ends.1 { return search.paths.path(patch) }
    for at, edge in network.out_edges(patch) {
      if not may_take(edge) { continue }
      to = network.successors(patch)[at]
      met = groups[to] else last_met[patch]
      cost = costs[edge] + if met == last_met[patch] { 0 } else { group_cost }
      if search.relax(graph.Step { to, cost, edge }) { last_met[to] = met }
    }
  }

  none
}

fn gateways_inside(ground: Ground, is_wanted: fn(Passage) -> Bool) -> List<Passage> {
  ground.gateways.filter(gateway => {
    ground.areas[gateway.from] != outside
      and ground.areas[gateway.to] != outside
      and is_wanted(gateway)
  })
}

// The first steps are those through the gateways.
fn costs_of(yard: Yard, steps: [(Int, Int)], gateways: [Passage]) -> List<u32> {
  grid = yard.ground.grid
  is_by_fence = squares_by_fences(yard)
  var costs = steps.map(((from, to)) => {
    is_tight = is_by_fence[grid.square_of(from)] or is_by_fence[grid.square_of(to)]
    if is_tight { step_cost + fence_side_cost } else { step_cost }
  })

  for at, gateway in gateways {
    costs[at] += if gateway.is_open(yard.layout.gates) { gateway_cost } else { unlatching_cost }
  }

  costs
}

// The post of the first pinch that the route goes through, if any.
pub fn Route.first_pinch(self, grid: Grid) -> Point? {
  claim (result is none) == @is_wide_enough(grid)

  for at in 1..@patches.size {
    if grid.pinched_steps.get((@patches[at - 1], @patches[at])) is some(post) { return post }
  }

  none
}

pub spec fn Route.is_wide_enough(self, grid: Grid) -> Bool {
  every at in 1..@patches.size { not grid.pinched_steps.has((@patches[at - 1], @patches[at])) }
}

// The gateways are the first edges of the path's network.
fn as_route(path: ShortestPath, gateways: [Passage]) -> Route {
  var barring = Map<Latch, Size>()
  for step, edge in path.edges {
    gateway = gateways.get(edge) else continue
    for latch in gateway.closers { _ = barring.get_or_insert(latch, step) }
  }

  Route { patches: path.nodes.map(node => Size(node)), barring }
}

fn squares_by_fences(yard: Yard) -> List<Bool> {
  grid = yard.ground.grid
  var is_by_fence = List.filled(grid.square_count(), false)
  for fence in yard.layout.fences {
    for (x, y) in fence.dots() {
      for square in grid.squares_around(x, y) { is_by_fence[square] = true }
    }
  }

  is_by_fence
}
