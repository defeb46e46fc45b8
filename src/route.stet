// Finds the way that a group will walk.
import graph { Network, ShortestPath }
import ./geometry { Point }
import ./grid { Grid }
import ./ground { outside }
import ./spaces { Latch, Passage }
import ./yard { Yard }

// A route is the one that costs least. The costs keep it to the middle of an alley, clear of the
// lines that gates might be needed on, and out of empty pens unless they save a long walk.
const step_cost: u32 = 2
const fence_side_cost: u32 = 3
const gateway_cost: u32 = 4
const unlatching_cost: u32 = 60

// Each of these is more than any way round could cost.
const pinch_cost: u32 = 1_000_000_000
const group_cost: u32 = 1_000_000_000

pub data Route {
  patches: List<Size>,
  // Each gate position that would bar the way, with the first step at which it would.
  barring: Map<Latch, Size>,
}

// Returns a route that stays in the yard, if there is one. It passes no gate that `is_held`, and no
// position where one is `needed`. It only goes through a pinch if every such route does.
pub fn find(
  yard: Yard,
  is_held: [Bool],
  start: Point,
  goal: Point,
  needed: Set<Latch> = Set(),
) -> Route? {
  gates = yard.layout.gates
  ways = Ways(yard, gateway => {
    not gateway.closers.any(latch => is_held[latch.gate] and latch.is_set(gates))
      and not gateway.closers.any(latch => needed.has(latch))
  })

  grid = yard.ground.grid
  (from, to) = (grid.patch_at(start), grid.patch_at(goal))
  ways.wide_if_possible(grid, shunned => {
    if shunned.is_empty() { return ways.network.shortest_path(from, to, ways.costs) }

    // If every way has a pinch, the one with the fewest shows which gap is to blame.
    var costs = copy ways.costs
    for step in shunned { costs[step] += pinch_cost }
    ways.network.shortest_path(from, to, costs)
  })
}

// Returns the cheapest of the routes that go through the fewest other groups' spaces, whatever
// gates those groups hold. It only goes through a pinch if every route does.
pub fn through_fewest_groups(yard: Yard, mover: Size, goal: Point) -> Route? {
  // One step across two latched gates could skip a group that's between them.
  ways = Ways(yard, gateway => gateway.closers.count(latch => latch.is_set(yard.layout.gates)) < 2)

  (ground, occupants) = (yard.ground, yard.occupants())
  others = ground.areas.map(area => if occupants[area] == mover { none } else { occupants[area] })
  ends = (ground.grid.patch_at(yard.layout.groups[mover].spot), ground.grid.patch_at(goal))
  ways.wide_if_possible(ground.grid, shunned => ways.path_among(others, ends, shunned))
}

// The steps that a route may take inside the yard, and what each costs. The first are those through
// the gateways, and the network's edges are numbered like them.
data Ways { gateways: List<Passage>, steps: List<(Int, Int)>, network: Network, costs: List<u32> }

fn Ways.new(yard: Yard, may_pass: fn(Passage) -> Bool) -> Ways {
  ground = yard.ground
  gateways = ground.gateways.filter(gateway => {
    ground.areas[gateway.from] != outside
      and ground.areas[gateway.to] != outside
      and may_pass(gateway)
  })

  steps = ground.steps_through(gateways)
  (network, costs) = (ground.network(steps), costs_of(yard, steps, gateways))
  Ways { gateways, steps, network, costs }
}

// Returns the route that `search` finds, which is given the steps to shun. Those through pinches
// are only shunned if its first answer has one, so that one elsewhere can't sway a tie between two
// routes. If it then finds nothing, the first answer stands.
fn Ways.wide_if_possible(self, grid: Grid, search: fn(Set<Size>) -> ShortestPath?) -> Route? {
  first = as_route(try search(Set()), @gateways)
  if first.first_pinch(grid) is none { return first }

  var pinched = Set<Size>()
  for at, step in @steps {
    if grid.pinched_steps.has(step) { pinched.add(at) }
  }

  as_route(search(pinched) else return first, @gateways)
}

// The cheapest path that takes no `shunned` step, when each group on it has a cost too. `groups`
// has the one that can walk to each patch. Going back into the last group's space costs no more.
fn Ways.path_among(self, groups: [Size?], ends: (Size, Size), shunned: Set<Size>) -> ShortestPath? {
  var search = graph.Search.new(groups.size), last_met: List<Size?> = List.filled(groups.size, none)

  // allow(slow-guard): the list that's checked has one step.
  search.start([graph.Step { to: ends.0, cost: 0 }])
  while search.next() is some((patch, _)) {
    if patch == ends.1 { return search.paths.path(patch) }
    for at, edge in @network.out_edges(patch) {
      if shunned.has(edge) { continue }
      to = @network.successors(patch)[at]
      met = groups[to] else last_met[patch]
      cost = @costs[edge] + if met == last_met[patch] { 0 } else { group_cost }
      if search.relax(graph.Step { to, cost, edge }) { last_met[to] = met }
    }
  }

  none
}

// The first steps are those through the gateways.
fn costs_of(yard: Yard, steps: [(Int, Int)], gateways: [Passage]) -> List<u32> {
  grid = yard.ground.grid
  is_by_fence = squares_by_fences(yard)
  var costs = steps.map(((from, to)) => {
    is_tight = is_by_fence[grid.square_of(from)] or is_by_fence[grid.square_of(to)]
    if is_tight { step_cost + fence_side_cost } else { step_cost }
  })

  for at, gateway in gateways {
    costs[at] += if gateway.is_open(yard.layout.gates) { gateway_cost } else { unlatching_cost }
  }

  costs
}

// The post of the first pinch that the route goes through, if any.
pub fn Route.first_pinch(self, grid: Grid) -> Point? {
  claim (result is none) == @is_wide_enough(grid)

  for at in 1..@patches.size {
    if grid.pinched_steps.get((@patches[at - 1], @patches[at])) is some(post) { return post }
  }

  none
}

pub spec fn Route.is_wide_enough(self, grid: Grid) -> Bool {
  every at in 1..@patches.size { not grid.pinched_steps.has((@patches[at - 1], @patches[at])) }
}

// The gateways are the first edges of the path's network.
fn as_route(path: ShortestPath, gateways: [Passage]) -> Route {
  var barring = Map<Latch, Size>()
  for step, edge in path.edges {
    gateway = gateways.get(edge) else continue
    for latch in gateway.closers { _ = barring.get_or_insert(latch, step) }
  }

  Route { patches: path.nodes.map(node => Size(node)), barring }
}

fn squares_by_fences(yard: Yard) -> List<Bool> {
  grid = yard.ground.grid
  var is_by_fence = List.filled(grid.square_count(), false)
  for fence in yard.layout.fences {
    for (x, y) in fence.dots() {
      for square in grid.squares_around(x, y) { is_by_fence[square] = true }
    }
  }

  is_by_fence
}
