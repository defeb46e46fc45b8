// Where the moving group can get to during a move, and the side alleys among that ground.
part alley_ends, entrance, far_ground, slivers

import graph { Network, UnionFind }
import ./gate { latched_lines }
import ./geometry { Line, Point, feet_per_step }
import ./ground { Ground, outside }
import ./lane { Lane }
import ./nook { Wayside }
import ./plan { Plan }
import ./yard { Yard }

// Ground that's entered from places farther apart on the route than this many steps counts as two
// side alleys, so that both ends of a loop are listed.
const same_turning = 4

// How a patch is reached: by leaving the route at `step`, and going `distance` more steps, the last
// of them from the patch `came_from`.
pub data Detour { step: Size, distance: Size, came_from: Size? = none }

pub data SideAlley {
  // The step of the route at which it branches off.
  step: Size,
  // The same, but on its own side of any gate that the route goes through just there.
  turn: Size,
  // Where its line sends the rider. For very thin ground, that may be just outside it.
  place: Point,
  // How far from the route an animal could get in it.
  feet: Int,
  leads_outside: Bool,
  patches: List<Size>,
}

pub data Roaming {
  // For each patch, how the group could reach it. The outside is only followed for one step.
  detours: List<Detour?>,
  side_alleys: List<SideAlley>,
}

pub fn Roaming.new(yard: Yard, plan: Plan) -> Roaming {
  ground = yard.ground
  steps = ground.steps_through(ground.gateways.filter(gateway => gateway.is_open(plan.during)))
  network = ground.network(steps)
  detours = find_detours(yard, plan, network)
  Roaming { side_alleys: find_side_alleys(yard, plan, steps, network, detours), detours }
}

fn find_detours(yard: Yard, plan: Plan, network: Network) -> List<Detour?> {
  var detours: List<Detour?> = List.filled(yard.ground.grid.patch_count(), none)
  var pending = Deque<(Size, Detour)>()
  for step, patch in plan.route.patches { pending.push_back((patch, Detour { step, distance: 0 })) }

  while pending.pop_front() is some((patch, detour)) {
    if detours[patch] is not none { continue }
    detours[patch] = detour
    if yard.ground.areas[patch] == outside { continue }
    for next in network.successors(patch) {
      pending.push_back(
        (next, Detour { ..detour, distance: detour.distance + 1, came_from: patch })
      )
    }
  }

  detours
}

// A side alley is ground that the group can reach, but that isn't where it starts, where it ends or
// in the lane between them. Far from the route, even the lane counts.
fn find_side_alleys(
  yard: Yard,
  plan: Plan,
  steps: [(Int, Int)],
  network: Network,
  detours: [Detour?],
) -> List<SideAlley> {
  ground = yard.ground
  (origin, target, lane) = (plan.origin(yard), plan.target(yard), Lane(yard, plan))
  between = List.filled_by(detours.size, patch => {
    area = ground.areas[patch]
    if origin[area] or target[area] { none } else { detours[patch] }
  })

  route_areas = Set.of(plan.route.patches.map(patch => ground.areas[patch]))
  wayside = find_wayside(yard, plan, detours)
  var pockets = find_pockets(steps, between, off_lane(ground, between, lane.touched))
  pockets.retain(pocket => {
    may_be_sliver =
      is_shallow(pocket) and pocket.all(stray => route_areas.has(ground.areas[stray.patch]))
    not may_be_sliver or is_deep_nook(ground, wayside, pocket)
  })

  var is_listed = List.filled(between.size, false)
  for pocket in pockets {
    for stray in pocket { is_listed[stray.patch] = true }
  }

  // A block that the route only brushes may be a whole pen, which stands open to the way.
  brushed = find_pockets(steps, between, off_lane(ground, between, lane.travelled))
    .filter(pocket => {
      pocket.any(stray => lane.touched[ground.grid.square_of(stray.patch)])
        and not pocket.any(stray => is_listed[stray.patch])
        and is_behind_mouth(ground, wayside, detours, pocket)
    })

  pockets.append(brushed)
  terrain = Terrain { ground, route: plan.route.patches, wayside, steps, network, detours: between }
  terrain.as_side_alleys(terrain.with_far_ground(terrain.parted_at_slivers(pockets)))
}

// The ground that takes one line. The line's length, place and turn are all those of `lead`. The
// rest is only shaded with it, and goes no farther from the route.
data Listing { lead: List<Stray>, rest: List<Stray> = [] }

// A patch that's off the way. It's on the fringe if one step leads back. If not, it has the number
// of its core, which is the ground that it's joined to without the fringe.
data Stray { patch: Size, detour: Detour, core: Size? }

fn Stray.is_fringe(self) -> Bool { @core is none }

// For each patch, whether it has a detour and isn't in the lane.
fn off_lane(ground: Ground, detours: [Detour?], lane: [Bool]) -> List<Bool> {
  List.filled_by(detours.size, patch => {
    detours[patch] is not none
      and (not lane[ground.grid.square_of(patch)] or ground.areas[patch] == outside)
  })
}

// Groups the strays that adjoin.
fn find_pockets(steps: [(Int, Int)], detours: [Detour?], is_stray: [Bool]) -> List<List<Stray>> {
  var is_fringe = List.filled(is_stray.size, false)
  for (from, to) in steps {
    if is_stray[from] != is_stray[to] { (is_fringe[from], is_fringe[to]) = (true, true) }
  }

  var joined = UnionFind.new(), by_fringe = List<(Int, Int)>()
  for (from, to) in steps {
    if not is_stray[from] or not is_stray[to] { continue }
    (some(a), some(b)) = (detours[from], detours[to]) else panic("a stray has a detour")
    if (a.step - b.step).abs() > same_turning { continue }
    if is_fringe[from] or is_fringe[to] {
      by_fringe.push((from, to))
    } else {
      _ = joined.union(from, to)
    }
  }

  cores = joined.labels(is_stray.size)
  for (from, to) in by_fringe { _ = joined.union(from, to) }

  var pockets = Map<Size, List<Stray>>()
  for patch in 0..is_stray.size {
    if is_stray[patch] and detours[patch] is some(detour) {
      core = if is_fringe[patch] { none } else { cores[patch] }
      pockets.get_or_insert(joined.find(patch), []).push(Stray { patch, detour, core })
    }
  }

  // `values` would copy them.
  var found = List<List<Stray>>()
  for (_, pocket) in take pockets.into_list() { found.push(pocket) }
  found
}

fn find_wayside(yard: Yard, plan: Plan, detours: [Detour?]) -> Wayside {
  grid = yard.ground.grid
  var is_reached = List.filled(grid.square_count(), false)
  for patch, detour in detours {
    if detour is not none { is_reached[grid.square_of(patch)] = true }
  }

  walls = (yard.layout.fences + latched_lines(plan.during)).filter(wall => {
    wall.dots().any(((x, y)) => grid.squares_around(x, y).any(square => is_reached[square]))
  })

  Wayside { route: plan.route.patches.map(patch => grid.corner_of(patch)), walls }
}

// A slanted fence leaves slivers at the edge of the lane, and the wider the lane is, the deeper
// those are. The lane also spreads into a dead end as far as that's wide, and what it leaves of one
// can be just as shallow, so only the walls can tell the two apart.
fn is_shallow(pocket: [Stray]) -> Bool {
  (nearest, farthest) = distance_range(pocket)
  3 * (farthest - nearest) < nearest or pocket.all(stray => stray.is_fringe())
}

fn is_deep_nook(ground: Ground, wayside: Wayside, pocket: [Stray]) -> Bool {
  wayside.has_deep_nook(pocket.map(stray => {
    Line(wayside.route[stray.detour.step], ground.grid.corner_of(stray.patch))
  }))
}

fn is_behind_mouth(ground: Ground, wayside: Wayside, detours: [Detour?], pocket: [Stray]) -> Bool {
  farthest = farthest_in(pocket)
  var trail = List<Point>(), next: Size? = farthest.patch
  while next is some(patch) {
    trail.push(ground.grid.corner_of(patch))
    next = detours[patch]?.came_from
  }

  wayside.leads_behind_mouth(farthest.detour.step, trail.reversed())
}

// The least and the greatest distance from the route.
fn distance_range(pocket: [Stray]) -> (Size, Size) {
  distances = pocket.map(stray => stray.detour.distance)
  (some(nearest), some(farthest)) =
    (distances.min(), distances.max()) else panic("a pocket has a patch")
  (nearest, farthest)
}

fn farthest_in(pocket: [Stray]) -> Stray {
  pocket.max_by(stray => stray.detour.distance) else panic("a pocket has a patch")
}

// How many steps from the route it goes.
fn length_of(pocket: [Stray]) -> Size { farthest_in(pocket).detour.distance }

// The patches that are nearest to the route.
fn nearest_in(pocket: [Stray]) -> List<Stray> {
  (nearest, _) = distance_range(pocket)
  pocket.filter(stray => stray.detour.distance == nearest)
}

fn leads_outside(ground: Ground, pocket: [Stray]) -> Bool {
  pocket.any(stray => ground.areas[stray.patch] == outside)
}

fn Terrain.as_side_alleys(self, listings: [Listing]) -> List<SideAlley> {
  leads = @leads(listings)
  var unusable = @points_on_slants()
  listings.map(listing => {
    Listing { lead, rest } = listing
    is_way_out = leads_outside(@ground, lead)
    entrance = if is_way_out { nearest_in(lead) } else { @entrance_of(lead, leads) }
    first = entrance.min_by(stray => stray.detour.step) else panic("an entrance has a patch")
    place = @place_for(lead, entrance, leads, unusable)
    unusable.add(place)
    SideAlley {
      step: first.detour.step,
      turn: @turn_for(first),
      place,
      feet: length_of(lead) * feet_per_step,
      leads_outside: is_way_out,
      patches: lead.map(stray => stray.patch) + rest.map(stray => stray.patch),
    }
  })
}
