// The stretches of ground that the passes hand on, and how they're measured.
part of roaming

// Ground that's entered from places farther apart on the route than this many steps counts as two
// side alleys, so that both ends of a loop are listed.
const same_turning = 4

// A patch that's off the way. It's on the fringe if one step leads back. If not, it has the number
// of its core, which is the ground that it's joined to without the fringe.
data Stray { patch: Size, detour: Detour, core: Size? }

fn Stray.is_fringe(self) -> Bool { @core is none }

// A stretch of ground that may be a side alley. The passes find pockets, part them and join them.
type Pocket = List<Stray>

// The ground that takes one line. The line's length, place and turn are all those of `lead`. The
// rest is only shaded with it, and goes no farther from the route.
data Listing { lead: Pocket, rest: Pocket = [] }

// Groups the strays that adjoin.
fn Terrain.find_pockets(self, is_stray: [Bool]) -> List<Pocket> {
  var is_fringe = List.filled(is_stray.size, false)
  for (from, to) in @steps {
    if is_stray[from] != is_stray[to] { (is_fringe[from], is_fringe[to]) = (true, true) }
  }

  var joined = UnionFind.new(), by_fringe = List<(Int, Int)>()
  for (from, to) in @steps {
    if not is_stray[from] or not is_stray[to] { continue }
    (some(a), some(b)) = (@detours[from], @detours[to]) else panic("a stray has a detour")
    if (a.step - b.step).abs() > same_turning { continue }
    if is_fringe[from] or is_fringe[to] {
      by_fringe.push((from, to))
    } else {
      _ = joined.union(from, to)
    }
  }

  cores = joined.labels(is_stray.size)
  for (from, to) in by_fringe { _ = joined.union(from, to) }

  var pockets = Map<Size, Pocket>()
  for patch in 0..is_stray.size {
    if is_stray[patch] and @detours[patch] is some(detour) {
      core = if is_fringe[patch] { none } else { cores[patch] }
      pockets.get_or_insert(joined.find(patch), []).push(Stray { patch, detour, core })
    }
  }

  // `values` would copy them.
  var found = List<Pocket>()
  for (_, pocket) in take pockets.into_list() { found.push(pocket) }
  found
}

// For each patch, the listing that has it in its lead.
fn Terrain.leads(self, listings: [Listing]) -> List<Size?> {
  var leads: List<Size?> = List.filled(@detours.size, none)
  for at, listing in listings {
    for stray in listing.lead { leads[stray.patch] = at }
  }

  leads
}

// The least and the greatest distance from the route.
fn distance_range(pocket: Pocket) -> (Size, Size) {
  distances = pocket.map(stray => stray.detour.distance)
  (some(nearest), some(farthest)) =
    (distances.min(), distances.max()) else panic("a pocket has a patch")
  (nearest, farthest)
}

fn farthest_in(pocket: Pocket) -> Stray {
  pocket.max_by(stray => stray.detour.distance) else panic("a pocket has a patch")
}

// How many steps from the route it goes.
fn length_of(pocket: Pocket) -> Size { farthest_in(pocket).detour.distance }

// The patches that are nearest to the route.
fn nearest_in(pocket: Pocket) -> List<Stray> {
  (nearest, _) = distance_range(pocket)
  pocket.filter(stray => stray.detour.distance == nearest)
}

fn Terrain.leads_outside(self, pocket: Pocket) -> Bool {
  pocket.any(stray => @ground.areas[stray.patch] == outside)
}

// The patches of a pocket that lie farthest to the northeast, the southeast and so on.
fn Terrain.corners(self, pocket: Pocket) -> List<Size> {
  @extremes(pocket, [(1, -1), (1, 1), (-1, 1), (-1, -1)])
}

// Those that lie farthest in each of these directions, which are given in steps east and south.
fn Terrain.extremes(self, pocket: Pocket, headings: [(Int, Int)]) -> List<Size> {
  // Squares are numbered from west to east, and only the ends of a row of them can be farthest.
  var row_ends = List<Size>()
  for at, stray in pocket {
    is_between = 0 < at < pocket.size - 1
      and pocket[at - 1].patch + 1 == stray.patch
      and stray.patch + 1 == pocket[at + 1].patch
      and stray.patch + 1 < @ground.grid.square_count()
    if not is_between { row_ends.push(stray.patch) }
  }

  headings.map(((east, south)) => {
    row_ends.max_by(patch => {
      Point { x, y } = @ground.grid.corner_of(patch)
      east * x + south * y
    }) else panic("a pocket has a patch")
  })
}
