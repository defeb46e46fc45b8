// The yard as areas and the passages between them. An *area* is bounded by fences and by every line
// that a gate could latch along, so areas stay the same however the gates are set.
import graph
import ./gate { Fencing, Gate }
import ./geometry { Point }
import ./grid { Grid }
import ./pinch
import ./spaces { Latch, Passage }

// The area around the yard. Areas are numbered in the order of their first patches.
pub const outside = 0

pub type Ground {
  pub readonly grid: Grid,
  // The area of each patch.
  pub readonly areas: List<Size>,
  // How many patches each area has.
  pub readonly area_sizes: List<Size>,
  // The steps between patches that a gate could stop.
  pub readonly gateways: List<Passage>,
  // The same between areas, each listed once.
  pub readonly passages: List<Passage>,
}

pub fn Ground.new(fencing: Fencing, gates: [Gate], latch_posts: [List<Point>]) -> Ground {
  var latches = List<Latch>()
  for gate, posts in latch_posts { latches.append(posts.map(post => Latch { gate, post })) }
  grid = Grid(latches.map(latch => latch.line(gates)) + fencing.fences, pinch.find(fencing))
  (areas, area_sizes) = join_patches(grid, grid.free_steps)

  gateways = grid.crossings.filter_map(crossing => {
    crosses_fence = crossing.lines.any(line => line >= latches.size)
    if crosses_fence { return none }
    Passage {
      from: crossing.from,
      to: crossing.to,
      closers: crossing.lines.map(line => latches[line]),
    }
  })

  Ground { grid, areas, area_sizes, gateways, passages: between_places(gateways, areas) }
}

fn between_places(steps: [Passage], place_of: [Size]) -> List<Passage> {
  Set.of(steps.map(step => Passage { ..step, from: place_of[step.from], to: place_of[step.to] }))
    .keys()
}

// Numbers each patch by the ground that these steps join it to. Also returns the size of each of
// those.
fn join_patches(grid: Grid, steps: [(Int, Int)]) -> (List<Size>, List<Size>) {
  var joined = graph.UnionFind.new()
  for (from, to) in steps { _ = joined.union(from, to) }

  var areas = List<Size>(), sizes = List<Size>()
  for patch, first in joined.labels(grid.patch_count()) {
    if first == patch { sizes.push(0) }
    area = if first == patch { sizes.size - 1 } else { areas[first] }
    areas.push(area)
    sizes[area] += 1
  }

  (areas, sizes)
}

pub fn Ground.area_count(self) -> Size { @area_sizes.size }
pub fn Ground.area_at(self, point: Point) -> Size { @areas[@grid.patch_at(point)] }

// Numbers each area by the space that it's in, when the gates are set like this.
pub fn Ground.spaces(self, gates: [Gate]) -> List<Size> {
  spaces.label(@area_count(), @passages, gates)
}

// Returns the indexes of two of these areas that share a space, when the gates are set like this.
pub fn Ground.find_meeting(self, gates: [Gate], areas: [Size]) -> (Size, Size)? {
  claim if result is none { spaces.are_apart(@passages, gates, areas) }

  spaces.find_meeting(@area_count(), @passages, gates, areas)
}

// The areas beside any gap that the gate with this index can latch across.
pub fn Ground.areas_beside(self, gate: Size, gates: [Gate]) -> Set<Size> {
  var beside = Set<Size>()
  for passage in @passages {
    own = passage.closers.first_where(latch => latch.gate == gate) else continue

    // A passage may cross several lines in one square, and then it doesn't end beside them all.
    if passage.closers.all(latch => latch.line(gates).overlaps(own.line(gates))) {
      beside.extend([passage.from, passage.to])
    }
  }

  beside
}

// The steps between patches through these gateways, in order, and then those that nothing can stop.
pub fn Ground.steps_through(self, gateways: [Passage]) -> List<(Int, Int)> {
  gateways.map(gateway => (Int(gateway.from), Int(gateway.to))) + @grid.free_steps
}

// For each area, whether it's in the same space as this one.
pub fn Ground.space_around(self, area: Size, gates: [Gate]) -> List<Bool> {
  claim result.size == @area_count()
    and every other, is_in in result { is_in == spaces.can_walk(@passages, gates, area, other) }

  space_of = @spaces(gates)
  space_of.map(space => space == space_of[area])
}

// The patches as a graph, whose edges are numbered like these steps.
pub fn Ground.network(self, steps: [(Int, Int)]) -> graph.Network {
  graph.Network.undirected(@grid.patch_count(), steps) else panic("steps join patches")
}

// A *room* is as much of an area as a route can cross, so pinches divide an area into several. The
// first is `outside`.
pub data Rooms {
  // The room of each patch.
  of_patch: List<Size>,
  sizes: List<Size>,
  // The passages between rooms that a route may take, and those through pinches.
  wide: List<Passage>,
  narrow: List<Passage>,
}

pub fn Ground.rooms(self) -> Rooms {
  pinched = @grid.pinched_steps
  (of_patch, sizes) = join_patches(@grid, @grid.free_steps.filter(step => not pinched.has(step)))
  wide = @gateways.filter(step => not pinched.has((step.from, step.to)))
  narrow = @gateways.filter(step => pinched.has((step.from, step.to)))
    + @grid.free_steps
      .filter(step => pinched.has(step))
      .map(((from, to)) => Passage { from, to, closers: [] })
  Rooms {
    wide: between_places(wide, of_patch),
    narrow: between_places(narrow, of_patch),
    of_patch,
    sizes,
  }
}
