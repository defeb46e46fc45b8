// Sets the gates so as to shut some areas in, along with as little other ground as possible.
//
// The search tries to close every opening out of the space, using each gate once. If it can't, it
// learns a few openings that can't all be closed. So one of the areas behind those has to join the
// space, and it tries each, the smallest first.
import ./gate { Gate }
import ./ground { Ground, outside }
import ./spaces { Latch }

// The search can take exponential time. After this many comparisons, which take well under a
// second, it stops going back on its choices, and may leave more ground open than it had to.
const usual_patience = 20_000_000

// Listing an opening takes about as long as this many comparisons.
const listing_cost = 10

// A way out of an area, and the positions that may be used to close it.
data Opening { to: Size, closers: List<Latch> }

// A position that was picked to close the opening with this index.
data Pick { opening: Size, latch: Latch }

data Solution { size: Int, space: Set<Size>, latches: List<Latch> }

data Search {
  gates: [Gate],
  area_sizes: [Size],
  // The openings out of each area.
  exits: List<List<Opening>>,
  patience: Int,
  may_leak: Bool = false,
  space: Set<Size>,
  // Every space that has one of these areas has been tried already.
  tried: Set<Size> = Set(),
  best: Solution? = none,
}

// Returns the gates in their new positions, all of which are `allowed` or open. A gate that isn't
// needed stays as it is if it can. The space only reaches the outside if no way is found to avoid
// it. Nothing gets in the way of the `favored` positions, so the space never reaches past those.
pub fn seal(
  ground: Ground,
  gates: [Gate],
  allowed: Set<Latch>,
  core: Set<Size>,
  patience: Int = usual_patience,
  favored: Set<Latch> = Set(),
) -> List<Gate> {
  var exits = List.filled(ground.area_count(), List<Opening>())
  for passage in ground.passages {
    is_spoken_for = passage.closers.any(latch => favored.has(latch))
    closers = passage.closers
      .filter(latch => if is_spoken_for {
        favored.has(latch)
      } else {
        allowed.has(latch) and not favored.any(other => latch.clashes(other, gates))
      })
      .sorted_by(latch => not latch.is_set(gates))
    exits[passage.from].push(Opening { to: passage.to, closers })
    exits[passage.to].push(Opening { to: passage.from, closers })
  }

  var search = Search { gates, area_sizes: ground.area_sizes, exits, patience, space: core }
  search.grow(0)
  if search.best is none {
    (search.may_leak, search.patience) = (true, patience)
    search.grow(0)
  }

  best = search.best else panic("a space that may leak can grow until it has no openings")
  with_latches(gates, allowed, search.with_leaks_reduced(best))
}

// `size` is that of the areas that have been added to the core.
fn Search.grow(edit self, size: Int) {
  if @best is some(best) and (size >= best.size or @patience <= 0) { return }
  openings = @openings()
  @patience -= listing_cost * openings.size

  // There's no choice about an area behind an opening that nothing may close.
  forced = Set.of(openings.filter(opening => opening.closers.is_empty()).map(opening => opening.to))
  if not forced.is_empty() {
    if forced.all(area => @may_add(area)) { @grow_with(forced.keys(), size) }
    return
  }

  var picks = List<Pick>()
  conflict = @close_from(openings, 0, edit picks) else {
    @best = Solution { size, space: @space, latches: picks.map(pick => pick.latch) }
    return
  }

  candidates = Set.of(conflict.map(at => openings[at].to))
    .keys()
    .filter(area => @may_add(area))
    .sorted_by(area => @area_sizes[area])
  for area in candidates {
    @grow_with([area], size)
    @tried.add(area)
    if @patience <= 0 { break }
  }

  @tried.retain(area => not candidates.has(area))
}

fn Search.may_add(self, area: Size) -> Bool { area != outside and not @tried.has(area) }

fn Search.grow_with(edit self, areas: [Size], size: Int) {
  @space.extend(areas)
  @grow(size + areas.sum(area => @area_sizes[area]))
  for area in reverse areas { _ = @space.swap_remove(area) }
}

// The newest area's openings come first, so that a bad choice shows before the next one is made.
fn Search.openings(self) -> List<Opening> {
  @space.keys().reversed().flat_map(area => {
    @exits[area].filter(exit => not @space.has(exit.to) and not (@may_leak and exit.to == outside))
  })
}

// Adds picks that close the openings from `at` on, and returns none. If that can't be done, it
// returns the indexes of the openings that are to blame.
fn Search.close_from(
  edit self,
  openings: [Opening],
  at: Size,
  edit picks: List<Pick>,
) -> Set<Size>? {
  opening = try openings.get(at)
  @patience -= (picks.size + 1) * (opening.closers.size + 1)
  if picks.any(pick => opening.closers.has(pick.latch)) {
    return @close_from(openings, at + 1, edit picks)
  }

  var conflict = Set.of([at])
  for latch in opening.closers {
    if picks.first_where(pick => latch.clashes(pick.latch, @gates)) is some(rival) {
      conflict.add(rival.opening)
      continue
    }

    picks.push(Pick { opening: at, latch })
    later = try @close_from(openings, at + 1, edit picks)
    _ = picks.pop()

    // Another pick here won't help unless this one was to blame.
    if not later.has(at) or @patience <= 0 { return later }
    conflict.add_all(later)
  }

  conflict
}

// Even if one way out of the yard has to stay open, spare gates close what they can of the others.
fn Search.with_leaks_reduced(self, solution: Solution) -> List<Latch> {
  var latches = copy solution.latches
  for area in solution.space {
    for exit in @exits[area] {
      if exit.to != outside or exit.closers.any(latch => latches.has(latch)) { continue }
      spare =
        exit.closers.first_where(latch => not latches.any(used => latch.clashes(used, @gates)))
      if spare is some(latch) { latches.push(latch) }
    }
  }

  latches
}

fn with_latches(gates: [Gate], allowed: Set<Latch>, latches: [Latch]) -> List<Gate> {
  List.filled_by(gates.size, at => {
    gate = gates[at]
    if latches.first_where(latch => latch.gate == at) is some(picked) {
      return gate.latched_to(picked.post)
    }

    present = Latch { gate: at, post: gate.post }
    may_stay = allowed.has(present) and not latches.any(latch => latch.clashes(present, gates))
    if may_stay { gate } else { gate.opened() }
  })
}
