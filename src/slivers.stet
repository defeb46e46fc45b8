// A sliver along a slanted fence can run from one side alley to the next, and make one pocket of
// them. Such a pocket is parted again.
part of roaming

fn Terrain.parted_at_slivers(self, take pockets: List<Pocket>) -> List<Pocket> {
  var parted = List<Pocket>()
  for pocket in take pockets {
    inner = @pockets_within(pocket)
    if inner.size < 2 { parted.push(pocket) } else { parted.append(@shared_out(pocket, inner)) }
  }

  parted
}

// The cores that would be listed by themselves. Those that are in sight of each other go together,
// since they may be corners of one pen. It's empty if there's just one core.
fn Terrain.pockets_within(self, pocket: Pocket) -> List<Pocket> {
  first = pocket.first_where(stray => not stray.is_fringe())?.core
  if pocket.all(stray => stray.is_fringe() or stray.core == first) { return [] }

  cores = pocket.filter(stray => not stray.is_fringe()).group_by(stray => stray.core).values()
  var inner = List<Pocket>()
  for core in cores.sorted_by(core => -length_of(core)) {
    if is_shallow(core) and not @is_deep_nook(core) { continue }
    back = farthest_in(core).patch
    match inner.find_where(other => @is_in_sight(farthest_in(other).patch, back)) {
      some(at) => inner[at].extend(core)
      none => inner.push(core)
    }
  }

  inner
}

// Gives each patch of the pocket to the nearest of these inner ones.
fn Terrain.shared_out(self, pocket: Pocket, take inner: List<Pocket>) -> List<Pocket> {
  var unshared = Map.of(pocket, stray => (stray.patch, stray)), pending = Deque<(Size, Size)>()
  for at, start in inner {
    for stray in start {
      _ = unshared.swap_remove(stray.patch)
      pending.push_back((stray.patch, at))
    }
  }

  while pending.pop_front() is some((patch, at)) {
    for next in @next_to(patch) {
      inner[at].push(unshared.swap_remove(next) else continue)
      pending.push_back((next, at))
    }
  }

  inner.map(other => other.sorted_by(stray => stray.patch))
}
