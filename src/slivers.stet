// A sliver along a slanted fence can run from one side alley to the next, and make one pocket of
// them. Such a pocket is parted again.
part of roaming

fn Terrain.parted_at_slivers(self, take pockets: List<List<Stray>>) -> List<List<Stray>> {
  var parts = List<List<Stray>>()
  for pocket in take pockets {
    alleys = @alleys_in(pocket)
    if alleys.size < 2 { parts.push(pocket) } else { parts.append(@shared_out(pocket, alleys)) }
  }

  parts
}

// The cores that would be listed by themselves. Those that are in sight of each other go together,
// since they may be corners of one pen. It's empty if there's just one core.
fn Terrain.alleys_in(self, pocket: [Stray]) -> List<List<Stray>> {
  first = pocket.first_where(stray => not stray.is_fringe())?.core
  if pocket.all(stray => stray.is_fringe() or stray.core == first) { return [] }

  cores = pocket.filter(stray => not stray.is_fringe()).group_by(stray => stray.core).values()
  var alleys = List<List<Stray>>()
  for core in cores.sorted_by(core => -length_of(core)) {
    if is_shallow(core) and not @is_deep_nook(core) { continue }
    back = farthest_in(core).patch
    match alleys.find_where(alley => @is_in_sight(farthest_in(alley).patch, back)) {
      some(at) => alleys[at].extend(core)
      none => alleys.push(core)
    }
  }

  alleys
}

// Gives each patch of the pocket to the nearest of these alleys in it.
fn Terrain.shared_out(self, pocket: [Stray], take alleys: List<List<Stray>>) -> List<List<Stray>> {
  var unshared = Map.of(pocket, stray => (stray.patch, stray)), pending = Deque<(Size, Size)>()
  for at, alley in alleys {
    for stray in alley {
      _ = unshared.swap_remove(stray.patch)
      pending.push_back((stray.patch, at))
    }
  }

  while pending.pop_front() is some((patch, at)) {
    for next in @next_to(patch) {
      alleys[at].push(unshared.swap_remove(next) else continue)
      pending.push_back((next, at))
    }
  }

  alleys.map(alley => alley.sorted_by(stray => stray.patch))
}
