// Ground that's far from the route is a side alley, whatever its shape.
//
// The far ground of a plain pen or bay may come in several pockets, such as its corners or specks
// along a slanted fence, and some may have been found for their shape. They're joined, so that it
// all takes one line.
part of roaming

const max_unlisted_feet = 24

fn Detour.is_far(self) -> Bool { @distance * feet_per_step > max_unlisted_feet }

// For each patch, whether it's far and in none of these pockets.
fn Terrain.far_ground_outside(self, pockets: [Pocket]) -> List<Bool> {
  var is_only_far = @detours.map(detour => detour?.is_far() == true)
  for pocket in pockets {
    for stray in pocket { is_only_far[stray.patch] = false }
  }

  is_only_far
}

// Why a pocket is a side alley.
type Reason = shape | distance

// What decides whether a pocket is joined to another. Its back is its farthest patch.
data Profile { reason: Reason, back: Stray, corners: List<Size>, leads_outside: Bool }

fn Terrain.profile(self, pocket: Pocket, reason: Reason) -> Profile {
  Profile {
    reason,
    back: farthest_in(pocket),
    corners: @corners(pocket),
    leads_outside: @leads_outside(pocket),
  }
}

// Adds the ground that `is_only_far` to the pockets that were found for their shape, and joins
// those that take one line.
fn Terrain.with_far_ground(self, take pockets: List<Pocket>, is_only_far: [Bool]) -> List<Pocket> {
  var profiles = pockets.map(pocket => @profile(pocket, :shape))
  if is_only_far.has(true) {
    far = @find_pockets(is_only_far)
    profiles.append(far.map(pocket => @profile(pocket, :distance)))
    pockets.append(far)
  }

  firsts = @firsts_of_lines(profiles, @neighbors(pockets))
  var joined = List.filled(pockets.size, Pocket())
  for at, pocket in take pockets {
    if firsts[at] == at { joined[at] = pocket } else { joined[firsts[at]].append(pocket) }
  }

  joined.retain(pocket => not pocket.is_empty())
  joined
}

// For each pocket, the first of those that take one line with it.
fn Terrain.firsts_of_lines(
  self,
  profiles: [Profile],
  neighbors: Map<(Size, Size), Bool>,
) -> List<Size> {
  // For each first pocket, the backs of those on its line that were found for their shape.
  var shaped_backs: List<List<Size>> = profiles.map(profile => match profile.reason {
    :shape => List.filled(1, profile.back.patch)
    :distance => List<Size>()
  })

  var same_line = UnionFind.new()
  for (one, other), touches in neighbors {
    if not @go_together(profiles[one], profiles[other], touches) { continue }
    (a, b) = (same_line.find(one), same_line.find(other))
    if a == b { continue }

    // Two dead ends that are hidden from each other may both be in sight of a third pocket.
    others = copy shaped_backs[max(a, b)]
    edit these = shaped_backs[min(a, b)]
    if not @are_all_in_sight(these, others) { continue }
    these.append(others)
    _ = same_line.union(one, other)
  }

  same_line.labels(profiles.size)
}

// Whether two neighbors look like parts of one plain pen or bay.
fn Terrain.go_together(self, one: Profile, other: Profile, touches: Bool) -> Bool {
  // A way out of the yard keeps its own line, and so do nooks that are all near the route.
  if one.leads_outside or other.leads_outside { return false }
  if not one.back.detour.is_far() and not other.back.detour.is_far() { return false }

  if one.reason is :distance and other.reason is :distance {
    return touches or @is_in_sight(one.back.patch, other.back.patch)
  }

  // Nothing in a plain pen is hidden. Some of a loop or a dead end that opens off one is.
  @is_in_sight_of_route(one.back)
    and @is_in_sight_of_route(other.back)
    and @are_all_in_sight(one.corners, other.corners)
}

fn Terrain.are_all_in_sight(self, patches: [Size], others: [Size]) -> Bool {
  patches.all(from => others.all(to => @is_in_sight(from, to)))
}

// Far ground that's just the way in to a longer side alley needs no line of its own. The
// side alley has to open off its farthest part, or that part may be a dead end too.
fn Terrain.with_ways_in_joined(
  self,
  take listings: List<Listing>,
  is_only_far: [Bool],
) -> List<Listing> {
  is_all_far = listings.map(listing => listing.lead.all(stray => is_only_far[stray.patch]))
  if not is_all_far.has(true) { return listings }
  (leads, lengths) = (@leads(listings), listings.map(listing => length_of(listing.lead)))
  is_way_out = listings.map(listing => @leads_outside(listing.lead))
  for at in 0..listings.size {
    if not is_all_far[at] { continue }
    back = listings[at].lead.filter(stray => stray.detour.distance + raggedness >= lengths[at])
    beyond = back.flat_map(stray => @next_to(stray.patch)).filter_map(patch => leads[patch])
    longer = beyond.first_where(other => {
      not is_all_far[other] and not is_way_out[other] and lengths[other] >= lengths[at]
    }) else continue

    Listing { lead, rest } = replace(edit listings[at], Listing { lead: [] })
    listings[longer].rest.append(lead + rest)
  }

  listings.retain(listing => not listing.lead.is_empty())
  listings
}

// Gives each patch to the nearest pocket on its side of the route. Returns the pairs whose ground
// then meets, the lower index first, and whether the pockets themselves touch.
fn Terrain.neighbors(self, pockets: [Pocket]) -> Map<(Size, Size), Bool> {
  var owners: List<Size?> = List.filled(@detours.size, none), pending = Deque<(Size, Size)>()
  for at, pocket in pockets {
    for stray in pocket {
      owners[stray.patch] = at
      pending.push_back((stray.patch, at))
    }
  }

  is_in_pocket = owners.map(owner => owner is not none)
  var pairs = Map<(Size, Size), Bool>()
  while pending.pop_front() is some((patch, owner)) {
    for next in @network.successors(patch) {
      match owners[next] {
        none if @detours[next] is some(detour) and detour.distance > 0 => {
          owners[next] = owner
          pending.push_back((next, owner))
        }
        some(other) if other != owner => {
          edit touches = pairs.get_or_insert((min(owner, other), max(owner, other)), false)
          if is_in_pocket[patch] and is_in_pocket[next] { touches = true }
        }
        else => {}
      }
    }
  }

  pairs
}
