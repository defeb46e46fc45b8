// Ground that's far from the route is a side alley, whatever its shape.
//
// One pen's far ground may come in several pieces, such as its corners or specks along a slanted
// fence, and some may be listed already. They're joined, so that the pen takes one line.
part of roaming

const max_unlisted_feet = 24

fn Detour.is_far(self) -> Bool { @distance * feet_per_step > max_unlisted_feet }

// For each patch, whether it's far and in none of these pockets.
fn Terrain.far_ground_outside(self, pockets: [List<Stray>]) -> List<Bool> {
  var is_only_far = @detours.map(detour => detour?.is_far() == true)
  for pocket in pockets {
    for stray in pocket { is_only_far[stray.patch] = false }
  }

  is_only_far
}

fn Terrain.with_far_ground(
  self,
  take pockets: List<List<Stray>>,
  is_only_far: [Bool],
) -> List<List<Stray>> {
  listed_count = pockets.size
  if is_only_far.has(true) { pockets.append(@find_pockets(is_only_far)) }
  @joined_by_pen(pockets, listed_count)
}

// The pieces that were listed for their shape come first.
fn Terrain.joined_by_pen(
  self,
  take pieces: List<List<Stray>>,
  listed_count: Size,
) -> List<List<Stray>> {
  backs = pieces.map(farthest_in)
  corners = pieces.map(piece => @corners(piece))

  // A way out of the yard keeps its own line, and so do nooks that are all near the route.
  var pairs = @neighbors(pieces)
  is_way_out = pieces.map(piece => @leads_outside(piece))
  pairs.retain(((one, other), _) => {
    [one, other].any(at => backs[at].detour.is_far())
      and not is_way_out[one]
      and not is_way_out[other]
  })

  // For each pen that has listed pieces, their backs. A pen goes by its first piece, which is a
  // listed one if it has any.
  var listed_backs = backs[..listed_count].map(back => List.filled(1, back.patch))
  var same_pen = UnionFind.new()
  for (one, other), touches in pairs {
    is_same_pen = if one >= listed_count {
      touches or @is_in_sight(backs[one].patch, backs[other].patch)
    } else {
      // Nothing in a plain pen is hidden. Some of a loop or a dead end that opens off one is.
      [backs[one], backs[other]].all(back => @is_in_sight(back.patch, @route[back.detour.step]))
        and corners[one].all(from => corners[other].all(to => @is_in_sight(from, to)))
    }

    (a, b) = (same_pen.find(one), same_pen.find(other))
    if not is_same_pen or a == b { continue }

    // Two dead ends that are hidden from each other may both be in sight of a third piece.
    if max(a, b) < listed_count {
      others = copy listed_backs[max(a, b)]
      edit these = listed_backs[min(a, b)]
      if not these.all(from => others.all(to => @is_in_sight(from, to))) { continue }
      these.append(others)
    }

    _ = same_pen.union(one, other)
  }

  pen_of = same_pen.labels(pieces.size)
  var pens = List.filled(pieces.size, List<Stray>())
  for at, piece in take pieces {
    if pen_of[at] == at { pens[at] = piece } else { pens[pen_of[at]].append(piece) }
  }

  pens.retain(pen => not pen.is_empty())
  pens
}

// Far ground that's just the way in to a longer side alley needs no line of its own. The
// side alley has to open off its farthest part, or that part may be a dead end too.
fn Terrain.with_ways_in_joined(
  self,
  take listings: List<Listing>,
  is_only_far: [Bool],
) -> List<Listing> {
  is_all_far = listings.map(listing => listing.lead.all(stray => is_only_far[stray.patch]))
  if not is_all_far.has(true) { return listings }
  (leads, lengths) = (@leads(listings), listings.map(listing => length_of(listing.lead)))
  is_way_out = listings.map(listing => @leads_outside(listing.lead))
  for at in 0..listings.size {
    if not is_all_far[at] { continue }
    back = listings[at].lead.filter(stray => stray.detour.distance + raggedness >= lengths[at])
    beyond = back.flat_map(stray => @next_to(stray.patch)).filter_map(patch => leads[patch])
    alley = beyond.first_where(other => {
      not is_all_far[other] and not is_way_out[other] and lengths[other] >= lengths[at]
    }) else continue

    Listing { lead, rest } = replace(edit listings[at], Listing { lead: [] })
    listings[alley].rest.append(lead + rest)
  }

  listings.retain(listing => not listing.lead.is_empty())
  listings
}

// Gives each patch to the nearest piece on its side of the route. Returns the pairs whose ground
// then meets, the lower index first, and whether the pieces themselves touch.
fn Terrain.neighbors(self, pieces: [List<Stray>]) -> Map<(Size, Size), Bool> {
  var owners: List<Size?> = List.filled(@detours.size, none), pending = Deque<(Size, Size)>()
  for at, piece in pieces {
    for stray in piece {
      owners[stray.patch] = at
      pending.push_back((stray.patch, at))
    }
  }

  is_in_piece = owners.map(owner => owner is not none)
  var pairs = Map<(Size, Size), Bool>()
  while pending.pop_front() is some((patch, owner)) {
    for next in @network.successors(patch) {
      match owners[next] {
        none if @detours[next] is some(detour) and detour.distance > 0 => {
          owners[next] = owner
          pending.push_back((next, owner))
        }
        some(other) if other != owner => {
          edit touches = pairs.get_or_insert((min(owner, other), max(owner, other)), false)
          if is_in_piece[patch] and is_in_piece[next] { touches = true }
        }
        else => {}
      }
    }
  }

  pairs
}
