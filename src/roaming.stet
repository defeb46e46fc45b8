// Where the moving group can get to during a move, and the side alleys among that ground.
//
// `find_side_alleys` runs the passes in order, and each has a part of its own. What they share is
// in terrain.stet and pockets.stet.
part alley_ends, entrance, far_ground, off_lane, pockets, slivers, terrain

import graph { Network, UnionFind }
import ./gate { latched_lines }
import ./geometry { Line, Point, feet_per_step }
import ./ground { Ground, outside }
import ./lane { Lane }
import ./nook { Wayside }
import ./plan { Plan }
import ./yard { Yard }

// How a patch is reached: by leaving the route at `step`, and going `distance` more steps, the last
// of them from the patch `came_from`.
pub data Detour { step: Size, distance: Size, came_from: Size? = none }

pub data SideAlley {
  // The step of the route at which it branches off.
  step: Size,
  // The same, but on its own side of any gate that the route goes through just there.
  turn: Size,
  // Where its line sends the rider. For very thin ground, that may be just outside it.
  place: Point,
  // How far from the route an animal could get in it.
  feet: Int,
  leads_outside: Bool,
  patches: List<Size>,
}

pub data Roaming {
  // For each patch, how the group could reach it. The outside is only followed for one step.
  detours: List<Detour?>,
  side_alleys: List<SideAlley>,
}

pub fn Roaming.new(yard: Yard, plan: Plan) -> Roaming {
  terrain = Terrain(yard, plan)
  side_alleys = find_side_alleys(terrain, Lane(yard, plan))
  Roaming { detours: take terrain.all_detours, side_alleys }
}

// A side alley is ground that the group can reach, but that isn't where it starts, where it ends or
// in the lane between them. Far from the route, even the lane counts.
fn find_side_alleys(terrain: Terrain, lane: Lane) -> List<SideAlley> {
  // Some ground is a side alley for its shape (off_lane.stet and slivers.stet).
  var shaped = terrain.pockets_off_lane(lane)
  shaped.append(terrain.brushed_pockets(lane, shaped))
  shaped = terrain.parted_at_slivers(shaped)

  // Some is one just for its distance (far_ground.stet).
  is_only_far = terrain.far_ground_outside(shaped)
  pockets = terrain.with_far_ground(shaped, is_only_far)

  // Each dead end takes one line (alley_ends.stet), and the way in to one takes none.
  var listings = List<Listing>()
  for pocket in take pockets { listings.append(terrain.parted_into_ends(pocket)) }
  listings = terrain.with_ways_in_joined(listings, is_only_far)

  // Each line gets a place, and a turn in the walking order (entrance.stet).
  terrain.as_side_alleys(listings)
}

fn Terrain.as_side_alleys(self, listings: [Listing]) -> List<SideAlley> {
  leads = @leads(listings)
  var unusable = @points_on_slants()
  listings.map(listing => {
    Listing { lead, rest } = listing
    is_way_out = @leads_outside(lead)
    entrance = if is_way_out { nearest_in(lead) } else { @entrance_of(lead, leads) }
    first = entrance.min_by(stray => stray.detour.step) else panic("an entrance has a patch")
    place = @place_for(lead, entrance, leads, unusable)
    unusable.add(place)
    SideAlley {
      step: first.detour.step,
      turn: @turn_for(first),
      place,
      feet: length_of(lead) * feet_per_step,
      leads_outside: is_way_out,
      patches: lead.map(stray => stray.patch) + rest.map(stray => stray.patch),
    }
  })
}
