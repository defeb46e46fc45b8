// Where the manager comes to each gate and side alley, as he walks the route.
import ./plan { Plan }
import ./roaming { Roaming, SideAlley }
import ./yard { Yard }

// The step of the route at which something is passed, and how many steps off the route it is there.
pub data Stop { step: Size, distance: Size }

// In walking order, and then the nearest first.
pub Stop is Ordered

// A gate that the group can't get near only swings to make room for another, so it goes first.
const before_setting_out = Stop { step: 0, distance: 0 }

// `stops` is from `gate_stops`.
pub fn stop_for_gate(stops: Map<Size, Stop>, gate: Size) -> Stop {
  stops.get(gate) else before_setting_out
}

// A side alley counts as starting right beside the route, so at one step it comes after any gate
// that's on the route.
pub fn stop_for_alley(alley: SideAlley) -> Stop { Stop { step: alley.turn, distance: 1 } }

// The stop of each gate that the group can get to, by the gate's index.
pub fn gate_stops(yard: Yard, plan: Plan, roaming: Roaming) -> Map<Size, Stop> {
  var stops = Map<Size, Stop>()
  for gateway in yard.ground.gateways {
    for patch in [gateway.from, gateway.to] {
      detour = roaming.detours[patch] else continue
      here = Stop { step: detour.step, distance: detour.distance }
      for latch in gateway.closers {
        edit nearest = stops.get_or_insert(latch.gate, here)
        if (here.distance, here.step) < (nearest.distance, nearest.step) { nearest = here }
      }
    }
  }

  // A gate that the route goes through has its stop where it first does.
  for entry in reverse plan.route.barring.entry_list() {
    stops[entry.key.gate] = Stop { step: entry.value, distance: 0 }
  }

  stops
}
