// Shuts a group in one gate at a time. A gate that swings to its pen leaves another gap, so the
// order can decide whether the animals have a way out of the yard while the manager walks on.
import ./gate { Gate }
import ./geometry { Point }
import ./ground { Ground, outside }
import ./plan { Plan }
import ./spaces { Latch, Passage }
import ./yard { Yard }

// With the gates like this, no animal can leave the yard from any part of its new space that it
// could walk to during the drive.
pub spec fn keeps_in(yard: Yard, plan: Plan, gates: [Gate]) -> Bool {
  passages = yard.ground.passages
  every area in 0..yard.ground.area_count() {
    if spaces.can_walk(passages, plan.during, plan.goal, area)
        and spaces.can_walk(passages, plan.after, plan.goal, area) {
      not spaces.can_walk(passages, gates, area, outside)
    }
  }
}

// The gates once these have been shut, and any that were in their way have been unlatched.
pub fn gates_after(plan: Plan, shut: [Size]) -> List<Gate> {
  var gates = copy plan.during
  for at, gate in plan.during {
    if gate != plan.after[at] and shut.any(done => gate.collides(plan.after[done])) {
      gates[at] = gate.opened()
    }
  }

  for done in shut { gates[done] = plan.after[done] }
  gates
}

// Whether the group is kept in during the drive, and after each gate of `order` is shut.
pub fn nobody_leaves(yard: Yard, plan: Plan, order: [Size]) -> Bool {
  claim if result {
    keeps_in(yard, plan, plan.during)
      and every count in 1..=order.size { keeps_in(yard, plan, gates_after(plan, order[..count])) }
  }

  herd = Herd(yard, plan)
  herd.is_kept_in(plan.during)
    and every count in 1..=order.size { herd.is_kept_in(gates_after(plan, order[..count])) }
}

// A gate to shut, and a place in each gap that then becomes a way out of the yard.
pub data Step { gate: Size, ways_out: List<Point> = [] }

// `walking` has the gates to shut, in walking order. That's kept unless it's unsafe and another
// order is safe.
pub fn steps(yard: Yard, plan: Plan, walking: [Size]) -> List<Step> {
  claim is_permutation(result.map(step => step.gate), walking)

  herd = Herd(yard, plan)

  // A way out that's open for the drive is listed with the side alleys.
  if not herd.is_kept_in(plan.during) { return walking.map(gate => Step { gate }) }
  if safe_order(herd, plan, walking) is some(order) { return order.map(gate => Step { gate }) }

  ways_out = find_ways_out(herd, plan, walking)
  List.filled_by(walking.size, at => Step { gate: walking[at], ways_out: ways_out[at] })
}

// Works back from the last gate. Putting a gate off keeps the gap that it leaves shut for longer,
// and only opens its own gap in the pen. So if that gap is safe now, the choice can stand.
fn safe_order(herd: Herd, plan: Plan, walking: [Size]) -> List<Size>? {
  claim if result is some(order) { is_permutation(order, walking) }

  var earlier = copy walking, later = List<Size>()
  while not earlier.is_empty() {
    invariant is_permutation(earlier + later, walking)

    count = earlier.size
    for at in reverse 0..count {
      if herd.is_kept_in(gates_after(plan, earlier[..at] + earlier[at + 1..])) {
        later.insert(0, earlier.remove(at))
      }
    }

    if earlier.size == count { return none }
  }

  later
}

// For each gate of `order`, the middle of each gap that its line leaves, if the animals could get
// out by that though the gaps that were found before it are watched.
fn find_ways_out(herd: Herd, plan: Plan, order: [Size]) -> List<List<Point>> {
  var ways_out = List.filled(order.size, List<Point>()), watched = Set<Latch>()
  for line in 0..order.size {
    (was, gates) = (gates_after(plan, order[..line]), gates_after(plan, order[..line + 1]))
    if herd.is_kept_in(gates) {
      watched.clear()
      continue
    }

    left = order
      .map(gate => Latch { gate, post: was[gate].post })
      .filter(latch => latch.is_set(was) and not latch.is_set(gates))
    watched.extend(left)
    for latch in left {
      _ = watched.swap_remove(latch)
      unwatched = herd.passages.filter(way => not way.closers.any(closer => watched.has(closer)))
      if are_fenced_in(herd.is_in, unwatched, gates) { continue }

      watched.add(latch)
      dots = latch.line(gates).dots()
      (x, y) = dots[dots.size / 2]
      ways_out[line].push(Point(x, y))
    }
  }

  ways_out
}

// The group once it's all in. For each area, whether some of it may be standing there.
data Herd { is_in: List<Bool>, passages: [Passage] }

fn Herd.new(yard: Yard, plan: Plan) -> Herd {
  (target, reached) = (plan.target(yard), yard.ground.space_around(plan.goal, plan.during))
  is_in = List.filled_by(target.size, area => target[area] and reached[area])
  Herd { is_in, passages: yard.ground.passages }
}

fn Herd.is_kept_in(self, gates: [Gate]) -> Bool { are_fenced_in(@is_in, @passages, gates) }

fn are_fenced_in(areas: [Bool], passages: [Passage], gates: [Gate]) -> Bool {
  claim result == every area, is_in in areas {
    not is_in or not spaces.can_walk(passages, gates, area, outside)
  }

  space_of = spaces.label(areas.size, passages, gates)
  every area, is_in in areas { not is_in or space_of[area] != space_of[outside] }
}
