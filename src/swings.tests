// A second opinion on where a gate can swing, by trigonometry.
import math { tau }
import ./gate { Fencing, Gate }
import ./geometry { Point }

fn angle_to(gate: Gate, x: F64, y: F64) -> F64 {
  (y - F64(gate.hinge.y)).atan2(x - F64(gate.hinge.x))
}

// The angles of many points along the fences, and of the posts, that the gate's frame would hit.
fn angles_hit(fencing: Fencing, gate: Gate) -> List<F64> {
  var samples = fencing.posts.map(post => (F64(post.x), F64(post.y)))
  for fence in fencing.fences {
    for at in 0..=400 {
      x = F64(fence.from.x) + F64(fence.east() * at) / 400.0
      samples.push((x, F64(fence.from.y) + F64(fence.south() * at) / 400.0))
    }
  }

  samples.filter_map(((x, y)) => {
    feet = 4.0 * (x - F64(gate.hinge.x)).hypot(y - F64(gate.hinge.y))
    if 1e-6 < feet < F64(gate.length - 1) - 1e-6 { angle_to(gate, x, y) } else { none }
  })
}

// Those of `posts` that the gate can be turned to face, one way round or the other.
pub fn within_swing(fencing: Fencing, gate: Gate, posts: [Point]) -> List<Point> {
  origin = angle_to(gate, F64(gate.post.x), F64(gate.post.y))
  turns = angles_hit(fencing, gate).map(angle => (angle - origin + tau) % tau)
  posts.filter(post => {
    turn = (angle_to(gate, F64(post.x), F64(post.y)) - origin + tau) % tau
    turns.all(hit => hit > turn) or turns.all(hit => hit < turn)
  })
}
