import math { tau }
import ./helpers { NearLine, NearPoint, line }
import ./layout { Layout }

const middle = Point(4, 4)

fn fencing_of(fences: [Line], extra_posts: [Point]) -> Fencing {
  Fencing { fences, posts: Layout { fences, extra_posts }.posts() }
}

test "a gate reaches posts at any angle, if they're within a foot of its tip and not past it" {
  fencing = fencing_of([], [Point(7, 4), Point(6, 6), Point(7, 5), Point(4, 2), Point(7, 8)])
  expect fencing.posts_in_reach(middle, 11).is_empty()
  expect fencing.posts_in_reach(middle, 12) == [Point(7, 4), Point(6, 6)]
  expect fencing.posts_in_reach(middle, 13) == [Point(7, 4), Point(7, 5)]
  expect fencing.posts_in_reach(middle, 14).is_empty()
  expect fencing.posts_in_reach(middle, 20) == [Point(7, 8)]
  expect fencing.shortest_gate(middle) == 8
}

test "a gate doesn't latch through a fence, along one or through a post" {
  obstacle = each(line(6, 3, 6, 5), line(4, 4, 7, 4), line(5, 4, 5, 5))
  expect fencing_of([obstacle], [Point(7, 4)]).posts_in_reach(middle, 12).is_empty()
}

test "a pen's gate swings across the alley, but not into the next pen" {
  fences = [line(0, 4, 4, 4), line(4, 0, 4, 4), line(7, 4, 9, 4), line(0, 7, 9, 7)]
  fencing = fencing_of(fences, [Point(4, 7), Point(2, 2)])
  expect fencing.latch_posts(Gate(1, middle, 12, Point(7, 4))) == [Point(4, 7), Point(7, 4)]
  expect fencing.latch_posts(Gate(1, middle, 12, Point(2, 2))) == [Point(2, 2)]
}

test "a gate that's longer than the alley is wide can't swing past the far fence" {
  fencing = fencing_of([line(0, 4, 12, 4), line(0, 7, 12, 7)], [Point(8, 7)])
  expect fencing.posts_in_reach(middle, 20) == [Point(8, 7), Point(0, 7)]
  expect fencing.latch_posts(Gate(1, middle, 20, Point(8, 7))) == [Point(8, 7)]
}

fn angle_to(x: F64, y: F64) -> F64 { (y - F64(middle.y)).atan2(x - F64(middle.x)) }

// The angles of many points along the fences, and of the posts, that the gate's frame would hit.
fn angles_hit(fencing: Fencing, length: Length) -> List<F64> {
  var samples = fencing.posts.map(post => (F64(post.x), F64(post.y)))
  for fence in fencing.fences {
    for at in 0..=400 {
      x = F64(fence.from.x) + F64(fence.east() * at) / 400.0
      samples.push((x, F64(fence.from.y) + F64(fence.south() * at) / 400.0))
    }
  }

  samples.filter_map(((x, y)) => {
    feet = 4.0 * (x - F64(middle.x)).hypot(y - F64(middle.y))
    if 1e-6 < feet < F64(length - 1) - 1e-6 { angle_to(x, y) } else { none }
  })
}

test "a swing agrees with trigonometry" (fences: [NearLine; 3], posts: List<NearPoint>) {
  lines = fences.map(fence => fence.line())
  fencing = fencing_of(lines, posts.map(post => post.point()))
  for length in 4..=23 {
    in_reach = fencing.posts_in_reach(middle, length)
    start = in_reach.first() else continue
    origin = angle_to(F64(start.x), F64(start.y))
    turns = angles_hit(fencing, length).map(angle => (angle - origin + tau) % tau)
    expected = in_reach.filter(post => {
      turn = (angle_to(F64(post.x), F64(post.y)) - origin + tau) % tau
      turns.all(hit => hit > turn) or turns.all(hit => hit < turn)
    })

    expect fencing.latch_posts(Gate(1, middle, length, start)) == expected
  }
}
