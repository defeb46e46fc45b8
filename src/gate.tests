import ./helpers { NearLine, NearPoint, line }
import ./layout { Layout }
import ./swings

const middle = Point(4, 4)

fn fencing_of(fences: [Line], extra_posts: [Point]) -> Fencing {
  Fencing { fences, posts: Layout { fences, extra_posts }.posts() }
}

test "a gate reaches posts at any angle, if they're within a foot of its tip and not past it" {
  fencing = fencing_of([], [Point(7, 4), Point(6, 6), Point(7, 5), Point(4, 2), Point(7, 8)])
  expect fencing.posts_in_reach(middle, 11).is_empty()
  expect fencing.posts_in_reach(middle, 12) == [Point(7, 4), Point(6, 6)]
  expect fencing.posts_in_reach(middle, 13) == [Point(7, 4), Point(7, 5)]
  expect fencing.posts_in_reach(middle, 14).is_empty()
  expect fencing.posts_in_reach(middle, 20) == [Point(7, 8)]
  expect fencing.shortest_gate(middle) == 8
}

test "a gate doesn't latch through a fence, along one or through a post" {
  obstacle = each(line(6, 3, 6, 5), line(4, 4, 7, 4), line(5, 4, 5, 5))
  expect fencing_of([obstacle], [Point(7, 4)]).posts_in_reach(middle, 12).is_empty()
}

test "a pen's gate swings across the alley, but not into the next pen" {
  fences = [line(0, 4, 4, 4), line(4, 0, 4, 4), line(7, 4, 9, 4), line(0, 7, 9, 7)]
  fencing = fencing_of(fences, [Point(4, 7), Point(2, 2)])
  expect fencing.latch_posts(Gate(1, middle, 12, Point(7, 4))) == [Point(4, 7), Point(7, 4)]
  expect fencing.latch_posts(Gate(1, middle, 12, Point(2, 2))) == [Point(2, 2)]
}

test "a gate that's longer than the alley is wide can't swing past the far fence" {
  fencing = fencing_of([line(0, 4, 12, 4), line(0, 7, 12, 7)], [Point(8, 7)])
  expect fencing.posts_in_reach(middle, 20) == [Point(8, 7), Point(0, 7)]
  expect fencing.latch_posts(Gate(1, middle, 20, Point(8, 7))) == [Point(8, 7)]
}

test "a swing agrees with trigonometry" (fences: [NearLine; 3], posts: List<NearPoint>) {
  lines = fences.map(fence => fence.line())
  fencing = fencing_of(lines, posts.map(post => post.point()))
  for length in 4..=23 {
    in_reach = fencing.posts_in_reach(middle, length)
    start = in_reach.first() else continue
    gate = Gate(1, middle, length, start)
    expect fencing.latch_posts(gate) == swings.within_swing(fencing, gate, in_reach)
  }
}
