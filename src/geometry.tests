import ./helpers { NearLine, NearPoint, line }

test "a length is rounded up to a whole foot" {
  expect line(0, 0, 3, 4).feet() == 20
  expect line(0, 0, 3, 1).feet() == 13
  expect line(2, 2, 2, 2).feet() == 0
}

test "a gap is only taken out of a line that it runs along" {
  fence = line(6, 3, 0, 0)
  expect fence.without(line(2, 1, 4, 2)) == [line(0, 0, 2, 1), line(4, 2, 6, 3)]
  expect fence.without(line(0, 0, 8, 4)).is_empty()
  expect fence.without(each(line(2, 0, 2, 5), line(6, 3, 8, 4), line(2, 1, 2, 1))) == [fence]
}

test "a cut changes nothing outside the gap" (fence: NearLine, gap: NearLine, spot: NearPoint) {
  point = spot.point()
  if gap.line().has(point) { return }
  expect fence.line().without(gap.line()).any(piece => piece.has(point)) == fence.line().has(point)
}

test "the nearest place on a line is beside the point, or else at an end" {
  expect line(0, 0, 8, 4).nearest_to(Point(3, 4)) == Point(4, 2)
  expect line(2, 2, 8, 2).nearest_to(Point(0, 7)) == Point(2, 2)
  expect line(2, 2, 8, 2).nearest_to(Point(9, 0)) == Point(8, 2)
  expect line(2, 2, 2, 2).nearest_to(Point(9, 0)) == Point(2, 2)
}

// Places between a line's ends, in parts of a step. Lines in a box 2 steps wide that meet between
// their ends always do so at one of these.
fn inner_places(of: Line) -> Set<(Int, Int)> {
  parts = 60
  Set.of(
    List.filled_by(
      parts - 1,
      at => (
        of.from.x * (parts - 1 - at) + of.to.x * (at + 1),
        of.from.y * (parts - 1 - at) + of.to.y * (at + 1),
      ),
    )
  )
}

test "two lines collide just when some place is between the ends of both" {
  points = List.filled_by(9, at => Point(at % 3, at / 3))
  lines = points.flat_map(from => points.filter(to => to != from).map(to => Line(from, to)))
  places = lines.map(one => inner_places(one))
  for a, one in lines {
    for b, other in lines { expect one.collides(other) == places[a].has_any(places[b]) }
  }
}

expect line(4, 0, 0, 1).dots() == [(4, 0), (3, 0), (2, 1), (1, 1), (0, 1)]

expect line(4, 4, 7, 5).compass() == "east"
expect line(4, 4, 2, 2).compass() == "northwest"
expect line(4, 4, 4, 9).compass() == "south"
expect line(4, 4, 1, 6).compass() == "southwest"
