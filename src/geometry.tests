import ./helpers { NearLine, NearPoint, line }

test "a length is rounded up to a whole foot" {
  expect line(0, 0, 3, 4).feet() == 20
  expect line(0, 0, 3, 1).feet() == 13
  expect line(2, 2, 2, 2).feet() == 0
}

test "a gap is only taken out of a line that it runs along" {
  fence = line(6, 3, 0, 0)
  expect fence.without(line(2, 1, 4, 2)) == [line(0, 0, 2, 1), line(4, 2, 6, 3)]
  expect fence.without(line(0, 0, 8, 4)).is_empty()
  expect fence.without(each(line(2, 0, 2, 5), line(6, 3, 8, 4), line(2, 1, 2, 1))) == [fence]
}

test "a cut changes nothing outside the gap" (fence: NearLine, gap: NearLine, spot: NearPoint) {
  point = spot.point()
  if gap.line().has(point) { return }
  expect fence.line().without(gap.line()).any(piece => piece.has(point)) == fence.line().has(point)
}

test "the nearest place on a line is beside the point, or else at an end" {
  expect line(0, 0, 8, 4).nearest_to(Point(3, 4)) == Point(4, 2)
  expect line(2, 2, 8, 2).nearest_to(Point(0, 7)) == Point(2, 2)
  expect line(2, 2, 8, 2).nearest_to(Point(9, 0)) == Point(8, 2)
  expect line(2, 2, 2, 2).nearest_to(Point(9, 0)) == Point(2, 2)
}

expect line(4, 0, 0, 1).dots() == [(4, 0), (3, 0), (2, 1), (1, 1), (0, 1)]

expect line(4, 4, 7, 5).compass() == "east"
expect line(4, 4, 2, 2).compass() == "northwest"
expect line(4, 4, 4, 9).compass() == "south"
expect line(4, 4, 1, 6).compass() == "southwest"
