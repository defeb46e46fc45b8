import graph
import ./helpers { NearLine, NearPoint, line }
import ./rings

fn are_divided(walls: [Line], one: Point, other: Point) -> Bool {
  grid = Grid(walls, [])
  var joined = graph.UnionFind.new()
  for (from, to) in grid.free_steps { _ = joined.union(from, to) }
  joined.find(grid.patch_at(one)) != joined.find(grid.patch_at(other))
}

test "a triangle of slanted fences encloses its inside" {
  walls = [line(0, 1, 8, 0), line(8, 0, 5, 7), line(5, 7, 0, 1)]
  expect are_divided(walls, Point(4, 3), Point(900, 900))
  expect rings.are_divided(walls, Point(4, 3), Point(900, 900))
  expect not are_divided(walls, Point(4, 3), Point(6, 1))
}

test "a gap of a few inches is still a gap" {
  walls = [line(0, 0, 9, 1), line(8, 1, 5, 7), line(5, 7, 0, 0)]
  expect not are_divided(walls, Point(4, 3), Point(20, 20))
}

test "the grid divides two spots just when a ring of walls does" (
  lines: [NearLine; 7],
  more: List<NearLine>,
  spots: [NearPoint; 6],
) {
  walls = lines.map(each => each.line()) + more.first_items(8).map(each => each.line())
  for other in spots {
    (a, b) = (spots[0].point(), other.point())
    expect are_divided(walls, a, b) == rings.are_divided(walls, a, b)
  }
}
