// A small yard to practice on: five pens along an alley, and a side alley to the south.
import ./gate { Gate }
import ./geometry { Coordinate, Line, Point }
import ./group { Group }
import ./layout { Layout }

// Each run of fence goes through these points in turn.
const fence_runs: List<List<(Coordinate, Coordinate)>> = [
  [(1, 1), (22, 1), (22, 17), (1, 17), (1, 1)],
  [(8, 1), (8, 6)],
  [(15, 1), (15, 6)],
  [(1, 6), (3, 6)],
  [(6, 6), (10, 6)],
  [(13, 6), (17, 6)],
  [(20, 6), (22, 6)],
  [(1, 9), (3, 9)],
  [(6, 9), (10, 9), (10, 13)],
  [(10, 16), (10, 17)],
  [(17, 9), (13, 9), (13, 17)],
  [(20, 9), (22, 9)],
]

pub fn layout() -> Layout {
  var fences = List<Line>()
  for run in fence_runs {
    points = run.map(((x, y)) => Point(x, y))
    for at in 1..points.size { fences.push(Line(points[at - 1], points[at])) }
  }

  Layout {
    fences,
    extra_posts: [Point(13, 13)],
    gates: [
      Gate(1, Point(3, 6), 12, Point(6, 6)),
      Gate(2, Point(13, 6), 12, Point(10, 6)),
      Gate(3, Point(20, 6), 12, Point(17, 6)),
      Gate(4, Point(3, 9), 12, Point(6, 9)),
      Gate(5, Point(20, 9), 12, Point(17, 9)),
      Gate(6, Point(10, 13), 12, Point(10, 16)),
    ],
    groups: [
      Group { number: 1, head: 42, spot: Point(4, 3) },
      Group { number: 2, head: 60, spot: Point(5, 13) },
      Group { number: 3, head: 35, spot: Point(18, 3) },
    ],
  }
}
