// A second opinion on gaps that are too narrow for cattle. It nails a rail across each, from the
// post to the nearest point of the fence, and uses none of the program's geometry.
import ./geometry { Line, Point }
import ./layout { Layout }
import ./rings { Spot, crosses, nudged, spot, turn }

pub data Rail { post: Point, end: Spot }

fn part_way(a: Spot, b: Spot, share: F64) -> Spot {
  Spot { x: a.x + share * (b.x - a.x), y: a.y + share * (b.y - a.y) }
}

pub fn rails(layout: Layout) -> List<Rail> {
  layout.posts().flat_map(post => layout.fences.filter_map(fence => {
    (p, a, b) = (spot(post), spot(fence.from), spot(fence.to))
    along = (p.x - a.x) * (b.x - a.x) + (p.y - a.y) * (b.y - a.y)
    end = part_way(a, b, (along / (b.x - a.x).hypot(b.y - a.y).powi(2)).clamp(0.0, 1.0))
    if 1e-6 < 4.0 * (end.x - p.x).hypot(end.y - p.y) < 2.0 { Rail { post, end } } else { none }
  }))
}

// Whether the fences and these rails divide two spots. They're drawn 100 times as large, so that a
// rail can end at a point just past its fence.
pub fn are_divided(fences: [Line], across: [Rail], one: Point, other: Point) -> Bool {
  walls = fences.map(fence => Line(enlarged(fence.from), enlarged(fence.to))) + across.map(rail => {
    Line(enlarged(rail.post), Point(past(rail.post.x, rail.end.x), past(rail.post.y, rail.end.y)))
  })

  rings.are_divided(walls, enlarged(one), enlarged(other))
}

fn enlarged(point: Point) -> Point { Point(100 * point.x, 100 * point.y) }

fn past(from: Int, to: F64) -> Int {
  rounded = if to > F64(from) { (100.0 * to).ceil() } else { (100.0 * to).floor() }
  rounded.to_int() else panic("it's in the field")
}

// Whether an animal could walk through these squares in turn, and cross no fence or rail. Each is
// given by its top left corner, and the walk starts and ends at one of those.
pub fn can_follow(layout: Layout, squares: [Point]) -> Bool {
  walls = layout.fences.map(fence => (spot(fence.from), spot(fence.to)))
    + rails(layout).map(rail => (spot(rail.post), rail.end))
  var places: List<Spot> = [nudged(squares[0])]
  for at, square in squares {
    ahead: List<Spot> = match squares.get(at + 1) {
      some(next) => openings(layout.fences, square, next)
      none => [nudged(square)]
    }

    places =
      ahead.filter(to => places.any(from => walls.all(((a, b)) => not crosses(a, b, from, to))))
  }

  not places.is_empty()
}

// Fences divide the border of two squares into stretches. Returns the middle of each.
fn openings(fences: [Line], one: Point, other: Point) -> List<Spot> {
  (from, to) = (spot(max(one, other)), spot(min(one, other).moved(1, 1)))
  var shares: List<F64> = [0.0, 1.0]
  for fence in fences {
    (a, b) = (spot(fence.from), spot(fence.to))
    if crosses(a, b, from, to) {
      shares.push(turn(a, b, from) / (turn(a, b, from) - turn(a, b, to)))
    }
  }

  shares.sort_by(share => share)
  List.filled_by(shares.size - 1, at => part_way(from, to, (shares[at] + shares[at + 1]) / 2.0))
}
