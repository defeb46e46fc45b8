// A second opinion on whether walls divide two spots, which uses no grid and none of the program's
// geometry. They're divided if some closed ring of walls goes round one and not the other, and so
// crosses the straight line between them an odd number of times.
import ./geometry { Line, Point }

pub data Spot { x: F64, y: F64 }

pub fn spot(point: Point) -> Spot { Spot { x: F64(point.x), y: F64(point.y) } }

// Moves a spot off any wall that it's on, in the way that `Grid.patch_at` describes.
pub fn nudged(point: Point) -> Spot { Spot { x: F64(point.x) + 1e-4, y: F64(point.y) + 1e-7 } }

pub fn turn(a: Spot, b: Spot, c: Spot) -> F64 {
  (b.x - a.x) * (c.y - a.y) - (b.y - a.y) * (c.x - a.x)
}

pub fn crosses(a: Spot, b: Spot, c: Spot, d: Spot) -> Bool {
  turn(a, b, c) * turn(a, b, d) < 0.0 and turn(c, d, a) * turn(c, d, b) < 0.0
}

fn lies_on(p: Spot, a: Spot, b: Spot) -> Bool {
  turn(a, b, p) == 0.0 and (p.x - a.x) * (p.x - b.x) + (p.y - a.y) * (p.y - b.y) <= 0.0
}

fn joint(one: Line, other: Line) -> Spot? {
  (a, b, c, d) = (spot(one.from), spot(one.to), spot(other.from), spot(other.to))
  for end in [a, b, c, d] {
    if lies_on(end, a, b) and lies_on(end, c, d) { return end }
  }

  if not crosses(a, b, c, d) { return none }
  share = turn(c, d, a) / (turn(c, d, a) - turn(c, d, b))
  Spot { x: a.x + share * (b.x - a.x), y: a.y + share * (b.y - a.y) }
}

// A spot on each side of each stretch that the walls part this line into.
pub fn spots_beside(line: Line, walls: [Line]) -> List<Spot> {
  (a, b) = (spot(line.from), spot(line.to))
  (east, south) = (b.x - a.x, b.y - a.y)
  meetings = [a, b] + walls.filter_map(wall => joint(line, wall))
  shares = meetings
    .map(at => ((at.x - a.x) * east + (at.y - a.y) * south) / (east * east + south * south))
    .sorted_by(share => share)

  var spots = List<Spot>()
  for at in 1..shares.size {
    if shares[at] - shares[at - 1] < 1e-9 { continue }
    share = shares[at - 1] + 0.4371 * (shares[at] - shares[at - 1])
    for aside in [-1e-8, 1e-8] {
      spots.push(Spot {
        x: a.x + share * east - aside * south,
        y: a.y + share * south + aside * east,
      })
    }
  }

  spots
}

pub fn are_divided(walls: [Line], one: Point, other: Point) -> Bool {
  are_spots_divided(walls, nudged(one), nudged(other))
}

pub fn are_spots_divided(walls: [Line], p: Spot, q: Spot) -> Bool {
  // For each wall, whether a walk along the walls to its start has crossed an odd number of times.
  var is_odd = Map<Int, Bool>()
  for root in 0..walls.size {
    if is_odd.has(root) { continue }
    is_odd[root] = false
    var pending: List<(Int, Bool)> = [(root, false)]
    while pending.pop() is some((at, was_odd)) {
      for next, wall in walls {
        meeting = joint(walls[at], wall) else continue
        flips =
          crosses(spot(walls[at].from), meeting, p, q) != crosses(meeting, spot(wall.from), p, q)
        now_odd = was_odd != flips
        if is_odd.get(next) is some(known) {
          if known != now_odd { return true }
        } else {
          is_odd[next] = now_odd
          pending.push((next, now_odd))
        }
      }
    }
  }

  false
}
