// A second opinion on where an animal can walk and how far that is, for yards whose walls all run
// east or south. It paces the ground out square by square, and uses none of the program's geometry.
import random
import ./gate { Gate }
import ./geometry { Line, Point }
import ./plan { Plan }
import ./random_yards
import ./yard { Yard }

// A square of the grid, by its top left corner.
pub data Square { x: Int, y: Int }

pub fn square_at(point: Point) -> Square { Square { x: point.x, y: point.y } }

pub fn Square.moved(self, east: Int, south: Int) -> Square {
  Square { x: @x + east, y: @y + south }
}

// The pairs of squares that face each other across a line, with the north or west one first.
pub fn faces(line: Line) -> List<(Square, Square)> {
  require line.from.x == line.to.x or line.from.y == line.to.y

  first = Square { x: min(line.from.x, line.to.x), y: min(line.from.y, line.to.y) }
  List.filled_by((line.to.x - line.from.x).abs(), at => (first.moved(at, -1), first.moved(at, 0)))
    + List.filled_by(
      (line.to.y - line.from.y).abs(),
      at => (first.moved(-1, at), first.moved(0, at)),
    )
}

// The steps that can't be taken.
pub data Walls { barred: Set<(Square, Square)> = Set() }

pub fn Walls.new(fences: [Line], gates: [Gate]) -> Walls {
  var walls = Walls {}
  for fence in fences { walls.add(fence) }
  for gate in gates {
    if not gate.is_open { walls.add(Line(gate.hinge, gate.post)) }
  }

  walls
}

pub fn Walls.add(edit self, line: Line) {
  for (one, other) in faces(line) { @barred.extend([(one, other), (other, one)]) }
}

// How many steps it takes to each square that can be reached. The starts have to be fenced in.
pub fn Walls.steps_from(self, starts: [Square]) -> Map<Square, Int> {
  var steps = Map.of(starts, start => (start, 0)), pending = Deque<Square>()
  for start in starts { pending.push_back(start) }
  while pending.pop_front() is some(square) {
    if square.x < 0 or square.y < 0 { panic("they got out of the yard") }
    for next in [square.moved(1, 0), square.moved(0, 1), square.moved(-1, 0), square.moved(0, -1)] {
      if steps.has(next) or @barred.has((square, next)) { continue }
      steps[next] = steps[square] + 1
      pending.push_back(next)
    }
  }

  steps
}

// A move through a maze, and the squares of its route.
pub data Drive { yard: Yard, plan: Plan, route: List<Square> }

// The maze's alleys are 12, 24 or 28 ft wide. With those widths, no gate reaches a post on a slant.
pub fn drive(seed: Int) -> Drive? {
  var rng = random.new(u64(seed))
  widths = List.filled_by(5, _ => [3, 3, 6, 7][rng.below(4)])
  yard = random_yards.closed_maze(edit rng, widths)
  plan = Plan(yard, 0, Point(widths.sum() - 2, widths.sum() - 2)) catch _ { return none }
  route = plan.route.patches.map(patch => square_at(yard.ground.grid.corner_of(patch)))
  Drive { yard, plan, route }
}

pub fn Drive.walls(self, gates: [Gate]) -> Walls { Walls(@yard.layout.fences, gates) }
