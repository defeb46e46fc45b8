// Straight alleys at any angle, for tests that know from the drawing what a plan has to say.
import ./gate { Gate, latched_lines }
import ./geometry { Line, Point }
import ./layout { Layout }

// One unit along an alley, in steps of the grid. A unit across it is as long, and to the right.
pub data Bearing { east: Int, south: Int }

pub const due_east = Bearing { east: 1, south: 0 }

pub const bearings: List<Bearing> = [
  (1, 0),
  (0, 1),
  (-1, 0),
  (0, -1),
  (1, 1),
  (-1, 1),
  (2, -1),
  (-1, -2),
  (3, 1),
].map(((east, south)) => Bearing { east, south })

pub fn Bearing.point(self, along: Int, across: Int) -> Point {
  Point(300 + along * @east - across * @south, 300 + along * @south + across * @east)
}

pub fn Bearing.line(self, from: (Int, Int), to: (Int, Int)) -> Line {
  Line(@point(from.0, from.1), @point(to.0, to.1))
}

pub fn Bearing.ring(self, corners: [(Int, Int)]) -> List<Line> {
  List.filled_by(corners.size, at => @line(corners[at], corners[(at + 1) % corners.size]))
}

pub fn Bearing.gate(self, number: Size, hinge: (Int, Int), post: (Int, Int)) -> Gate {
  gap = @line(hinge, post)
  Gate(number, gap.from, gap.feet(), gap.to)
}

// A move past a dead end. All three sizes are in units.
pub data DeadEnd { bearing: Bearing = due_east, alley: Int, width: Int, depth: Int }

// Returns a yard and a destination. The dead end's whole width opens off the side of the alley.
pub fn DeadEnd.beside(self) -> (Layout, Point) {
  (near, back) = (@alley + 6, @alley + @depth)
  (far, end) = (near + @width, 2 * near + @width)
  var layout = Layout {
    fences: @bearing.ring([
      (0, 0),
      (end, 0),
      (end, @alley),
      (far, @alley),
      (far, back),
      (near, back),
      (near, @alley),
      (0, @alley),
    ]),
    extra_posts: [@bearing.point(3, @alley), @bearing.point(end - 3, @alley)],
    gates: [
      @bearing.gate(1, (3, 0), (3, @alley)),
      @bearing.gate(2, (end - 3, 0), (end - 3, @alley)),
    ],
  }

  layout.add_group(@bearing.point(1, 1), 10)
  (layout, @bearing.point(end - 1, 1))
}

// Here the way turns left, and the dead end lies straight on, in line with the alley's right fence.
pub fn DeadEnd.ahead(self) -> (Layout, Point) {
  turn = @alley + 6
  (mouth, left) = (turn + @alley, @alley - @width)
  (back, end) = (mouth + @depth, min(left, 0) - turn)
  var layout = Layout {
    fences: @bearing.ring([
      (0, 0),
      (turn, 0),
      (turn, end),
      (mouth, end),
      (mouth, left),
      (back, left),
      (back, @alley),
      (0, @alley),
    ]),
    extra_posts: [@bearing.point(3, @alley), @bearing.point(mouth, end + 3)],
    gates: [
      @bearing.gate(1, (3, 0), (3, @alley)),
      @bearing.gate(2, (turn, end + 3), (mouth, end + 3)),
    ],
  }

  layout.add_group(@bearing.point(1, 1), 10)
  (layout, @bearing.point(turn + 1, end + 1))
}

// A move past a square pen that's wider than its opening. All three sizes are in units.
pub data OpenPen { bearing: Bearing, alley: Int, opening: Int, width: Int }

// Returns a yard and a destination. The opening is in the middle of the pen's front.
pub fn OpenPen.facing(self) -> (Layout, Point) {
  left = (@opening - @width) / 2
  @with_corners([(left + @width, 0), (left + @width, @width), (left, @width), (left, 0)])
}

// Here the pen stands at 45 degrees to the alley, and the opening cuts off its corner.
pub fn OpenPen.cornering(self) -> (Layout, Point) {
  (middle, side) = (@opening / 2, @width - @opening / 2)
  @with_corners([(@opening + side, side), (middle, side + @width), (-side, side)])
}

// The corners are measured from the near end of the opening.
fn OpenPen.with_corners(self, corners: [(Int, Int)]) -> (Layout, Point) {
  near = @width + 4
  (far, end) = (near + @opening, 2 * near + @opening)
  outline: List<(Int, Int)> = [
    (0, -2),
    (3, -2),
    (3, 0),
    (end - 3, 0),
    (end - 3, -2),
    (end, -2),
    (end, @alley),
    (far, @alley),
  ]
  pen = corners.map(((along, across)) => (near + along, @alley + across))
  var layout = Layout {
    extra_posts: [@bearing.point(3, @alley), @bearing.point(end - 3, @alley)],
    gates: [
      @bearing.gate(1, (3, 0), (3, @alley)),
      @bearing.gate(2, (end - 3, 0), (end - 3, @alley)),
    ],
  }

  for fence in @bearing.ring(outline + pen + [(near, @alley), (0, @alley)]) {
    layout.add_fence(fence)
  }

  layout.add_group(@bearing.point(1, -1), 10)
  (layout, @bearing.point(end - 1, -1))
}

// A move across an empty pen. It goes in by the near side, `entry` units from the corner. It goes
// out `exit` units along the far side, or along the left side if it `turns`.
pub data CrossedPen {
  bearing: Bearing,
  length: Int,
  width: Int,
  entry: Int,
  exit: Int,
  turns: Bool = false,
}

// Returns a yard and a destination.
pub fn CrossedPen.layout(self) -> (Layout, Point) {
  var layout = Layout {
    fences: @bearing.ring([(0, 0), (@length, 0), (@length, @width), (0, @width)]),
  }

  (x, y) = if @turns { (@exit, -2) } else { (@length, @exit) }
  for (left, top) in [(-2, @entry), (x, y)] {
    for fence in @bearing.ring([
      (left, top),
      (left + 2, top),
      (left + 2, top + 2),
      (left, top + 2),
    ]) {
      layout.add_fence(fence)
    }
  }

  layout.gates = [
    @bearing.gate(1, (0, @entry), (0, @entry + 2)),
    @bearing.gate(2, (x, y + 2), if @turns { (x + 2, 0) } else { (x, y) }),
  ]
  for gap in latched_lines(layout.gates) { layout.cut(gap) }
  layout.add_group(@bearing.point(-1, @entry + 1), 10)
  (layout, @bearing.point(x + 1, y + 1))
}

// A side alley off the right side of a `MainAlley`, which starts `along` units from its first end.
pub data Branch { along: Int, width: Int, depth: Int }

// A move that turns into a straight alley from a pen on its left, `behind` units from one end. It
// turns out again `gap` units past that pen, and `ahead` units from the other end. All the sizes
// are in units, and the branches are in order.
pub data MainAlley {
  bearing: Bearing,
  width: Int,
  behind: Int,
  gap: Int,
  ahead: Int,
  branches: List<Branch> = [],
}

const pen_front = 2

// How far along the alley the far post of the second gate is.
pub fn MainAlley.exit(self) -> Int { @behind + 2 * pen_front + @gap }

// Returns a yard and a destination.
pub fn MainAlley.layout(self) -> (Layout, Point) {
  (pens, end) = ([@behind, @exit() - pen_front], @exit() + @ahead)
  var outline: List<(Int, Int)> = [(0, @width), (0, 0)], layout = Layout {}
  for near in pens {
    far = near + pen_front
    outline.extend([(near, 0), (near, -7), (far, -7), (far, 0)])
    layout.gates.push(@bearing.gate(layout.next_gate_number(), (near, 0), (far, 0)))
  }

  outline.extend([(end, 0), (end, @width)])
  for branch in @branches.reversed() {
    (near, far, back) = (branch.along, branch.along + branch.width, @width + branch.depth)
    outline.extend([(far, @width), (far, back), (near, back), (near, @width)])
  }

  for fence in @bearing.ring(outline) { layout.add_fence(fence) }
  layout.add_group(@bearing.point(pens[0] + 1, -5), 10)
  (layout, @bearing.point(pens[1] + 1, -5))
}
