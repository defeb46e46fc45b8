// Yards as their owner describes them, in feet.
import ./gate { Gate }
import ./geometry { Line, Point }
import ./layout { Layout }
import ./pen { Pen }
import ./sample

pub fn feet(east: Int, south: Int) -> Point {
  require east % 4 == 0 and south % 4 == 0

  Point(east / 4, south / 4)
}

pub fn run_fence(edit layout: Layout, places: [(Int, Int)]) {
  points = places.map(((east, south)) => feet(east, south))
  for at in 1..points.size { layout.add_fence(Line(points[at - 1], points[at])) }
}

pub fn fence_box(edit layout: Layout, from: (Int, Int), to: (Int, Int)) {
  run_fence(edit layout, [from, (to.0, from.1), to, (from.0, to.1), from])
}

pub fn hang_gate(edit layout: Layout, hinge: (Int, Int), post: (Int, Int)) {
  gap = Line(feet(hinge.0, hinge.1), feet(post.0, post.1))
  layout.add_post(gap.to)
  layout.gates.push(Gate(layout.next_gate_number(), gap.from, gap.feet(), gap.to))
}

// Two alleys lead from group A to the pen at 76,8. The north one has two gaps in its outer fence,
// and one gate between them.
pub fn two_alleys() -> Layout {
  var layout = Layout {}
  run_fence(edit layout, [(56, 4), (84, 4), (84, 40), (4, 40), (4, 4), (32, 4)])
  fence_box(edit layout, (24, 16), (64, 28))
  hang_gate(edit layout, (24, 4), (24, 16))
  hang_gate(edit layout, (64, 4), (64, 16))
  hang_gate(edit layout, (24, 40), (24, 28))
  hang_gate(edit layout, (64, 40), (64, 28))
  hang_gate(edit layout, (44, 4), (32, 4))
  layout.add_group(feet(12, 8), 20)
  layout
}

// An alley leads from group A to the pen at 116,8. Between `west` and `east`, its south fence steps
// back from 16 ft to `south`.
pub fn alley_with_bay(west: Int, east: Int, south: Int) -> Layout {
  var layout = Layout {}
  run_fence(edit layout, [(west, 16), (4, 16), (4, 4), (124, 4), (124, 16), (east, 16)])
  run_fence(edit layout, [(east, 16), (east, south), (west, south), (west, 16)])
  hang_gate(edit layout, (24, 4), (24, 16))
  hang_gate(edit layout, (104, 4), (104, 16))
  layout.add_group(feet(12, 8), 20)
  layout
}

// The one way from group A to the pen at 96,24 is between a slanted fence and the end of another,
// which is at `east`,20.
pub fn funnel(east: Int) -> Layout {
  var layout = Layout {}
  fence_box(edit layout, (4, 4), (104, 44))
  for side in [20, 84] {
    run_fence(edit layout, [(side, 16), (side, 44)])
    hang_gate(edit layout, (side, 4), (side, 16))
  }

  run_fence(edit layout, [(24, 4), (64, 40)])
  run_fence(edit layout, [(20, 20), (east, 20)])
  layout.add_group(feet(12, 12), 20)
  layout
}

// An alley runs from 4,4 to `corner`. Pens 12 ft wide and 36 ft deep open east off it by a gate
// each, from these distances south. The yard has no group yet.
pub fn alley_with_pens(corner: (Int, Int), pens: [Int]) -> Layout {
  (east, south) = corner
  var layout = Layout {}, outline: List<(Int, Int)> = [(4, 4), (east, 4)]
  for top in pens {
    outline.extend([(east, top), (east + 36, top), (east + 36, top + 12), (east, top + 12)])
  }

  run_fence(edit layout, outline + [corner, (4, south), (4, 4)])
  for top in pens { hang_gate(edit layout, (east, top), (east, top + 12)) }
  layout
}

// The practice yard, with four of its pens named.
pub fn named_sample() -> Layout {
  Layout {
    ..sample.layout(),
    pens: [
      Pen { name: "12", spot: feet(24, 16), limit: 50 },
      Pen { name: "Sick", spot: feet(44, 12), limit: 10 },
      Pen { name: "SE", spot: feet(68, 48), limit: 42 },
      Pen { name: "Bulls", spot: feet(28, 60) },
    ],
  }
}

// The written plans for moving two of that yard's groups to pen SE.
pub const plan_for_a = """
  Move A, 42 head, from pen 12 to pen SE
  Watch 1 side alley.
  Hold them back, and set:
  Gate 1 (pen 12): latch south at 12,36
  Gate 4 (pen Bulls): keep east
  36 ft side alley at 44,40
  Gate 6 (pen Bulls): keep south
  Gate 2 (pen Sick): keep west
  Gate 3: keep west
  Gate 5 (pen SE): latch north at 80,24
  Once they're all in pen SE:
  Gate 5 (pen SE): latch west at 68,36

  """

pub const plan_for_c = """
  Move C, 35 head, from 72,12 to pen SE
  Watch 1 side alley.
  Hold them back, and set:
  Gate 3: latch south at 80,36
  20 ft side alley at 60,28
  Gate 2 (pen Sick): latch south at 52,36
  Gate 5 (pen SE): swing open
  Once they're all in pen SE:
  Gate 5 (pen SE): latch west at 68,36

  """

// One gate shuts either group A's pen or the one at 64,24. The pen at 64,8 lies between them.
pub fn shared_gate() -> Layout {
  var layout = Layout {}
  fence_box(edit layout, (4, 4), (76, 28))
  run_fence(edit layout, [(40, 16), (40, 28)])
  run_fence(edit layout, [(52, 16), (76, 16)])
  hang_gate(edit layout, (40, 16), (40, 4))
  layout.add_group(feet(12, 12), 20)
  layout
}

// Gate 2 shuts either the pen at 44,52 or a gap in the outer fence. The pen's other gap is gate
// 3's, which is wanted across the alley for the drive.
pub fn pen_with_two_gaps() -> Layout {
  var layout = Layout {}
  run_fence(edit layout, [(16, 28), (4, 28), (4, 4), (28, 4), (28, 28), (120, 28), (120, 40)])
  run_fence(edit layout, [(120, 40), (88, 40), (88, 64), (4, 64), (4, 40)])
  run_fence(edit layout, [(16, 40), (64, 40)])
  run_fence(edit layout, [(76, 40), (88, 40)])
  layout.add_post(feet(76, 28))
  hang_gate(edit layout, (28, 28), (16, 28))
  hang_gate(edit layout, (4, 40), (4, 28))
  hang_gate(edit layout, (76, 40), (64, 40))
  layout.add_group(feet(16, 12), 20)
  layout
}

// The same, but gate 3 has a gap in the outer fence to shut too.
pub fn alley_with_open_ends() -> Layout {
  var layout = Layout {}
  run_fence(edit layout, [(16, 28), (4, 28), (4, 4), (28, 4), (28, 28), (76, 28)])
  run_fence(edit layout, [(76, 40), (76, 64), (4, 64), (4, 40)])
  run_fence(edit layout, [(16, 40), (64, 40)])
  hang_gate(edit layout, (28, 28), (16, 28))
  hang_gate(edit layout, (4, 40), (4, 28))
  hang_gate(edit layout, (76, 40), (76, 28))
  layout.add_group(feet(16, 12), 20)
  layout
}
