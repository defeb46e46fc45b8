// Yards as their owner describes them, in feet.
import ./gate { Gate }
import ./geometry { Line, Point }
import ./layout { Layout }
import ./pen { Pen }
import ./sample

pub fn feet(east: Int, south: Int) -> Point {
  require east % 4 == 0 and south % 4 == 0

  Point(east / 4, south / 4)
}

// A spot in the practice yard.
pub const southeast_pen = feet(68, 48)

// A spot beyond the fences of every yard that's drawn here or at random.
pub const far_outside = feet(360, 360)

pub fn run_fence(edit layout: Layout, places: [(Int, Int)]) {
  points = places.map(((east, south)) => feet(east, south))
  for at in 1..points.size { layout.add_fence(Line(points[at - 1], points[at])) }
}

pub fn fence_box(edit layout: Layout, from: (Int, Int), to: (Int, Int)) {
  run_fence(edit layout, [from, (to.0, from.1), to, (from.0, to.1), from])
}

pub fn hang_gate(edit layout: Layout, hinge: (Int, Int), post: (Int, Int), is_open: Bool = false) {
  gap = Line(feet(hinge.0, hinge.1), feet(post.0, post.1))
  layout.add_post(gap.to)
  gate = Gate(layout.next_gate_number(), gap.from, gap.feet(), gap.to)
  layout.gates.push(if is_open { gate.opened() } else { gate })
}

// Two alleys lead from group A to the pen at 76,8. The north one has two gaps in its outer fence,
// and one gate between them.
pub fn two_alleys() -> Layout {
  var layout = Layout {}
  run_fence(edit layout, [(56, 4), (84, 4), (84, 40), (4, 40), (4, 4), (32, 4)])
  fence_box(edit layout, (24, 16), (64, 28))
  hang_gate(edit layout, (24, 4), (24, 16))
  hang_gate(edit layout, (64, 4), (64, 16))
  hang_gate(edit layout, (24, 40), (24, 28))
  hang_gate(edit layout, (64, 40), (64, 28))
  hang_gate(edit layout, (44, 4), (32, 4))
  layout.add_group(feet(12, 8), 20)
  layout
}

// An alley leads from group A to the pen at 116,8. Between `west` and `east`, its south fence steps
// back from 16 ft to `south`.
pub fn alley_with_bay(west: Int, east: Int, south: Int) -> Layout {
  var layout = Layout {}
  run_fence(edit layout, [(west, 16), (4, 16), (4, 4), (124, 4), (124, 16), (east, 16)])
  run_fence(edit layout, [(east, 16), (east, south), (west, south), (west, 16)])
  hang_gate(edit layout, (24, 4), (24, 16))
  hang_gate(edit layout, (104, 4), (104, 16))
  layout.add_group(feet(12, 8), 20)
  layout
}

// The one way from group A to the pen at 96,24 is between a slanted fence and the end of another,
// which is at `east`,20.
pub fn funnel(east: Int) -> Layout {
  var layout = Layout {}
  fence_box(edit layout, (4, 4), (104, 44))
  for side in [20, 84] {
    run_fence(edit layout, [(side, 16), (side, 44)])
    hang_gate(edit layout, (side, 4), (side, 16))
  }

  run_fence(edit layout, [(24, 4), (64, 40)])
  run_fence(edit layout, [(20, 20), (east, 20)])
  layout.add_group(feet(12, 12), 20)
  layout
}

// An alley runs from 4,4 to `corner`. Pens 12 ft wide and 36 ft deep open east off it by a gate
// each, from these distances south. The yard has no group yet.
pub fn alley_with_pens(corner: (Int, Int), pens: [Int]) -> Layout {
  (east, south) = corner
  var layout = Layout {}, outline: List<(Int, Int)> = [(4, 4), (east, 4)]
  for top in pens {
    outline.extend([(east, top), (east + 36, top), (east + 36, top + 12), (east, top + 12)])
  }

  run_fence(edit layout, outline + [corner, (4, south), (4, 4)])
  for top in pens { hang_gate(edit layout, (east, top), (east, top + 12)) }
  layout
}

// The practice yard, with four of its pens named.
pub fn named_sample() -> Layout {
  Layout {
    ..sample.layout(),
    pens: [
      Pen { name: "12", spot: feet(24, 16), limit: 50 },
      Pen { name: "Sick", spot: feet(44, 12), limit: 10 },
      Pen { name: "SE", spot: southeast_pen, limit: 42 },
      Pen { name: "Bulls", spot: feet(28, 60) },
    ],
  }
}

// The written plans for moving two of that yard's groups to pen SE.
pub const plan_for_a = """
  Move A, 42 head, from pen 12 to pen SE
  Watch 1 side alley.
  Hold them back, and set:
  Gate 1 (pen 12): latch south at 12,36
  Gate 4 (pen Bulls): keep east
  36 ft side alley at 44,40
  Gate 6 (pen Bulls): keep south
  Gate 2 (pen Sick): keep west
  Gate 3: keep west
  Gate 5 (pen SE): latch north at 80,24
  Once they're all in pen SE:
  Gate 5 (pen SE): latch west at 68,36

  """

pub const plan_for_c = """
  Move C, 35 head, from 72,12 to pen SE
  Watch 1 side alley.
  Hold them back, and set:
  Gate 3: latch south at 80,36
  20 ft side alley at 60,28
  Gate 2 (pen Sick): latch south at 52,36
  Gate 5 (pen SE): swing open
  Once they're all in pen SE:
  Gate 5 (pen SE): latch west at 68,36

  """

// One gate shuts either group A's pen or the one at 64,24. The pen at 64,8 lies between them.
pub fn shared_gate() -> Layout {
  var layout = Layout {}
  fence_box(edit layout, (4, 4), (76, 28))
  run_fence(edit layout, [(40, 16), (40, 28)])
  run_fence(edit layout, [(52, 16), (76, 16)])
  hang_gate(edit layout, (40, 16), (40, 4))
  layout.add_group(feet(12, 12), 20)
  layout
}

// Gate 2 shuts either the pen at 44,52 or a gap in the outer fence. The pen's other gap is gate
// 3's, which is wanted across the alley for the drive.
pub fn pen_with_two_gaps() -> Layout {
  var layout = Layout {}
  run_fence(edit layout, [(16, 28), (4, 28), (4, 4), (28, 4), (28, 28), (120, 28), (120, 40)])
  run_fence(edit layout, [(120, 40), (88, 40), (88, 64), (4, 64), (4, 40)])
  run_fence(edit layout, [(16, 40), (64, 40)])
  run_fence(edit layout, [(76, 40), (88, 40)])
  layout.add_post(feet(76, 28))
  hang_gate(edit layout, (28, 28), (16, 28))
  hang_gate(edit layout, (4, 40), (4, 28))
  hang_gate(edit layout, (76, 40), (64, 40))
  layout.add_group(feet(16, 12), 20)
  layout
}

// The same, but gate 3 has a gap in the outer fence to shut too.
pub fn alley_with_open_ends() -> Layout {
  var layout = Layout {}
  run_fence(edit layout, [(16, 28), (4, 28), (4, 4), (28, 4), (28, 28), (76, 28)])
  run_fence(edit layout, [(76, 40), (76, 64), (4, 64), (4, 40)])
  run_fence(edit layout, [(16, 40), (64, 40)])
  hang_gate(edit layout, (28, 28), (16, 28))
  hang_gate(edit layout, (4, 40), (4, 28))
  hang_gate(edit layout, (76, 40), (76, 28))
  layout.add_group(feet(16, 12), 20)
  layout
}

// Group A has the run of the east side. To shut it in at 28,16, gate 1 is wanted in the gap that
// gate 3 has yet to leave.
pub fn gates_that_change_places() -> Layout {
  var layout = Layout { extra_posts: [feet(20, 8), feet(16, 28), feet(20, 16)] }
  run_fence(edit layout, [(0, 0), (12, 0), (24, 0), (36, 0), (36, 12), (36, 24), (36, 36)])
  run_fence(edit layout, [(0, 0), (0, 12), (0, 24), (0, 36), (12, 36), (24, 36), (36, 36)])
  run_fence(edit layout, [(12, 0), (12, 12), (0, 12)])
  run_fence(edit layout, [(24, 0), (24, 12)])
  run_fence(edit layout, [(12, 24), (24, 24)])
  hang_gate(edit layout, (24, 24), (24, 36))
  hang_gate(edit layout, (0, 24), (12, 24))
  hang_gate(edit layout, (24, 12), (24, 24))
  hang_gate(edit layout, (12, 36), (12, 24))
  hang_gate(edit layout, (36, 24), (24, 24), is_open: true)
  hang_gate(edit layout, (12, 24), (12, 12))
  hang_gate(edit layout, (36, 12), (24, 12), is_open: true)
  hang_gate(edit layout, (12, 12), (24, 12))
  for spot in [feet(32, 16), feet(20, 4), feet(4, 32)] { layout.add_group(spot, 20) }
  layout
}

// Gate 3 slants across a small box. To shut group A in at 20,12, gates 1 and 5 are both wanted
// across it.
pub fn gate_across_two_others() -> Layout {
  var layout = Layout {}
  run_fence(edit layout, [(0, 0), (32, 0), (32, 8), (32, 16), (32, 32), (12, 32), (0, 32), (0, 0)])
  run_fence(edit layout, [(32, 0), (28, 12)])
  run_fence(edit layout, [(0, 16), (4, 20)])
  run_fence(edit layout, [(16, 32), (32, 24)])
  hang_gate(edit layout, (32, 12), (28, 12), is_open: true)
  hang_gate(edit layout, (4, 20), (16, 32), is_open: true)
  hang_gate(edit layout, (32, 8), (12, 32))
  hang_gate(edit layout, (28, 12), (0, 32))
  hang_gate(edit layout, (32, 12), (4, 20), is_open: true)
  hang_gate(edit layout, (16, 32), (32, 12))
  layout.add_group(feet(20, 4), 10)
  layout
}

// Group A is in the southeast corner of a 36 ft square. The west side and the northwest corner have
// gates but no fence.
pub fn square_with_open_side() -> Layout {
  var layout = Layout { extra_posts: [feet(16, 20)] }
  run_fence(edit layout, [(12, 0), (24, 0), (36, 0), (36, 12), (36, 24), (36, 36)])
  run_fence(edit layout, [(36, 36), (24, 36), (12, 36), (0, 36)])
  run_fence(edit layout, [(12, 24), (24, 24)])
  run_fence(edit layout, [(4, 32), (20, 20)])
  hang_gate(edit layout, (0, 0), (0, 12))
  hang_gate(edit layout, (12, 12), (12, 24))
  hang_gate(edit layout, (36, 12), (24, 12))
  hang_gate(edit layout, (0, 24), (0, 12))
  hang_gate(edit layout, (0, 36), (0, 24), is_open: true)
  hang_gate(edit layout, (24, 12), (12, 12))
  hang_gate(edit layout, (24, 24), (24, 36))
  hang_gate(edit layout, (24, 12), (24, 24))
  hang_gate(edit layout, (24, 24), (36, 24), is_open: true)
  layout.add_group(feet(32, 28), 41)
  layout
}
