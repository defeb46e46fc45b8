// Small, crowded yards for tests, and every way to set their gates.
import random
import ./alleys { CrossedPen, bearings }
import ./gate { Gate, Length }
import ./geometry { Line, Point }
import ./layout { Layout }
import ./pen { Pen }
import ./yard { Yard }

// Most yards are a block of square cells, whose sides are fences, gateways or nothing.
const cell_width = 3

// Each kind is drawn by the function of that name, below.
pub type Kind =
  | block(gate_count: Size)
  | maze(cells: Size)
  | closed_maze(widths: List<Int>)
  | leaky
  | gappy
  | tangle
  | thicket
  | crowded
  | crossed_pen

// Draws the yard for a seed. Seeds take the kinds in turn, so one that's listed twice comes twice
// as often. Also returns the generator, for the test's own choices.
pub fn pick(seed: Int, kinds: [Kind]) -> (Yard, random.Rng) {
  var rng = random.new(u64(seed))
  (yard, _) = draw(kinds[seed % kinds.size], edit rng)
  (yard, rng)
}

// The same, with a destination for the first group. Returns none if the yard has no group.
pub fn pick_move(seed: Int, kinds: [Kind]) -> (Yard, Point, random.Rng)? {
  var rng = random.new(u64(seed))
  kind = kinds[seed % kinds.size]
  (yard, far_pen) = draw(kind, edit rng)
  if yard.homes.is_empty() { return none }
  destination = far_pen else if kind is :tangle { any_point(edit rng) } else { spot(edit rng) }
  (yard, destination, rng)
}

// Returns a spot in the yard's empty pen too, if it's drawn with one.
fn draw(kind: Kind, edit rng: random.Rng) -> (Yard, Point?) {
  match kind {
    :block(gate_count) => (block(edit rng, gate_count), none)
    :maze(cells) => (maze(edit rng, cells), in_last_cell(cells * cell_width))
    :closed_maze(widths) => (closed_maze(edit rng, widths), in_last_cell(widths.sum()))
    :leaky => leaky(edit rng)
    :gappy => (gappy(edit rng), none)
    :tangle => (tangle(edit rng), none)
    :thicket => (thicket(edit rng), Point(9, 4))
    :crowded => (crowded(edit rng), none)
    :crossed_pen => crossed_pen(edit rng)
  }
}

fn in_last_cell(yard_width: Int) -> Point { Point(yard_width - 2, yard_width - 2) }

pub fn spot(edit rng: random.Rng, cells: Size = 3) -> Point {
  Point(
    rng.below(cells) * cell_width + 1 + rng.below(2),
    rng.below(cells) * cell_width + 1 + rng.below(2),
  )
}

fn is_sound(layout: Layout) -> Bool {
  _ = Yard(layout) catch _ { return false }
  true
}

fn try_to(edit layout: Layout, change: fn(edit Layout)) {
  var changed = copy layout
  change(edit changed)
  if is_sound(changed) { layout = changed }
}

fn hang(edit layout: Layout, edit rng: random.Rng, gap: Line) {
  length = Length.of(gap.feet()) else return
  (hinge, post) = if rng.below(2) == 0 { (gap.from, gap.to) } else { (gap.to, gap.from) }
  gate = Gate(layout.next_gate_number(), hinge, length, post)
  is_open = rng.below(5) == 0
  try_to(edit layout, (edit draft) => {
    draft.add_post(post)
    draft.gates.push(if is_open { gate.opened() } else { gate })
  })
}

// Returns the fences, and the sides that were left open.
fn fenced_cells(edit rng: random.Rng, cells: Size) -> (Layout, List<Line>) {
  var layout = Layout {}, gaps = List<Line>()
  outer_percent = if rng.below(2) == 0 { 100 } else { 75 }
  for across in 0..=cells {
    for along in 0..cells {
      (a, b, c) = (across * cell_width, along * cell_width, (along + 1) * cell_width)
      for side in [Line(Point(a, b), Point(a, c)), Line(Point(b, a), Point(c, a))] {
        percent_fenced = if across == 0 or across == cells { outer_percent } else { 35 }
        if rng.below(100) < percent_fenced { layout.add_fence(side) } else { gaps.push(side) }
      }
    }
  }

  (layout, gaps)
}

// One group in the first cell, an empty pen in the last, and alleys with few gates between them.
fn maze(edit rng: random.Rng, cells: Size) -> Yard {
  var (layout, gaps) = fenced_cells(edit rng, cells)
  far = cells * cell_width
  for gap in gaps {
    is_outer = gap.to.x == 0 or gap.to.y == 0 or gap.from.x == far or gap.from.y == far
    is_by_pen =
      max(gap.to.x, gap.to.y) == cell_width or min(gap.from.x, gap.from.y) == far - cell_width
    if is_outer or is_by_pen or rng.below(3) == 0 { hang(edit layout, edit rng, gap) }
  }

  layout.gates = layout.gates.map(gate => gate.latched_to(gate.post))
  layout.add_group(Point(1, 1), 10)
  Yard(layout)
}

// The same, but with no way out of the yard, and with rows and columns of these widths.
pub fn closed_maze(edit rng: random.Rng, widths: [Int]) -> Yard {
  cells = widths.size
  edges = List.filled_by(cells + 1, at => widths[..at].sum())
  var layout = Layout {}
  for across in 0..=cells {
    for along in 0..cells {
      (a, b, c) = (edges[across], edges[along], edges[along + 1])
      is_by_pen = (across, along) == (1, 0) or (across, along) == (cells - 1, cells - 1)
      for side in [Line(Point(a, b), Point(a, c)), Line(Point(b, a), Point(c, a))] {
        if across == 0 or across == cells or rng.below(100) < 35 {
          layout.add_fence(side)
        } else if is_by_pen or rng.below(3) == 0 {
          (hinge, post) = if rng.below(2) == 0 {
            (side.from, side.to)
          } else {
            (side.to, side.from)
          }

          layout.add_post(post)
          layout.gates.push(Gate(layout.next_gate_number(), hinge, side.feet(), post))
        }
      }
    }
  }

  // The order in which gates were hung mustn't pass for walking order.
  rng.shuffle(edit layout.gates)
  layout.add_group(Point(1, 1), 10)
  Yard(layout)
}

// Three cells by three, with up to three groups.
pub fn block(edit rng: random.Rng, gate_count: Size) -> Yard {
  var (layout, gaps) = fenced_cells(edit rng, 3)

  // Stray posts and slanted gates make positions that cross each other.
  for _ in 0..rng.below(4) { layout.add_post(spot(edit rng)) }
  if rng.below(2) == 0 { gaps.push(Line(Point(3, 3), Point(6, 6))) }
  if rng.below(4) == 0 { layout.add_fence(Line(spot(edit rng), spot(edit rng))) }
  rng.shuffle(edit gaps)
  for gap in gaps.first_items(gate_count) { hang(edit layout, edit rng, gap) }

  for _ in 0..3 {
    place = spot(edit rng)
    head = 1 + rng.below(99)
    try_to(edit layout, (edit draft) => draft.add_group(place, head))
  }

  Yard(layout)
}

// Four cells by four, with group A in one corner and an empty pen in another. An outer fence may
// have two gaps and just one gate between them. Returns a spot in the empty pen too.
fn leaky(edit rng: random.Rng) -> (Yard, Point) {
  var layout = Layout {}
  corners = [Point(0, 0), Point(12, 0), Point(12, 12), Point(0, 12)]
  for at, corner in corners {
    posts = Line(corner, corners[(at + 1) % 4]).dots().map(((x, y)) => Point(x, y))
    layout.add_fence(Line(posts[0], posts[12]))
    if rng.below(2) == 0 { continue }
    layout.cut(Line(posts[3], posts[9]))
    layout.gates.push(Gate(layout.next_gate_number(), posts[6], 12, posts[3]))
  }

  (start, destination) = (Point(1, 1), Point(10, [1, 10][rng.below(2)]))
  for across in [3, 6, 9] {
    for along in [0, 3, 6, 9] {
      for side in [
        Line(Point(across, along), Point(across, along + 3)),
        Line(Point(along, across), Point(along + 3, across)),
      ] {
        is_by_pen = [start, destination].any(pen => {
          [side.from, side.to].all(end => Line(pen, end).feet() <= 12)
        })

        if rng.below(4) == 0 {
          layout.add_fence(side)
        } else if is_by_pen or rng.below(12) == 0 {
          hang(edit layout, edit rng, side)
        } else if rng.below(4) == 0 {
          layout.add_fence(side)
        }
      }
    }
  }

  layout.gates = layout.gates.map(gate => gate.latched_to(gate.post))
  layout.add_group(start, 10)
  other = spot(edit rng, cells: 4)
  try_to(edit layout, (edit draft) => draft.add_group(other, 10))
  (Yard(layout), destination)
}

// Four cells by four, with group A in one corner. Nearly every side is a gap, so a gate has several
// to choose from, and it takes several gates to shut a pen.
fn gappy(edit rng: random.Rng) -> Yard {
  var (layout, gaps) = fenced_cells(edit rng, 4)
  layout.fences.retain(fence => fence.to.x == 0 or fence.to.y == 0 or rng.below(3) > 0)
  for gap in gaps {
    if max(gap.to.x, gap.to.y) == cell_width or rng.below(3) > 0 {
      hang(edit layout, edit rng, gap)
    }
  }

  layout.gates = layout.gates.map(gate => gate.latched_to(gate.post))
  try_to(edit layout, (edit draft) => draft.add_group(Point(1, 1), 10))
  Yard(layout)
}

pub fn any_point(edit rng: random.Rng) -> Point { Point(rng.below(9), rng.below(9)) }

// A box whose fences and gates run between any points at all, and whose groups stand anywhere.
pub fn tangle(edit rng: random.Rng) -> Yard {
  corners = [Point(0, 0), Point(8, 0), Point(8, 8), Point(0, 8)]
  var layout = Layout { fences: List.filled_by(4, at => Line(corners[at], corners[(at + 1) % 4])) }
  for _ in 0..3 {
    (a, b) = (rng.below(9), rng.below(9))
    across = if rng.below(2) == 0 {
      Line(Point(a, 0), Point(b, 8))
    } else {
      Line(Point(0, a), Point(8, b))
    }

    bends = [any_point(edit rng), any_point(edit rng)].sorted_by(point => across.along(point))
    try_to(edit layout, (edit draft) => {
      draft.add_fence(Line(across.from, bends[0]))
      draft.add_fence(Line(bends[1], across.to))
    })

    hang(edit layout, edit rng, Line(bends[0], bends[1]))
  }

  for _ in 0..8 {
    posts = layout.posts()
    hang(edit layout, edit rng, Line(posts[rng.below(posts.size)], posts[rng.below(posts.size)]))
  }

  for _ in 0..3 {
    place = any_point(edit rng)
    try_to(edit layout, (edit draft) => draft.add_group(place, 10))
  }

  Yard(layout)
}

// Group A's pen is at the west end and an empty one at the east. Between them, fences run at any
// angle, most of them from the north or the south side.
fn thicket(edit rng: random.Rng) -> Yard {
  corners = [Point(0, 0), Point(10, 0), Point(10, 8), Point(0, 8)]
  var layout = Layout { fences: List.filled_by(4, at => Line(corners[at], corners[(at + 1) % 4])) }
  for x in [2, 8] {
    layout.add_fence(Line(Point(x, 0), Point(x, 8)))
    y = rng.below(8)
    layout.cut(Line(Point(x, y), Point(x, y + 1)))
    layout.gates.push(Gate(layout.next_gate_number(), Point(x, y), 4, Point(x, y + 1)))
  }

  for y in [0, 8, 8 * rng.below(2), rng.below(9)].first_items(2 + rng.below(3)) {
    layout.add_fence(Line(Point(3 + rng.below(5), y), Point(3 + rng.below(5), 1 + rng.below(7))))
  }

  for _ in 0..3 { layout.add_post(Point(3 + rng.below(5), rng.below(9))) }
  layout.add_group(Point(1, 1 + rng.below(7)), 10)
  Yard(layout)
}

// Four cells by four, where most gaps have a latched gate and up to eight groups fill the spaces. A
// few slanted fences make narrow gaps.
fn crowded(edit rng: random.Rng) -> Yard {
  var (layout, gaps) = fenced_cells(edit rng, 4)
  for gap in gaps {
    if rng.below(8) > 0 { hang(edit layout, edit rng, gap) }
  }

  layout.gates = layout.gates.map(gate => gate.latched_to(gate.post))
  for _ in 0..rng.below(6) {
    slant = Line(spot(edit rng, cells: 4), spot(edit rng, cells: 4))
    try_to(edit layout, (edit draft) => draft.add_fence(slant))
  }

  for _ in 0..12 {
    place = spot(edit rng, cells: 4)
    if layout.groups.size < 8 {
      try_to(edit layout, (edit draft) => draft.add_group(place, 10))
    }
  }

  Yard(layout)
}

// An empty pen at any bearing, which group A has to cross.
fn crossed_pen(edit rng: random.Rng) -> (Yard, Point) {
  (length, width) = (4 + rng.below(12), 4 + rng.below(12))
  (entry, exit) = (rng.below(width - 1), rng.below(width - 1))
  bearing = bearings[rng.below(bearings.size)]
  (layout, pen) = CrossedPen { bearing, length, width, entry, exit }.layout()
  (Yard(layout), pen)
}

// Names most of a small yard's pens, with limits that are often close to the first group's count.
pub fn with_names(unnamed: Yard, edit rng: random.Rng) -> Yard {
  var layout = copy unnamed.layout
  head = layout.groups.first()?.head else 1
  for _ in 0..16 {
    // The order of the alphabet mustn't pass for that of age.
    name = "p{rng.below(1000)}"
    limits = [head, max(head - 1, 1), head.ceil_div(2), 1]
    var pen = Pen { name, spot: any_point(edit rng) }
    if rng.below(5) > 0 { pen.limit = limits[rng.below(4)] }
    try_to(edit layout, (edit draft) => draft.pens.push(pen))
  }

  Yard(layout)
}

// Every way to set the gates in which no two collide.
pub fn all_settings(of: Yard) -> List<List<Gate>> {
  settings_among(List.filled_by(of.layout.gates.size, at => {
    gate = of.layout.gates[at]
    of.latch_posts[at].map(post => gate.latched_to(post)) + [gate.opened()]
  }))
}

// The same, given the positions that each gate may take.
pub fn settings_among(choices: [List<Gate>]) -> List<List<Gate>> {
  var settings: List<List<Gate>> = [[]]
  for positions in choices {
    settings = settings.flat_map(earlier => {
      fitting = positions.filter(next => {
        next.is_open
          or earlier.all(other => other.is_open or not other.line().collides(next.line()))
      })

      fitting.map(next => earlier + [next])
    })
  }

  settings
}
