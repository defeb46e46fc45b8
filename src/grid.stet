// Divides the ground into patches, and finds which lines lie between them.
//
// A patch is a square of the grid, or a piece of one that slanted lines cut through. The pieces are
// exact, so the narrowest gap between two lines still counts as a gap.
import ./geometry { Line, Point }
import ./pinch { Pinch }

// A step from one patch to another, which crosses these lines. Each is given by its index.
pub data Crossing { from: Size, to: Size, lines: List<Size> }

// Squares are numbered row by row, and cover every line with a square to spare on each side. A
// square's number is also that of its first patch, and the other pieces come after all the squares.
pub type Grid {
  left: Int,
  top: Int,
  pub readonly columns: Size,
  pub readonly rows: Size,
  // The square of each patch that isn't the first in its square.
  piece_squares: List<Size> = [],
  // The steps between patches that cross no line.
  pub readonly free_steps: List<(Int, Int)> = [],
  pub readonly crossings: List<Crossing> = [],
  // The steps of either kind that go through a pinch, both ways round, each with its post.
  pub readonly pinched_steps: Map<(Int, Int), Point> = Map(),
}

// This patch is outside all of the lines.
pub const outer_patch = 0

pub fn Grid.new(lines: [Line], pinches: [Pinch]) -> Grid {
  xs = lines.flat_map(line => [line.from.x, line.to.x])
  ys = lines.flat_map(line => [line.from.y, line.to.y])
  left = (xs.min() else 0) - 1
  top = (ys.min() else 0) - 1
  columns = (xs.max() else 0) + 1 - left
  rows = (ys.max() else 0) + 1 - top

  var survey = Survey { grid: Grid { left, top, columns, rows }, lines }
  for at in 0..lines.size { survey.trace_line(at) }
  for pinch in pinches { survey.note_pinch(pinch) }

  // Top edges go first, so that a square's first patch is the one at its top left corner.
  for square in 0..columns * rows {
    if square >= columns { survey.link_across(square, :top) }
    if square % columns > 0 { survey.link_across(square, :left) }
  }

  survey.link_pieces()
  survey.grid
}

pub fn Grid.square_count(self) -> Size { @columns * @rows }
pub fn Grid.patch_count(self) -> Size { @square_count() + @piece_squares.size }

// The patch that's a hair to the east of this point, and much less than that to the south.
pub fn Grid.patch_at(self, point: Point) -> Size {
  is_covered = 0 <= point.x - @left < @columns and 0 <= point.y - @top < @rows
  if is_covered { @square_at(point.x, point.y) } else { outer_patch }
}

// The square whose top left corner is here.
pub fn Grid.square_at(self, x: Int, y: Int) -> Size { (y - @top) * @columns + x - @left }

// The four squares that have a corner here.
pub fn Grid.squares_around(self, x: Int, y: Int) -> [Size; 4] {
  [@square_at(x, y), @square_at(x, y - 1), @square_at(x - 1, y), @square_at(x - 1, y - 1)]
}

pub fn Grid.square_of(self, patch: Size) -> Size {
  if patch < @square_count() { patch } else { @piece_squares[patch - @square_count()] }
}

// The top left corner of a patch's square, or the nearest point in the field.
pub fn Grid.corner_of(self, patch: Size) -> Point {
  square = @square_of(patch)
  Point(0, 0).moved(@left + square % @columns, @top + square / @columns)
}

// The point of the grid that's in this patch, if it has one. That's its square's corner, but where
// a slanted line cuts the square, the corner may be on the other side of it.
pub fn Grid.point_in(self, patch: Size) -> Point? {
  corner = @corner_of(patch)
  if @patch_at(corner) == patch { corner } else { none }
}

type Edge = top | left

// A square that slanted lines cut through. A piece is known by which side of each line it's on.
data CutSquare { lines: List<Size> = [], pieces: Map<List<Bool>, Size> = Map() }

// A place along an edge, as the weights of its two ends.
data Blend { start: Int, end: Int }

// In proportion to the `side` of the line that this place on the border is on.
fn Blend.side(self, border: Line, line: Line) -> Int {
  line.side(border.from) * @start + line.side(border.to) * @end
}

data Survey {
  grid: Grid,
  lines: [Line],
  lines_along: Map<(Size, Edge), List<Size>> = Map(),
  pinches_along: Map<(Size, Edge), List<Pinch>> = Map(),
  cut_squares: Map<Size, CutSquare> = Map(),
}

// Notes the edges that a line lies along, or the squares that it cuts through.
fn Survey.trace_line(edit self, at: Size) {
  line = Line(@lines[at].first(), @lines[at].last())
  Point { x, y } = line.from
  if line.east() == 0 {
    for step in 0..line.south() {
      @lines_along.get_or_insert((@grid.square_at(x, y + step), :left), []).push(at)
    }
  } else if line.south() == 0 {
    for step in 0..line.east() {
      @lines_along.get_or_insert((@grid.square_at(x + step, y), :top), []).push(at)
    }
  } else {
    for step in 0..line.east() {
      (entry, exit) = (step * line.south(), (step + 1) * line.south())
      for row in min(entry, exit).floor_div(line.east())..max(entry, exit).ceil_div(line.east()) {
        @cut_squares.get_or_insert(@grid.square_at(x + step, y + row), CutSquare {}).lines.push(at)
      }
    }
  }
}

fn Survey.note_pinch(edit self, pinch: Pinch) {
  Point { x, y } = pinch.edge().first()
  edge: Edge = if pinch.edge().south() == 0 { :top } else { :left }
  @pinches_along.get_or_insert((@grid.square_at(x, y), edge), []).push(pinch)
}

fn Survey.link_across(edit self, square: Size, edge: Edge) {
  neighbor = square - if edge is :top { @grid.columns } else { 1 }
  along = copy (@lines_along.get((square, edge)) else [])
  if not @cut_squares.has(square) and not @cut_squares.has(neighbor) {
    return @grid.link(neighbor, square, along)
  }

  corner = @grid.corner_of(square)
  border = Line(corner, if edge is :top { corner.moved(1, 0) } else { corner.moved(0, 1) })
  for place in @stretches(square, border) {
    (from, to) = (@piece_at(neighbor, border, place), @piece_at(square, border, place))
    @grid.link(from, to, along)
    for pinch in @pinches_along.get((square, edge)) else [] {
      if place.side(border, pinch.fence).sign() != pinch.fence.side(pinch.post).sign() { continue }
      @grid.pinched_steps[(from, to)] = pinch.post
      @grid.pinched_steps[(to, from)] = pinch.post
    }
  }
}

// Lines that cross a square's border divide it into stretches. Returns a place inside each.
fn Survey.stretches(self, square: Size, border: Line) -> List<Blend> {
  var breaks: List<Blend> = [Blend { start: 1, end: 0 }, Blend { start: 0, end: 1 }]
  if @cut_squares.get(square) is some(cut) {
    for at in cut.lines {
      (near, far) = (@lines[at].side(border.from), @lines[at].side(border.to))
      if near * far < 0 {
        breaks.push(Blend { start: far.abs() / near.gcd(far), end: near.abs() / near.gcd(far) })
      }
    }
  }

  breaks.sort_with((a, b) => a.end * b.start < b.end * a.start)
  breaks.dedup()
  List.filled_by(breaks.size - 1, at => Blend {
    start: breaks[at].start + breaks[at + 1].start,
    end: breaks[at].end + breaks[at + 1].end,
  })
}

// Returns the patch of a square that touches this place on its border, and numbers it if it's new.
fn Survey.piece_at(edit self, square: Size, border: Line, place: Blend) -> Size {
  edit cut = @cut_squares.get(square) else return square
  sides = cut.lines.map(at => place.side(border, @lines[at]) > 0)
  if cut.pieces.get(sides) is some(known) { return known }

  patch = if cut.pieces.is_empty() { square } else { @grid.patch_count() }
  if patch != square { @grid.piece_squares.push(square) }
  cut.pieces[sides] = patch
  patch
}

// Links every two pieces of a square, and not just neighbors, since a piece that doesn't touch the
// square's border has no patch to go by way of.
fn Survey.link_pieces(edit self) {
  for _, cut in @cut_squares {
    pieces = cut.pieces.entry_list()
    for at, piece in pieces {
      for other in pieces[..at] {
        var between = List<Size>()
        for index, line in cut.lines {
          if piece.key[index] != other.key[index] { between.push(line) }
        }

        @grid.link(other.value, piece.value, between)
      }
    }
  }
}

fn Grid.link(edit self, from: Size, to: Size, lines: [Size]) {
  if lines.is_empty() {
    @free_steps.push((from, to))
  } else {
    @crossings.push(Crossing { from, to, lines })
  }
}
