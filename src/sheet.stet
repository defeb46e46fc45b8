// Puts points and lines of the field on the screen. A step of the grid is two columns wide and one
// row tall, which looks about square.
import extra/tui { Frame, Style }
import ./geometry { Line, Point }

const columns_per_step = 2

// How many steps the cursor stays from the edge of the map, where there's room.
const scroll_margin = 2

// A column and a row.
pub type Cell = (Int, Int)

// How a line is drawn. A slanted one is made of Braille dots, `dot_spacing` apart.
pub data Stroke { across: Char, down: Char, dot_spacing: Int = 1, style: Style = Style {} }

// The bit for each dot of a Braille character, by row and then column.
const braille_bits: [[u32; 2]; 4] = [[0x01, 0x08], [0x02, 0x10], [0x04, 0x20], [0x40, 0x80]]
const blank_braille: u32 = 0x2800

// What's drawn belongs to one of these layers, which are drawn in this order.
pub type Layer =
  | ground  // dots, shading and open gates
  | ways    // the route, and the lines where gates can latch
  | yard    // groups' letters, fences, latched gates and posts
  | top     // what the next command would work on, and labels

// Words that are shown whole or not at all, since a part of one would read as another. Each kind
// may cover one layer and those below it.
pub table Label | may_cover: Layer {
  gate_number   | :yard
  head_count    | :ways
  pen_name      | :ground
}

// Whether a label would read on into the character beside it, given its own at that end.
fn Label.runs_into(self, own: Char, beside: Char) -> Bool {
  match self {
    :gate_number | :pen_name => beside is '0'..='9' | 'A'..='Z' | 'a'..='z' | '-'
    :head_count => own.is_digit() and beside.is_digit()
  }
}

data Mark { char: Char, layer: Layer }

// The part of the field that's on the screen.
pub type Sheet {
  pub readonly frame: Frame,
  corner: Point,
  // The topmost thing in each cell, for labels to find room by. Any label may cover the ground, so
  // that's left out.
  marks: Map<Cell, Mark> = Map(),
}

pub fn Sheet.new(columns: Size, rows: Size, corner: Point) -> Sheet {
  Sheet { frame: Frame.new((columns, rows)), corner }
}

// Returns the corner nearest to the present one from which a map of this size shows the cursor.
pub fn scrolled(corner: Point, cursor: Point, columns: Size, rows: Size) -> Point {
  corner.moved(
    scroll_by(cursor.x - corner.x, columns / columns_per_step),
    scroll_by(cursor.y - corner.y, rows),
  )
}

fn scroll_by(offset: Int, visible: Size) -> Int {
  if visible == 0 { return 0 }
  margin = min(scroll_margin, (visible - 1) / 2)
  offset - offset.clamp(margin, visible - 1 - margin)
}

// Returns the column and the row of a point, which may be off the screen.
pub fn Sheet.cell(self, point: Point) -> Cell {
  ((point.x - @corner.x) * columns_per_step, point.y - @corner.y)
}

pub fn Sheet.visible_points(self) -> List<Point> {
  far = @corner.moved(@frame.columns / columns_per_step, @frame.rows)
  var points = List<Point>()
  for y in @corner.y..=far.y {
    for x in @corner.x..=far.x { points.push(Point(x, y)) }
  }

  points
}

pub fn Sheet.put(edit self, layer: Layer, point: Point, text: Str, style: Style) {
  @write(layer, @cell(point), text, style)
}

// Each character has to be one column wide.
fn Sheet.write(edit self, layer: Layer, start: Cell, text: Str, style: Style) {
  (column, row) = start
  @frame.put(column, row, text, style)
  if layer is :ground { return }
  for at, char in text.char_list() { @mark((column + at, row), Mark { char, layer }) }
}

fn Sheet.mark(edit self, cell: Cell, mark: Mark) {
  if @shows(cell) { @marks[cell] = mark }
}

// Whether all of a label that starts in this cell would show, and it would neither cover nor run
// into anything in a layer that it has to keep off.
pub fn Sheet.has_room(self, label: Label, start: Cell, text: Str) -> Bool {
  (column, row) = start
  end = column + text.char_count()
  fits = every at in column..end { @shows((at, row)) and @obstacle(label, (at, row)) is none }
  if not fits { return false }

  chars = text.char_list()
  not [(chars[0], column - 1), (chars[chars.size - 1], end)].any(((own, at)) => {
    @obstacle(label, (at, row)) is some(beside) and label.runs_into(own, beside)
  })
}

// Call this once `has_room` has said so.
pub fn Sheet.write_label(edit self, start: Cell, text: Str, style: Style) {
  @write(:top, start, text, style)
}

// What's in this cell, if this kind of label mustn't cover it.
fn Sheet.obstacle(self, label: Label, cell: Cell) -> Char? {
  mark = try @marks.get(cell)
  if Int(mark.layer) > Int(label.may_cover) { mark.char } else { none }
}

// Whether a part of the yard, or something on top of that, hides the ground at this point.
pub fn Sheet.is_covered(self, point: Point) -> Bool {
  @marks.get(@cell(point))?.layer is some(:yard | :top)
}

fn Sheet.shows(self, cell: Cell) -> Bool {
  0 <= cell.0 < @frame.columns and 0 <= cell.1 < @frame.rows
}

pub fn Sheet.draw_line(edit self, layer: Layer, line: Line, stroke: Stroke) {
  for (cell, char) in @cells_along(line, stroke) { @write(layer, cell, "{char}", stroke.style) }
}

// Has labels treat the line as drawn, though nothing is shown.
pub fn Sheet.reserve_line(edit self, layer: Layer, line: Line, stroke: Stroke) {
  for (cell, char) in @cells_along(line, stroke) { @mark(cell, Mark { char, layer }) }
}

// The cells that a line takes, each with its character. Some may be off the screen.
fn Sheet.cells_along(self, line: Line, stroke: Stroke) -> List<(Cell, Char)> {
  if line.is_slanted() { return @cells_along_slant(line, stroke) }
  (left, top) = @cell(line.first())
  (right, bottom) = @cell(line.last())
  char = if top == bottom { stroke.across } else { stroke.down }
  var cells = List<(Cell, Char)>()
  for row in max(top, 0)..=min(bottom, @frame.rows) {
    for column in max(left, 0)..=min(right, @frame.columns) { cells.push(((column, row), char)) }
  }

  cells
}

// A Braille character has two dots by four, so a step of the grid is four dots each way.
fn Sheet.cells_along_slant(self, line: Line, stroke: Stroke) -> List<(Cell, Char)> {
  (left, top) = @cell(Point(0, 0))
  var codes = Map<Cell, u32>()
  for at, (x, y) in line.dots(4) {
    if at % stroke.dot_spacing != 0 { continue }
    codes.get_or_insert((left + x / 2, top + y / 4), blank_braille) |= braille_bits[y % 4][x % 2]
  }

  codes.map(
    (cell, code) => (cell, Char.of(code) else panic("every Braille pattern is a character"))
  )
}
