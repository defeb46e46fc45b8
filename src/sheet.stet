// Puts points and lines of the field on the screen. A step of the grid is two columns wide and one
// row tall, which looks about square.
import extra/tui { Frame, Style }
import ./geometry { Line, Point }

const columns_per_step = 2

// How many steps the cursor stays from the edge of the map, where there's room.
const scroll_margin = 2

// How a line is drawn. A slanted one is made of Braille dots, `dot_spacing` apart.
pub data Stroke { across: Char, down: Char, dot_spacing: Int = 1, style: Style = Style {} }

// The bit for each dot of a Braille character, by row and then column.
const braille_bits: [[u32; 2]; 4] = [[0x01, 0x08], [0x02, 0x10], [0x04, 0x20], [0x40, 0x80]]
const blank_braille: u32 = 0x2800

// The part of the field that's on the screen.
pub data Sheet {
  frame: Frame,
  corner: Point,
  // What has been written, by column and row, that `write_if_room` mustn't cover.
  marks: Map<(Int, Int), Char> = Map(),
}

// Returns the corner nearest to the present one from which a map of this size shows the cursor.
pub fn scrolled(corner: Point, cursor: Point, columns: Size, rows: Size) -> Point {
  corner.moved(
    scroll_by(cursor.x - corner.x, columns / columns_per_step),
    scroll_by(cursor.y - corner.y, rows),
  )
}

fn scroll_by(offset: Int, visible: Size) -> Int {
  if visible == 0 { return 0 }
  margin = min(scroll_margin, (visible - 1) / 2)
  offset - offset.clamp(margin, visible - 1 - margin)
}

// Returns the column and the row of a point, which may be off the screen.
pub fn Sheet.cell(self, point: Point) -> (Int, Int) {
  ((point.x - @corner.x) * columns_per_step, point.y - @corner.y)
}

pub fn Sheet.visible_points(self) -> List<Point> {
  far = @corner.moved(@frame.columns / columns_per_step, @frame.rows)
  var points = List<Point>()
  for y in @corner.y..=far.y {
    for x in @corner.x..=far.x { points.push(Point(x, y)) }
  }

  points
}

pub fn Sheet.put(edit self, point: Point, text: Str, style: Style) {
  (column, row) = @cell(point)
  @write(column, row, text, style)
}

// Each character has to be one column wide.
pub fn Sheet.write(edit self, column: Int, row: Int, text: Str, style: Style) {
  @frame.put(column, row, text, style)
  for at, char in text.char_list() {
    if @shows(column + at, row) { @marks[(column + at, row)] = char }
  }
}

// Writes the text only if all of it would show, cover no mark and not join two numbers into one.
pub fn Sheet.write_if_room(edit self, column: Int, row: Int, text: Str, style: Style) -> Bool {
  end = column + text.char_count()
  runs_on = text.bytes.last() is some('0'..='9') and @marks.get((end, row)) is some('0'..='9')
  if not @is_clear(column, end, row) or runs_on { return false }
  @write(column, row, text, style)
  true
}

// Whether these columns of the row are all on the screen, and have no mark.
pub fn Sheet.is_clear(self, start: Int, end: Int, row: Int) -> Bool {
  every column in start..end { @shows(column, row) and not @marks.has((column, row)) }
}

// Whether a word in these columns would read as a part of one that's already there.
pub fn Sheet.touches_word(self, start: Int, end: Int, row: Int) -> Bool {
  [start - 1, end].any(column => {
    @marks.get((column, row)) is some('0'..='9' | 'A'..='Z' | 'a'..='z' | '-')
  })
}

pub fn Sheet.is_covered(self, point: Point) -> Bool { @marks.has(@cell(point)) }

fn Sheet.shows(self, column: Int, row: Int) -> Bool {
  0 <= column < @frame.columns and 0 <= row < @frame.rows
}

pub fn Sheet.draw_line(edit self, line: Line, stroke: Stroke) {
  if line.is_slanted() { return @draw_slanted(line, stroke) }
  (left, top) = @cell(line.first())
  (right, bottom) = @cell(line.last())
  mark = "{if top == bottom { stroke.across } else { stroke.down }}"
  for row in max(top, 0)..=min(bottom, @frame.rows) {
    for column in max(left, 0)..=min(right, @frame.columns) {
      @write(column, row, mark, stroke.style)
    }
  }
}

// A Braille character has two dots by four, so a step of the grid is four dots each way.
fn Sheet.draw_slanted(edit self, line: Line, stroke: Stroke) {
  (left, top) = @cell(Point(0, 0))
  var cells = Map<(Int, Int), u32>()
  for at, (x, y) in line.dots(4) {
    if at % stroke.dot_spacing != 0 { continue }
    cells.get_or_insert((left + x / 2, top + y / 4), blank_braille) |= braille_bits[y % 4][x % 2]
  }

  for (column, row), code in cells {
    mark = Char.of(code) else panic("every Braille pattern is a character")
    @write(column, row, "{mark}", stroke.style)
  }
}
