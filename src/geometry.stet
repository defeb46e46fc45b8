// Points and straight lines on the yard's grid. It's all whole numbers, so every answer is exact.
import json { Json }

// The distance between two neighboring points of the grid.
pub const feet_per_step = 4
pub const max_coordinate = 1000

pub type Coordinate = Int where 0 <= it <= max_coordinate

// x grows to the east, and y to the south.
pub data Point { x: Coordinate, y: Coordinate }
pub data Line { from: Point, to: Point }

pub Point is Json

// Along any one line, this order runs from one end to the other.
pub Point is Ordered

// People see a point as its feet east and south of the field's corner.
pub Point is Shown {
  fn text(self) -> Text { "{@x * feet_per_step},{@y * feet_per_step}" }
}

pub fn Point.new(x: Coordinate, y: Coordinate) -> Point { Point { x, y } }

// Returns the point so many steps away, stopping at the edge of the field.
pub fn Point.moved(self, east: Int, south: Int) -> Point {
  Point((@x + east).clamp(0, max_coordinate), (@y + south).clamp(0, max_coordinate))
}

pub fn Line.new(from: Point, to: Point) -> Line { Line { from, to } }

pub fn Line.east(self) -> Int { @to.x - @from.x }
pub fn Line.south(self) -> Int { @to.y - @from.y }

pub fn Line.first(self) -> Point {
  if @from < @to { @from } else { @to }
}

pub fn Line.last(self) -> Point {
  if @from < @to { @to } else { @from }
}

pub fn Line.is_slanted(self) -> Bool { @east() != 0 and @south() != 0 }

pub fn Line.feet_squared(self) -> Int {
  (@east() * @east() + @south() * @south()) * feet_per_step * feet_per_step
}

// The length, rounded up to a whole foot.
pub fn Line.feet(self) -> Int {
  root = @feet_squared().isqrt()
  if root * root == @feet_squared() { root } else { root + 1 }
}

// The nearest of the eight points of the compass.
pub fn Line.compass(self) -> Text {
  // The tangent of half the angle between two of them is about 5/12.
  north_south = if 12 * @south().abs() < 5 * @east().abs() {
    ""
  } else if @south() < 0 {
    "north"
  } else {
    "south"
  }

  east_west = if 12 * @east().abs() < 5 * @south().abs() {
    ""
  } else if @east() < 0 {
    "west"
  } else {
    "east"
  }

  "{north_south}{east_west}"
}

// Positive for a point to the right of someone who walks the line, negative for one to the left,
// and 0 for one straight ahead or behind. It's in proportion to the point's distance from the line.
pub fn Line.side(self, point: Point) -> Int {
  @east() * (point.y - @from.y) - @south() * (point.x - @from.x)
}

// In the same proportion, how far ahead the point is of someone who's about to walk the line.
pub fn Line.along(self, point: Point) -> Int {
  @east() * (point.x - @from.x) + @south() * (point.y - @from.y)
}

// `along` and `side` in feet. They're a little short on a slant, since its length is rounded up.
pub fn Line.feet_ahead(self, point: Point) -> Int {
  require @from != @to

  @along(point) * feet_per_step.pow(2) / @feet()
}

pub fn Line.feet_aside(self, point: Point) -> Int {
  require @from != @to

  @side(point) * feet_per_step.pow(2) / @feet()
}

// The place on the line that's nearest to this point, rounded to the grid.
pub fn Line.nearest_to(self, point: Point) -> Point {
  whole = @along(@to)
  if whole == 0 { return @from }
  part = @along(point).clamp(0, whole)
  @from.moved(
    (2 * @east() * part + whole).floor_div(2 * whole),
    (2 * @south() * part + whole).floor_div(2 * whole),
  )
}

// Whether the point is on the line, counting its ends.
pub fn Line.has(self, point: Point) -> Bool { @side(point) == 0 and @first() <= point <= @last() }

// Whether the point is on the line, between its ends.
pub fn Line.passes(self, point: Point) -> Bool { @side(point) == 0 and @first() < point < @last() }

// Whether the two lines share a stretch, and not just a point.
pub fn Line.overlaps(self, other: Line) -> Bool {
  @side(other.from) == 0
    and @side(other.to) == 0
    and max(@first(), other.first()) < min(@last(), other.last())
}

// Whether the two lines cross or share a stretch. One that just ends on the other doesn't collide.
pub fn Line.collides(self, other: Line) -> Bool {
  @is_near(other) and ((@divides(other) and other.divides(self)) or @overlaps(other))
}

// Whether the rectangles that have these lines as diagonals touch. It's a quick way to rule out
// most of a large yard.
pub fn Line.is_near(self, other: Line) -> Bool {
  min(@from.y, @to.y) <= max(other.from.y, other.to.y)
    and min(other.from.y, other.to.y) <= max(@from.y, @to.y)
    and min(@from.x, @to.x) <= max(other.from.x, other.to.x)
    and min(other.from.x, other.to.x) <= max(@from.x, @to.x)
}

fn Line.divides(self, other: Line) -> Bool { @side(other.from) * @side(other.to) < 0 }

// Returns what's left of this line once the stretch that it shares with `gap` is taken out.
pub fn Line.without(self, gap: Line) -> List<Line> {
  if not @overlaps(gap) { return [self] }
  var pieces = List<Line>()
  if @first() < gap.first() { pieces.push(Line(@first(), gap.first())) }
  if gap.last() < @last() { pieces.push(Line(gap.last(), @last())) }
  pieces
}

// Returns the dots nearest to the line, in order, on a grid that's `scale` times as fine.
pub fn Line.dots(self, scale: Int = 1) -> List<(Int, Int)> {
  count = max(max(@east().abs(), @south().abs()) * scale, 1)
  List.filled_by(
    count + 1,
    at => (
      @from.x * scale + (2 * @east() * scale * at + count).floor_div(2 * count),
      @from.y * scale + (2 * @south() * scale * at + count).floor_div(2 * count),
    ),
  )
}
