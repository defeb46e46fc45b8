// What the tests of several modules share.
import ./geometry { Coordinate, Line, Point }

// Generated points are close together, so that lines often meet.
pub type Near = Int where 0 <= it <= 8
pub data NearPoint { x: Near, y: Near }
pub data NearLine { from: NearPoint, to: NearPoint }

pub fn NearPoint.point(self) -> Point { Point(@x, @y) }
pub fn NearLine.line(self) -> Line { Line(@from.point(), @to.point()) }

pub fn line(x1: Coordinate, y1: Coordinate, x2: Coordinate, y2: Coordinate) -> Line {
  Line(Point(x1, y1), Point(x2, y2))
}
