// Swinging gates, and which posts each can latch to.
import json { Json }
import ./geometry { Line, Point, feet_per_step, max_coordinate }

// A gate's length includes its latch, which slides back by this many feet.
const latch_travel = 1

// In feet, from one step of the grid to the width of the field.
pub type Length = Int where feet_per_step <= it <= max_coordinate * feet_per_step

pub type Gate {
  pub readonly number: Size,
  pub readonly hinge: Point,
  pub readonly length: Length,
  // The post that it's latched to. An open gate remembers its last one, which tells on which side
  // of the fence it hangs.
  pub readonly post: Point,
  pub readonly is_open: Bool = false,
}
  claim reaches(@hinge, @length, @post), "the gate's length doesn't reach its post"

pub Gate is Json

pub fn reaches(hinge: Point, length: Length, post: Point) -> Bool {
  // The post is no farther off than the gate is long, and at most a foot nearer.
  spec east = 4 * (post.x - hinge.x)
  spec south = 4 * (post.y - hinge.y)
  claim result == ((length - 1) * (length - 1) <= east * east + south * south <= length * length)

  (length - latch_travel).pow(2) <= Line(hinge, post).feet_squared() <= length.pow(2)
}

pub fn Gate.new(number: Size, hinge: Point, length: Length, post: Point) -> Gate {
  require reaches(hinge, length, post)

  Gate { number, hinge, length, post }
}

pub fn Gate.line(self) -> Line { Line(@hinge, @post) }
pub fn Gate.opened(self) -> Gate { Gate { ..self, is_open: true } }

// Whether the map has the gate at this point, between its hinge and its post.
pub fn Gate.is_drawn_at(self, point: Point) -> Bool {
  is_between = @line().is_near(Line(point, point)) and point != @hinge and point != @post
  is_between and @line().dots().has((point.x, point.y))
}

pub fn Gate.latched_to(self, post: Point) -> Gate {
  require reaches(@hinge, @length, post)

  Gate { ..self, post, is_open: false }
}

// Whether this is the same gate as `was`, and has at most been unlatched, or latched to some post.
pub fn Gate.is_position_of(self, was: Gate) -> Bool {
  @number == was.number
    and @hinge == was.hinge
    and @length == was.length
    and (not @is_open or @post == was.post)
}

// Whether the two gates are latched across each other, or in the same gap.
pub fn Gate.collides(self, other: Gate) -> Bool {
  not @is_open and not other.is_open and @line().collides(other.line())
}

pub fn latched_lines(gates: [Gate]) -> List<Line> {
  gates.filter(gate => not gate.is_open).map(gate => gate.line())
}

// Everything in the yard that stands still.
pub data Fencing { fences: List<Line>, posts: List<Point> }

// Whether a gate could lie along this line, with no fence or post in its way.
fn Fencing.is_clear(self, line: Line) -> Bool {
  not @fences.any(fence => fence.collides(line)) and not @posts.any(post => line.passes(post))
}

// The posts that a gate of this length could be hung to latch to, on any side of its hinge.
pub fn Fencing.posts_in_reach(self, hinge: Point, length: Length) -> List<Point> {
  claim every post in result { @posts.has(post) and reaches(hinge, length, post) }

  @posts.filter(post => reaches(hinge, length, post) and @is_clear(Line(hinge, post)))
}

// The length of the shortest gate that would latch from this hinge.
pub fn Fencing.shortest_gate(self, hinge: Point) -> Length? {
  lines = @posts.map(post => Line(hinge, post)).sorted_by(line => line.feet_squared())
  nearest = try lines.first_where(line => line.to != hinge and @is_clear(line))
  Length.of(nearest.feet())
}

// The posts that a hanging gate can latch to: those in reach that it can swing to, one way round or
// the other, without hitting anything.
pub fn Fencing.latch_posts(self, gate: Gate) -> List<Point> {
  claim every post in result { @posts.has(post) and reaches(gate.hinge, gate.length, post) }

  nearby = @around(gate)
  stops = nearby.stops(gate)
  here = heading(gate.line())
  nearby.posts_in_reach(gate.hinge, gate.length).filter(post => {
    there = heading(Line(gate.hinge, post))
    not stops.any(stop => comes_first(here, stop, there))
      or not stops.any(stop => comes_first(there, stop, here))
  })
}

// The part of the fencing that's close enough to matter to this gate.
fn Fencing.around(self, gate: Gate) -> Fencing {
  steps = gate.length.ceil_div(feet_per_step)
  bounds = Line(gate.hinge.moved(-steps, -steps), gate.hinge.moved(steps, steps))
  Fencing {
    fences: @fences.filter(fence => bounds.is_near(fence)),
    posts: @posts.filter(post => bounds.is_near(Line(post, post))),
  }
}

// The headings from the hinge at which something stops the gate, even with its latch drawn back.
fn Fencing.stops(self, gate: Gate) -> List<Heading> {
  hinge = gate.hinge
  sweep = (gate.length - latch_travel).pow(2)
  var stops = @posts
    .filter(post => 0 < Line(hinge, post).feet_squared() < sweep)
    .map(post => heading(Line(hinge, post)))

  for fence in @fences {
    if fence.has(hinge) {
      for end in [fence.from, fence.to] {
        if end != hinge { stops.push(heading(Line(hinge, end))) }
      }

      continue
    }

    // The fence's ends are posts, so that leaves a nearest point that's between them.
    along = heading(fence)
    is_beside = 0 < along.dot(heading(Line(fence.from, hinge))) < along.dot(along)
    side = fence.side(hinge)
    if is_beside and (side * feet_per_step).pow(2) < sweep * along.dot(along) {
      stops.push(Heading { east: along.south * side.sign(), south: -along.east * side.sign() })
    }
  }

  stops
}

data Heading { east: Int, south: Int }

fn heading(line: Line) -> Heading { Heading { east: line.east(), south: line.south() } }
fn Heading.dot(self, other: Heading) -> Int { @east * other.east + @south * other.south }
fn Heading.cross(self, other: Heading) -> Int { @east * other.south - @south * other.east }

// Whether `other` is half a turn clockwise from this heading, or more.
fn Heading.is_half_turn_before(self, other: Heading) -> Bool {
  @cross(other) < 0 or (@cross(other) == 0 and @dot(other) < 0)
}

// Whether a clockwise turn from `start` comes to `a` before `b`.
fn comes_first(start: Heading, a: Heading, b: Heading) -> Bool {
  is_b_far = start.is_half_turn_before(b)
  if start.is_half_turn_before(a) == is_b_far { a.cross(b) > 0 } else { is_b_far }
}
