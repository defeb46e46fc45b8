// What the manager has drawn.
import json { Json }
import ./gate { Gate }
import ./geometry { Line, Point }
import ./group { Group, Head }
import ./pen { Pen }

pub data Layout {
  fences: List<Line> = [],
  // The posts that were set by hand. Each end of a fence and each hinge has one too.
  extra_posts: List<Point> = [],
  gates: List<Gate> = [],
  groups: List<Group> = [],
  // The pens that have names, oldest first.
  pens: List<Pen> = [],
}

pub Layout is Json { is_saved = true }

pub fn Layout.posts(self) -> List<Point> {
  all_posts(@extra_posts, @fences, @gates.map(gate => gate.hinge))
}

fn all_posts(extra_posts: [Point], fences: [Line], hinges: [Point]) -> List<Point> {
  var posts = Set.of(extra_posts)
  for fence in fences { posts.extend([fence.from, fence.to]) }
  posts.extend(hinges)
  posts.keys()
}

// A new fence replaces any stretch of an old one that it runs along.
pub fn Layout.add_fence(edit self, fence: Line) {
  if fence.from == fence.to { return }
  @fences = @fences.flat_map(other => other.without(fence))
  @fences.push(fence)
}

pub fn Layout.add_post(edit self, post: Point) { _ = @extra_posts.push_unique(post) }

// Clears the fences and the extra posts that lie along `gap`. A post at either end of it stays,
// even if all of its fence has gone.
pub fn Layout.cut(edit self, gap: Line) {
  end_posts = @posts().filter(post => post == gap.from or post == gap.to)
  @fences = @fences.flat_map(fence => fence.without(gap))
  @extra_posts.retain(post => not gap.passes(post))
  for post in end_posts {
    if not @posts().has(post) { @add_post(post) }
  }
}

pub fn Layout.add_group(edit self, spot: Point, head: Head) {
  @groups.push(Group {
    number: lowest_unused(@groups.map(group => Size(group.number))),
    head,
    spot,
  })
}

pub fn Layout.pen_called(self, name: Str) -> Size? { @pens.find_where(pen => pen.is_called(name)) }

pub fn Layout.next_gate_number(self) -> Size { lowest_unused(@gates.map(gate => gate.number)) }

fn lowest_unused(numbers: [Size]) -> Size {
  used = Set.of(numbers)
  var number: Size = 1
  while used.has(number) { number += 1 }
  number
}

// Finds the gate that's drawn at this point, or else one that's hinged there.
pub fn Layout.gate_at(self, point: Point) -> Size? {
  @gates.find_last_where(gate => gate.is_drawn_at(point))
    else @gates.find_last_where(gate => gate.hinge == point)
}

// Removes the topmost thing at this point, if there is one.
pub fn Layout.remove_at(edit self, point: Point) {
  claim @pens == old @pens

  if @groups.find_where(group => group.spot == point) is some(group) {
    _ = @groups.remove(group)
  } else if @gate_at(point) is some(gate) {
    _ = @gates.remove(gate)
  } else if @extra_posts.find(point) is some(post) {
    _ = @extra_posts.remove(post)
  } else if @fences.find_last_where(fence => fence.has(point)) is some(fence) {
    _ = @fences.remove(fence)
  }
}
