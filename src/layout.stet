// What the manager has drawn.
import ./geometry { Line, Point }

pub data Layout {
  fences: List<Line> = [],
  // The posts that were set by hand. Each end of a fence has one too.
  extra_posts: List<Point> = [],
}

pub fn Layout.posts(self) -> List<Point> {
  var posts = Set.of(@extra_posts)
  for fence in @fences { posts.extend([fence.from, fence.to]) }
  posts.keys()
}

// A new fence replaces any stretch of an old one that it runs along.
pub fn Layout.add_fence(edit self, fence: Line) {
  if fence.from == fence.to { return }
  @fences = @fences.flat_map(other => other.without(fence))
  @fences.push(fence)
}

pub fn Layout.add_post(edit self, post: Point) { _ = @extra_posts.push_unique(post) }

// Clears the fences and the extra posts that lie along `gap`.
pub fn Layout.cut(edit self, gap: Line) {
  @fences = @fences.flat_map(fence => fence.without(gap))
  @extra_posts.retain(post => not gap.passes(post))
}

// Removes the topmost thing at this point, if there is one.
pub fn Layout.remove_at(edit self, point: Point) {
  if @extra_posts.find(point) is some(post) {
    _ = @extra_posts.remove(post)
  } else if @fences.find_last_where(fence => fence.has(point)) is some(fence) {
    _ = @fences.remove(fence)
  }
}
