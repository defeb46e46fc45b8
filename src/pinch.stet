// A *pinch* is a gap between a post and a fence that's too narrow for cattle.
import ./gate { Fencing }
import ./geometry { Line, Point, feet_per_step }

const min_gap_feet = 2

pub data Pinch { post: Point, fence: Line }

// A post is at least a step from any other post, and from any fence that isn't slanted. So only the
// points beside slanted fences have to be measured.
pub fn find(fencing: Fencing) -> List<Pinch> {
  posts = Set.of(fencing.posts)
  var pinches = List<Pinch>()
  for fence in fencing.fences {
    if not fence.is_slanted() { continue }
    for (x, y) in fence.dots() {
      for steps in -1..=1 {
        post = moved_across(fence, Point(x, y), steps)
        if is_too_narrow(post, fence) and posts.has(post) { pinches.push(Pinch { post, fence }) }
      }
    }
  }

  pinches
}

fn is_too_narrow(post: Point, fence: Line) -> Bool {
  whole = fence.along(fence.to)
  0 < fence.along(post) < whole
    and 0 < (fence.side(post) * feet_per_step).pow(2) < min_gap_feet * min_gap_feet * whole
}

// Goes south or east, whichever is more nearly at right angles to the fence.
fn moved_across(fence: Line, point: Point, steps: Int) -> Point {
  if fence.east().abs() >= fence.south().abs() {
    point.moved(0, steps)
  } else {
    point.moved(steps, 0)
  }
}

// The edge of the grid that runs from the post through the fence. To go through the gap is to cross
// this between the two.
pub fn Pinch.edge(self) -> Line {
  ahead = moved_across(@fence, @post, 1)
  is_ahead = @fence.side(ahead) * @fence.side(@post) < 0
  Line(@post, if is_ahead { ahead } else { moved_across(@fence, @post, -1) })
}
