import ./helpers { NearLine, line }
import ./layout { Layout }
import ./squeezes

test "every post that's under 2 ft from a fence is found, and no other" (fence: NearLine) {
  if fence.from == fence.to { return }
  posts = List.filled_by(100, at => Point(at % 10, at / 10))
  measured = squeezes.rails(Layout { fences: [fence.line()], extra_posts: posts })
  found = find(Fencing { fences: [fence.line()], posts })
  expect Set.of(found.map(pinch => pinch.post)) == Set.of(measured.map(rail => rail.post))
}

test "a hair either side of 2 ft makes the difference" {
  expect is_too_narrow(Point(500, 0), line(0, 0, 1000, 1))
  expect not is_too_narrow(Point(501, 0), line(0, 0, 1000, 1))
}
