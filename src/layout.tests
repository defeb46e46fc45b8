import ./helpers { NearLine, line }

test "a cut has a post at each end that was on the fence, wherever along it that is" (
  others: List<NearLine>,
) {
  (east, south) = each((1, 0), (0, 1), (1, 1), (2, 1))
  (start, stop) = (each(0..=4), each(0..=4))
  if start == stop { return }

  var layout = Layout { fences: others.first_items(4).map(other => other.line()) }
  layout.add_fence(line(0, 0, 4 * east, 4 * south))
  before = layout.posts()
  gap = line(start * east, start * south, stop * east, stop * south)
  layout.cut(gap)

  after = Set.of(layout.posts())
  expect after.has(gap.from) and after.has(gap.to)
  expect before.all(post => after.has(post) or gap.passes(post))
  expect after.all(post => before.has(post) or post == gap.from or post == gap.to)
  expect not layout.fences.any(fence => fence.overlaps(gap))
}
