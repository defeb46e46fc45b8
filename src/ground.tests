import ./sample
import ./yard { Yard }

fn are_joined(yard: Yard, one: Point, other: Point) -> Bool {
  ground = yard.ground
  places = [ground.area_at(one), ground.area_at(other)]
  spaces.find_meeting(ground.area_count(), ground.passages, yard.layout.gates, places) == (0, 1)
}

test "one gate closes a pen in one position, and blocks the alley in the other" {
  (pen, west_alley, east_alley) = (Point(11, 3), Point(5, 7), Point(18, 7))
  closed = Yard(sample.layout())
  expect closed.latch_posts[1].sorted() == [Point(10, 6), Point(13, 9)]
  expect not are_joined(closed, pen, west_alley) and are_joined(closed, west_alley, east_alley)

  var layout = sample.layout()
  layout.gates[1] = layout.gates[1].latched_to(Point(13, 9))
  across = Yard(layout)
  expect are_joined(across, pen, west_alley) and not are_joined(across, west_alley, east_alley)
}

test "the ground around the yard is all one area" {
  ground = Yard(sample.layout()).ground
  expect ground.area_at(each(Point(0, 0), Point(23, 9), Point(1000, 1000))) == outside
}
