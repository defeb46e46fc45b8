import ./sample
import ./sketches { feet }
import ./yard { Yard }

fn are_joined(yard: Yard, one: Point, other: Point) -> Bool {
  ground = yard.ground
  places = [ground.area_at(one), ground.area_at(other)]
  spaces.find_meeting(ground.area_count(), ground.passages, yard.layout.gates, places) == (0, 1)
}

test "one gate closes a pen in one position, and blocks the alley in the other" {
  (pen, west_alley, east_alley) = (feet(44, 12), feet(20, 28), feet(72, 28))
  closed = Yard(sample.layout())
  expect closed.latch_posts[1].sorted() == [feet(40, 24), feet(52, 36)]
  expect not are_joined(closed, pen, west_alley) and are_joined(closed, west_alley, east_alley)

  var layout = sample.layout()
  layout.gates[1] = layout.gates[1].latched_to(feet(52, 36))
  across = Yard(layout)
  expect are_joined(across, pen, west_alley) and not are_joined(across, west_alley, east_alley)
}

test "the ground around the yard is all one area" {
  ground = Yard(sample.layout()).ground
  expect ground.area_at(each(feet(0, 0), feet(92, 36), feet(4000, 4000))) == outside
}
