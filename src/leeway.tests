import ./gate { Gate }
import ./sample

test "the gates that hold other groups stay as they are" {
  leeway = Leeway(Yard(sample.layout()), 0)
  expect leeway.is_held == [false, false, true, true, false, true]
  expect leeway.allowed.has(Latch { gate: 3, post: Point(6, 9) })
  expect not leeway.allowed.has(Latch { gate: 3, post: Point(3, 6) })
}

test "no gate is to be latched across ground that cattle are on" {
  var layout = sample.layout()
  layout.add_group(Point(8, 7), 5)
  across_alley = Latch { gate: 1, post: Point(13, 9) }
  expect Leeway(Yard(layout), 3).splitting.has(across_alley)

  layout.gates[1] = layout.gates[1].opened()
  expect not Leeway(Yard(layout), 0).allowed.has(across_alley)
}

test "an open gate isn't used while another holds a group in its last gap" {
  var layout = sample.layout()
  layout.gates.push(Gate(7, Point(6, 9), 12, Point(3, 9)).opened())
  across_alley = Latch { gate: 6, post: Point(6, 6) }
  expect not Leeway(Yard(layout), 0).allowed.has(across_alley)

  _ = layout.groups.remove(1)
  expect Leeway(Yard(layout), 0).allowed.has(across_alley)
}
