import ./gate { Gate }
import ./sample
import ./sketches { feet }

test "the gates that hold other groups stay as they are" {
  leeway = Leeway(Yard(sample.layout()), 0)
  expect leeway.is_held == [false, false, true, true, false, true]
  expect leeway.allowed.has(Latch { gate: 3, post: feet(24, 36) })
  expect not leeway.allowed.has(Latch { gate: 3, post: feet(12, 24) })
}

test "no gate is to be latched across ground that cattle are on" {
  var layout = sample.layout()
  layout.add_group(feet(32, 28), 5)
  across_alley = Latch { gate: 1, post: feet(52, 36) }
  expect Leeway(Yard(layout), 3).splitting.has(across_alley)

  layout.gates[1] = layout.gates[1].opened()
  expect not Leeway(Yard(layout), 0).allowed.has(across_alley)
}

test "an open gate isn't used while another holds a group in its last gap" {
  var layout = sample.layout()
  layout.gates.push(Gate(7, feet(24, 36), 12, feet(12, 36)).opened())
  across_alley = Latch { gate: 6, post: feet(24, 24) }
  expect not Leeway(Yard(layout), 0).allowed.has(across_alley)

  _ = layout.groups.remove(1)
  expect Leeway(Yard(layout), 0).allowed.has(across_alley)
}
