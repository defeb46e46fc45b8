import ./geometry { Point }
import ./layout { Layout }
import ./sample

fn directions_for(layout: Layout, group: Size, destination: Point) -> List<Text> {
  yard = Yard(layout)
  directions = Directions(yard, Plan(yard, group, destination))
  directions.items.map(item => directions.describe(yard, item))
}

test "gates and side alleys come in walking order, and then the gate that shuts the group in" {
  expect directions_for(sample.layout(), 0, Point(17, 13)) == [
    "Gate 1: latch south at 12,36",
    "Gate 4: keep east",
    "36 ft side alley at 44,40",
    "Gate 6: keep south",
    "Gate 2: keep west",
    "Gate 3: keep west",
    "Gate 5: latch north at 80,24",
    "Gate 5: latch west at 68,36",
  ]
}

test "a gate that would bar the way at either post stands open" {
  var layout = sample.layout()
  layout.groups[0].spot = Point(11, 3)
  expect directions_for(layout, 0, Point(17, 13)).first() == "Gate 2: swing open"
}

test "walking the other way reverses the order" {
  var layout = sample.layout()
  layout.groups[0].spot = Point(17, 13)
  gates = directions_for(layout, 0, Point(4, 3))
    .filter_map(text => text.cut(':').0.strip_prefix("Gate ")?.to_int())
  expect gates == [5, 3, 2, 6, 4, 1, 1]
}
