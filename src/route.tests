import ./sample

const none_held = [false; 6]

test "a route keeps to the middle of the alley, and lists the positions that would bar it" {
  yard = Yard(sample.layout())
  way = find(yard, none_held, Point(4, 3), Point(11, 3)) else panic("there's a way")
  expect way.patches.has(yard.ground.grid.patch_at(Point(8, 7)))
  expect way.barring.keys()
    == [Latch { gate: 0, post: Point(6, 6) }, Latch { gate: 1, post: Point(10, 6) }]
}

test "a route passes no gate that's held" {
  is_held = [false, true, false, false, false, false]
  expect find(Yard(sample.layout()), is_held, Point(4, 3), Point(11, 3)) is none
}
