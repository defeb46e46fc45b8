import ./pacing { square_at }
import ./sample

const none_held = [false; 6]

test "a route keeps to the middle of the alley, and lists the positions that would bar it" {
  yard = Yard(sample.layout())
  way = find(yard, none_held, Point(4, 3), Point(11, 3)) else panic("there's a way")
  expect way.patches.has(yard.ground.grid.patch_at(Point(8, 7)))
  expect way.barring.keys()
    == [Latch { gate: 0, post: Point(6, 6) }, Latch { gate: 1, post: Point(10, 6) }]
}

test "a route passes no gate that's held" {
  is_held = [false, true, false, false, false, false]
  expect find(Yard(sample.layout()), is_held, Point(4, 3), Point(11, 3)) is none
}

test "a route goes a square at a time from the group to the destination, through no wall" {
  for seed in 0..200 {
    drive = pacing.drive(seed) else continue
    walls = drive.walls(drive.plan.during)
    expect drive.route.first() == square_at(drive.yard.layout.groups[0].spot)
    expect drive.route.last() == square_at(drive.plan.destination)
    for step in 1..drive.route.size {
      (from, to) = (drive.route[step - 1], drive.route[step])
      expect (to.x - from.x).abs() + (to.y - from.y).abs() == 1 and not walls.barred.has((from, to))
    }
  }
}
