import ./pacing { square_at }
import ./sample
import ./sketches { feet }

const none_held = [false; 6]

test "a route keeps to the middle of the alley, and lists the positions that would bar it" {
  yard = Yard(sample.layout())
  way = find(yard, none_held, feet(16, 12), feet(44, 12)) else panic("there's a way")
  expect way.patches.has(yard.ground.grid.patch_at(feet(32, 28)))
  expect way.barring.keys()
    == [Latch { gate: 0, post: feet(24, 24) }, Latch { gate: 1, post: feet(40, 24) }]
}

test "a route passes no gate that's held" {
  is_held = [false, true, false, false, false, false]
  expect find(Yard(sample.layout()), is_held, feet(16, 12), feet(44, 12)) is none
}

test "a route goes a square at a time from the group to the destination, through no wall" {
  for seed in 0..200 {
    drive = pacing.drive(seed) else continue
    walls = drive.walls(drive.plan.during)
    expect drive.route.first() == square_at(drive.yard.layout.groups[0].spot)
    expect drive.route.last() == square_at(drive.plan.destination)
    for step in 1..drive.route.size {
      (from, to) = (drive.route[step - 1], drive.route[step])
      expect (to.x - from.x).abs() + (to.y - from.y).abs() == 1 and not walls.barred.has((from, to))
    }
  }
}
