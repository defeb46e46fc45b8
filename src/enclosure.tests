import ./geometry { Line, Point }
import ./layout { Layout }
import ./plan { Plan }
import ./sketches { feet, fence_box, hang_gate, run_fence }

// A row of pens, each joined to the next by a leaky north alley and a south one.
fn chain(is_south_leaky: [Bool]) -> (Yard, Point) {
  var layout = Layout {}
  end = 60 * is_south_leaky.size + 20
  fence_box(edit layout, (0, 0), (end, 44))
  for at, is_leaky in is_south_leaky {
    x = 60 * at + 20
    fence_box(edit layout, (x, 12), (x + 40, 32))
    for side in [x, x + 40] {
      hang_gate(edit layout, (side, 0), (side, 12))
      hang_gate(edit layout, (side, 44), (side, 32))
    }

    add_leak(edit layout, x + 20, 0)
    if is_leaky { add_leak(edit layout, x + 20, 44) }
  }

  layout.add_group(feet(8, 4), 20)
  (Yard(layout), feet(end - 8, 4))
}

// Cuts two gaps in a fence, and hangs one gate between them.
fn add_leak(edit layout: Layout, x: Int, y: Int) {
  layout.cut(Line(feet(x - 12, y), feet(x + 12, y)))
  hang_gate(edit layout, (x, y), (x - 12, y))
}

fn is_found(yard: Yard, destination: Point, patience: Int) -> Bool {
  find(yard, Leeway(yard, 0), yard.layout.groups[0].spot, destination, patience) is not none
}

test "the one safe route among a billion is found" {
  (yard, destination) = chain([false; 30])
  plan = Plan(yard, 0, destination)
  expect not yard.ground.space_around(plan.goal, plan.during)[outside]
  expect is_found(yard, destination, 100_000)
}

test "none is found if both alleys leak at one place" {
  var is_south_leaky = [false; 30]
  is_south_leaky[each(0, 17, 29)] = true
  (yard, destination) = chain(is_south_leaky)
  expect not is_found(yard, destination, Int.max_value())
}

test "the search gives up when its patience runs out" {
  (yard, destination) = chain([false])
  expect not is_found(yard, destination, 0)
}

test "of two safe alleys, the nearer is taken, though the other is less ground" {
  var layout = sketches.two_alleys()
  layout.cut(Line(feet(4, 40), feet(8, 40)))
  layout.cut(Line(feet(80, 40), feet(84, 40)))
  run_fence(edit layout, [(4, 40), (4, 48), (84, 48), (84, 40)])
  run_fence(edit layout, [(8, 40), (8, 44), (80, 44), (80, 40)])
  hang_gate(edit layout, (4, 40), (8, 40))
  hang_gate(edit layout, (84, 40), (80, 40))
  yard = Yard(layout)
  expect Plan(yard, 0, feet(76, 8)).route.patches.has(yard.ground.grid.patch_at(feet(44, 32)))
}

test "an alley is no way round if it's too narrow, or if a narrow gap leads out of it" {
  var layout = sketches.two_alleys()
  if each(true, false) {
    run_fence(edit layout, [(32, 28), (52, 36)])
    run_fence(edit layout, [(48, 40), (48, 36)])
  } else {
    layout.cut(Line(feet(40, 40), feet(44, 40)))
    run_fence(edit layout, [(40, 40), (56, 44)])
  }

  yard = Yard(layout)
  expect not is_found(yard, feet(76, 8), Int.max_value())
  expect Plan(yard, 0, feet(76, 8)).route.patches.has(yard.ground.grid.patch_at(feet(44, 8)))
}
