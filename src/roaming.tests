import random
import ./gate { Gate }
import ./geometry { Coordinate, Line }
import ./helpers { line }
import ./layout { Layout }
import ./random_yards
import ./rings
import ./sample

fn side_alleys(layout: Layout, destination: Point) -> List<SideAlley> {
  yard = Yard(layout)
  Roaming(yard, Plan(yard, 0, destination)).side_alleys
}

test "a side alley is listed as far as the first gate that's free to close it" {
  var layout = sample.layout()
  expect side_alleys(layout, Point(17, 13)).map(alley => (alley.mouth, alley.feet))
    == [(Point(11, 10), 36)]

  // Gate 6 was holding this group.
  _ = layout.groups.remove(1)
  expect side_alleys(layout, Point(17, 13)).map(alley => alley.feet) == [20]
}

test "a side alley that a gate closes at its mouth isn't listed" {
  var layout = sample.layout()
  layout.gates.push(Gate(7, Point(13, 9), 12, Point(13, 6)))
  expect side_alleys(layout, Point(17, 13)).is_empty()
}

test "a way out of the yard is pointed out" {
  var layout = sample.layout()
  layout.cut(line(10, 17, 12, 17))
  layout.gates.push(Gate(7, Point(11, 17), 4, Point(12, 17)))
  expect side_alleys(layout, Point(17, 13)).map(alley => alley.leads_outside) == [true]
}

fn ring(corners: [(Coordinate, Coordinate)]) -> List<Line> {
  points = corners.map(((x, y)) => Point(x, y))
  List.filled_by(points.size, at => Line(points[at], points[(at + 1) % points.size]))
}

// Two pens at the ends of an alley, which goes `drop` steps south on its way east.
fn plain_alley(width: Coordinate, drop: Coordinate) -> Layout {
  var layout = Layout {
    fences: ring([
      (0, 0),
      (5, 0),
      (35, drop),
      (40, drop),
      (40, drop + width),
      (35, drop + width),
      (5, width),
      (0, width),
    ]),
    gates: [
      Gate(1, Point(5, 0), 4 * width, Point(5, width)),
      Gate(2, Point(35, drop), 4 * width, Point(35, drop + width)),
    ],
  }

  layout.add_group(Point(2, 1), 10)
  layout
}

test "a plain alley has no side alleys, however wide or slanted it is" {
  drop = each(0, 2, 7, 15, 22, 30, 45)
  expect side_alleys(plain_alley(each(2, 3, 5, 8, 12), drop), Point(38, drop + 1)).is_empty()
}

test "both ends of a way round an island are listed" {
  var layout = plain_alley(12, 0)
  layout.fences.append(ring([(8, 3), (32, 3), (32, 9), (8, 9)]))
  expect side_alleys(layout, Point(38, 1)).size == 2
}

test "a listed side alley can be reached, and all ground far off the way is listed" {
  set_time_limit(120s)
  var plans = 0, side_alley_count = 0, escapes = 0
  for seed in 0..1500 {
    var rng = random.new(u64(seed))
    (yard, destination) = if seed % 5 == 0 {
      (random_yards.maze(edit rng, 5), Point(13, 13))
    } else {
      (random_yards.yard(edit rng, 8 + seed % 6), random_yards.spot(edit rng))
    }

    if yard.homes.is_empty() { continue }
    plan = Plan(yard, 0, destination) catch _ { continue }
    roaming = Roaming(yard, plan)
    compare_with_rings(yard, plan, roaming, edit rng)
    plans += 1
    side_alley_count += roaming.side_alleys.size
    escapes += roaming.side_alleys.count(alley => alley.leads_outside)
  }

  // The yards have to be varied enough for that to mean something.
  expect plans > 200 and side_alley_count > 50 and escapes > 0
}

fn compare_with_rings(yard: Yard, plan: Plan, roaming: Roaming, edit rng: random.Rng) {
  group = yard.layout.groups[plan.mover]
  fences = yard.layout.fences
  for _ in 0..12 {
    probe = random_yards.spot(edit rng, cells: 5)
    patch = yard.ground.grid.patch_at(probe)
    is_listed = roaming.side_alleys.any(alley => alley.patches.has(patch))
    if rings.are_divided(fences + latched_lines(plan.during), group.spot, probe) {
      expect not is_listed
    } else if roaming.detours[patch] is some(detour) {
      expect is_listed
        or detour.distance <= 8
        or not rings.are_divided(fences + latched_lines(yard.layout.gates), group.spot, probe)
        or not rings.are_divided(fences + latched_lines(plan.after), plan.destination, probe)
    } else {
      expect roaming.side_alleys.any(alley => alley.leads_outside)
    }
  }

  can_escape = not rings.are_divided(fences + latched_lines(plan.during), group.spot, Point(50, 50))
  expect roaming.side_alleys.any(alley => alley.leads_outside) == can_escape
}
