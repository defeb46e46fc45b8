import random
import ./layout { Layout }
import ./random_yards
import ./sample
import ./sketches { feet }
import ./yard { Yard }

fn every_latch(yard: Yard) -> Set<Latch> {
  Set.of(yard.ground.passages.flat_map(passage => passage.closers))
}

// The size of all that can be reached from the core, or none if the outside can.
fn enclosed_size(ground: Ground, gates: [Gate], core: Set<Size>) -> Int? {
  space_of = ground.spaces(gates)
  reached = core.map(area => space_of[area])
  if reached.has(space_of[outside]) { return none }
  List
    .filled_by(space_of.size, area => if reached.has(space_of[area]) {
      ground.area_sizes[area]
    } else {
      0
    })
    .sum()
}

test "gates that already shut a pen are left alone, and so are the rest" {
  yard = Yard(sample.layout())
  core = Set.of([yard.ground.area_at(feet(44, 12))])
  expect seal(yard.ground, yard.layout.gates, every_latch(yard), core) == yard.layout.gates
}

test "a gate that's wanted in two places shuts out the larger piece of ground" {
  // From the end of the side alley, gate 6 can shut out 75 squares of alley, or a pen of 72.
  yard = Yard(sample.layout())
  core = Set.of([yard.ground.area_at(feet(44, 60))])
  sealed = seal(yard.ground, yard.layout.gates, every_latch(yard), core)
  expect sealed[5] == yard.layout.gates[5].latched_to(feet(52, 52))
  expect enclosed_size(yard.ground, sealed, core) == 12 + 72
}

test "no other way to set the gates shuts in less ground" (seed: u64) {
  var rng = random.new(seed)
  yard = random_yards.block(edit rng, 5)
  core = Set.of(List.filled_by(2, _ => yard.ground.area_at(random_yards.spot(edit rng))))
  least = random_yards.all_settings(yard)
    .filter_map(gates => enclosed_size(yard.ground, gates, core))
    .min()
  sealed = seal(yard.ground, yard.layout.gates, every_latch(yard), core)
  expect enclosed_size(yard.ground, sealed, core) == least
}

test "a search that runs out of patience still sets the gates soundly" (seed: u64, patience: u8) {
  var rng = random.new(seed)
  yard = random_yards.block(edit rng, 9)
  core = Set.of([yard.ground.area_at(random_yards.spot(edit rng))])
  gates = seal(yard.ground, yard.layout.gates, every_latch(yard), core, patience)
  _ = Yard(Layout { ..yard.layout, gates, groups: [] })
}

test "favored positions keep the outside out, even with no patience" (seed: u64) {
  var rng = random.new(seed)
  yard = random_yards.block(edit rng, 12)
  (ground, gates, allowed) = (yard.ground, yard.layout.gates, every_latch(yard))
  core = Set.of([ground.area_at(random_yards.spot(edit rng))])
  sealed = seal(ground, gates, allowed, core)
  if enclosed_size(ground, sealed, core) is none { return }
  favored = Set.of(allowed.keys().filter(latch => latch.is_set(sealed)))
  expect enclosed_size(ground, seal(ground, gates, allowed, core, 0, favored), core) is not none
}
