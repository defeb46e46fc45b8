import random
import sim
import system { FakeDisk }
import ./geometry { Point }
import ./random_yards
import ./sample
import ./sketches

with Fs, Disk, FileInfo, FileControl = FakeDisk.new()

fn stored() -> Layout { open("yard.json").1.layout }

test "a yard reads back as it was saved" {
  var rng = random.new(u64(each(0..20)))
  layout = random_yards.block(edit rng, 8).layout
  var (file, _) = open("yard.json")
  file.save(layout)
  expect stored() == layout
}

test "so do its names and limits, in their order" {
  var (file, _) = open("yard.json")
  file.save(sketches.named_sample())
  expect stored() == sketches.named_sample()
}

test "a file from before pens had names still opens" {
  io.save("yard.json", `{"fences":[],"extra_posts":[{"x":2,"y":2}],"gates":[],"groups":[]}`)
  expect stored() == Layout { extra_posts: [Point(2, 2)] }
}

test "of two programs with one yard open, the second doesn't overwrite the first" {
  var (first, _) = open("yard.json")
  var (second, _) = open("yard.json")
  first.save(sample.layout())

  // The program keeps trying for as long as it runs.
  for _ in 0..3 {
    expect second.save(Layout {}) fails io.Error { reason: :changed, .. }
  }

  expect stored() == sample.layout()
}

test "after crashes, disk faults and a power cut, the file has the old yard or the new" {
  var (original, _) = open("yard.json")
  original.save(sample.layout())
  var changed = sample.layout()
  changed.add_post(Point(30, 30))

  simulate(() => sim.with_crashes(() => {
    var (file, _) = open("yard.json") catch _ { return }
    file.save(changed) catch _ {}
  }))

  Disk.restart(Sim.below(9))
  expect stored() == sample.layout() or stored() == changed
}

test "a save that failed can be tried again" {
  var (file, _) = open("yard.json")
  simulate(() => {
    file.save(sample.layout()) catch _ {}
  })

  file.save(sample.layout())
  expect stored() == sample.layout()
}
