import file_details
import sim
import system { FakeDisk }
import tasks
import ./sample
import ./sketches { plan_for_a, plan_for_c }
import ./yard_file

with Fs, Disk, FileInfo, FileControl = FakeDisk.new()

fn save_yard(path: Path) {
  var (file, _) = yard_file.open(path)
  file.save(sample.layout())
}

test "the plan takes the yard's name, with its last ending changed or one added" {
  expect beside("north.json").path.display() == "north.txt"
  expect beside("north").path.display() == "north.txt"
  expect beside(".north").path.display() == ".north.txt"
  expect beside("lots/east.2027.json").path.display() == "lots/east.2027.txt"
  expect beside("lots.old/north").path.display() == "lots.old/north.txt"
  expect beside("/lots/east.2027.json").name() == "east.2027.txt"
  expect beside("lots/..") fails io.Error { reason: :invalid, .. }
}

test "a plan replaces all of an earlier one" {
  io.save("north.txt", each("", plan_for_a))
  beside("north.json").write(plan_for_c)
  expect io.read_text("north.txt") == plan_for_c
}

test "other text isn't taken for a plan, or for a yard" {
  io.save("north.txt", each("\n", "a much longer plan\n", "42", "[]", "null", "\{ hay }"))
  expect beside("north.json").write(plan_for_c) fails NotAPlan { name: "north.txt" }
}

// Tries to write a plan over these contents, which may be behind a link. Returns what they then
// are.
fn written_over(contents: [u8], is_linked: Bool) -> List<u8> {
  if is_linked { file_details.make_symlink("kept", "north.txt") }
  path: Path = if is_linked { "kept" } else { "north.txt" }
  io.save(path, contents)
  beside("north.json").write(plan_for_a) catch _ {}
  expect io.read("north.txt") == io.read(path)
  io.read(path)
}

test "a file with anything above a plan, or with no plan, is left as it was" (
  above: List<u8>,
  has_plan: Bool,
  is_linked: Bool,
) {
  // What may follow this word is tried in handout.tests.
  if above.starts_with("Move ") { return }
  contents = concat([above, if has_plan { plan_for_c } else { "" }])
  expected = if above.is_empty() { copy plan_for_a.bytes } else { copy contents }
  expect written_over(contents, is_linked) == expected
}

test "whatever has been added below a plan's first line is replaced with it" (
  below: List<u8>,
  is_linked: Bool,
) {
  expect written_over(concat([plan_for_c.cut('\n').0, "\n", below]), is_linked) == plan_for_a.bytes
}

test "a yard that's cut short anywhere is left as it was" {
  yard = json.encode(sample.layout())
  for size in 1..yard.size {
    expect written_over(yard[..size], false) == yard.bytes[..size]
  }
}

test "a yard that's kept as a .txt file isn't replaced by its own plan, or by another's" {
  save_yard("north.txt")
  file = if each(true, false) { beside("north.txt") } else { beside("north.json") }
  expect file.write("plan\n") fails YardInTheWay { name: "north.txt" }
  expect yard_file.open("north.txt").1.layout == sample.layout()
}

test "nor is a yard that a later version saved" {
  io.save("north.txt", `{"fences":[],"troughs":[]}`)
  expect beside("north.json").write("plan\n") fails YardInTheWay { .. }
}

test "nor does a plan take the place of a yard that has yet to be saved" {
  expect beside("./north.txt").write("plan\n") fails YardInTheWay { .. }
  expect not io.exists("north.txt")
}

test "nor does it follow a link to a yard" {
  save_yard("south.json")
  file_details.make_symlink("south.json", "north.txt")
  expect beside("north.json").write("plan\n") fails YardInTheWay { .. }
  expect yard_file.open("south.json").1.layout == sample.layout()
}

test "the yard's own file is left alone, whatever someone else has put in it" {
  io.save("north.json", "half edited")
  file_details.make_symlink("north.json", "north.txt")
  expect beside("north.json").write("plan\n") fails YardInTheWay { .. }
  expect io.read_text("north.json") == "half edited"
}

test "after crashes, disk faults and a power cut, the file has the old plan or the new" {
  beside("north.json").write(plan_for_a)
  simulate(() => sim.with_crashes(() => {
    beside("north.json").write(plan_for_c) catch _ {}
  }))

  Disk.restart(Sim.below(9))
  kept = io.read_text("north.txt")
  expect kept == plan_for_a or kept == plan_for_c
}

test "of two plans that are written at once, the file has one whole that wasn't refused" {
  plans: List<Text> = [plan_for_a, plan_for_c]
  written = tasks.map(plans, plan => {
    beside("north.json").write(plan) catch _ { return "" }
    copy plan
  })

  kept = io.read_text("north.txt")
  expect plans.has(kept) and written.has(kept)
}
