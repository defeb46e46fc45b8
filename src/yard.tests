import ./helpers { line }
import ./sample

fn refusal(change: fn(edit Layout)) -> Text {
  var layout = sample.layout()
  change(edit layout)
  _ = Yard(layout) catch problem { return "{problem}" }
  "accepted"
}

fn refusal_of_group_at(spot: Point) -> Text { refusal((edit layout) => layout.add_group(spot, 9)) }

test "a new group needs an enclosed space of its own" {
  expect refusal_of_group_at(Point(11, 3)) == "accepted"
  expect refusal_of_group_at(Point(2, 2)) == "Groups A and D would meet."
  expect refusal_of_group_at(Point(30, 3)) == "Group D wouldn't be fenced in."
  expect refusal_of_group_at(each(Point(9, 6), Point(11, 6))).starts_with("Group D would be on")
}

test "no edit joins two groups, or lets one out" {
  expect refusal((edit layout) => layout.cut(line(2, 1, 3, 1))) == "Group A wouldn't be fenced in."
  expect refusal((edit layout) => {
    layout.cut(line(8, 2, 8, 3))
    layout.cut(line(15, 2, 15, 3))
  }) == "Groups A and C would meet."
}

test "no two gates or groups go by the same name" {
  expect refusal((edit layout) => layout.gates.push(layout.gates[0].opened()))
    == "Two gates have the number 1."
  expect refusal((edit layout) => layout.groups[1].number = 1) == "Two groups have the name A."
}

test "a gate can't be swung by hand if that would join two groups" {
  expect Yard(sample.layout()).swung(0).swung(3) fails :groups_meet(_, _)
}

test "nor if they'd only meet while it swings" {
  // The gate divides a box in two, from either of two posts on the far side.
  var layout = Layout {
    fences: [line(0, 0, 8, 0), line(8, 0, 8, 3), line(8, 3, 0, 3), line(0, 3, 0, 0)],
    extra_posts: [Point(3, 3), Point(5, 3)],
    gates: [Gate(1, Point(4, 0), 13, Point(3, 3))],
  }

  layout.add_group(Point(1, 1), 5)
  layout.add_group(Point(7, 1), 5)
  expect Yard(layout).latch_posts[0].size == 2
  expect Yard(layout).swung(0) fails :groups_meet(_, _)
}

test "a gate swung by hand passes over a gap that another gate is in" {
  var layout = sample.layout()
  _ = layout.groups.remove(1)
  layout.gates[3] = layout.gates[3].latched_to(Point(3, 6))
  expect Yard(layout).latch_posts[0].has(Point(3, 9))
  expect Yard(layout).swung(0).layout.gates[0] == layout.gates[0].opened()
}

test "a gate that keeps two groups apart can't be deleted" {
  expect refusal((edit layout) => layout.remove_at(Point(4, 6))) == "accepted"
  expect refusal((edit layout) => {
    layout.remove_at(Point(4, 6))
    layout.remove_at(Point(4, 9))
  }) == "Groups A and B would meet."
}
