import ./helpers { line }
import ./pen { Pen }
import ./sample
import ./sketches { feet }

fn refusal(change: fn(edit Layout)) -> Text { refusal_in(sample.layout(), change) }

fn refusal_in(take layout: Layout, change: fn(edit Layout)) -> Text {
  change(edit layout)
  _ = Yard(layout) catch problem { return "{problem}" }
  "accepted"
}

fn refusal_of_group_at(spot: Point) -> Text { refusal((edit layout) => layout.add_group(spot, 9)) }

test "a new group needs an enclosed space of its own" {
  expect refusal_of_group_at(feet(44, 12)) == "accepted"
  expect refusal_of_group_at(feet(8, 8)) == "Groups A and D would meet."
  expect refusal_of_group_at(feet(120, 12)) == "Group D wouldn't be fenced in."
  expect refusal_of_group_at(each(feet(36, 24), feet(44, 24))).starts_with("Group D would be on")
}

test "no edit joins two groups, or lets one out" {
  expect refusal((edit layout) => layout.cut(Line(feet(8, 4), feet(12, 4))))
    == "Group A wouldn't be fenced in."
  expect refusal((edit layout) => {
    layout.cut(Line(feet(32, 8), feet(32, 12)))
    layout.cut(Line(feet(60, 8), feet(60, 12)))
  }) == "Groups A and C would meet."
}

test "no two gates or groups go by the same name" {
  expect refusal((edit layout) => layout.gates.push(layout.gates[0].opened()))
    == "Two gates have the number 1."
  expect refusal((edit layout) => layout.groups[1].number = 1) == "Two groups have the name A."
}

test "a gate can't be swung by hand if that would join two groups" {
  expect Yard(sample.layout()).swung(0).swung(3) fails :groups_meet(_, _)
}

test "nor if they'd only meet while it swings" {
  // The gate divides a box in two, from either of two posts on the far side.
  var layout = Layout {
    fences: [line(0, 0, 8, 0), line(8, 0, 8, 3), line(8, 3, 0, 3), line(0, 3, 0, 0)],
    extra_posts: [Point(3, 3), Point(5, 3)],
    gates: [Gate(1, Point(4, 0), 13, Point(3, 3))],
  }

  layout.add_group(Point(1, 1), 5)
  layout.add_group(Point(7, 1), 5)
  expect Yard(layout).latch_posts[0].size == 2
  expect Yard(layout).swung(0) fails :groups_meet(_, _)
}

test "a gate swung by hand passes over a gap that another gate is in" {
  var layout = sample.layout()
  _ = layout.groups.remove(1)
  layout.gates[3] = layout.gates[3].latched_to(feet(12, 24))
  expect Yard(layout).latch_posts[0].has(feet(12, 36))
  expect Yard(layout).swung(0).layout.gates[0] == layout.gates[0].opened()
}

test "a gate that keeps two groups apart can't be deleted" {
  expect refusal((edit layout) => layout.remove_at(feet(16, 24))) == "accepted"
  expect refusal((edit layout) => {
    layout.remove_at(feet(16, 24))
    layout.remove_at(feet(16, 36))
  }) == "Groups A and B would meet."
}

fn named_refusal(change: fn(edit Layout)) -> Text { refusal_in(sketches.named_sample(), change) }

const between_12_and_sick = Line(feet(32, 8), feet(32, 20))
const east_of_se = Line(feet(88, 44), feet(88, 56))

test "no edit joins two named pens, opens one to the outside or draws a line over a name" {
  expect named_refusal((edit layout) => layout.cut(between_12_and_sick))
    == "Pens 12 and Sick would be one pen."
  expect named_refusal((edit layout) => layout.cut(east_of_se)) == "Pen SE wouldn't be fenced in."
  expect named_refusal((edit layout) => layout.add_fence(Line(feet(36, 12), feet(52, 12))))
    == "Pen Sick's name would be on a fence or a gate."
}

test "a name can't be where a gate could latch, even if the gate is elsewhere" {
  expect named_refusal((edit layout) => {
    sketches.hang_gate(edit layout, (44, 8), (56, 8))
    layout.add_post(feet(44, 20))
  }) == "Pen Sick's name would be on a fence or a gate."
}

test "an open gate joins no pens, but deleting it may" {
  var layout = sketches.named_sample()
  layout.pens.push(Pen { name: "Alley", spot: feet(32, 32) })
  expect refusal_in(layout, (edit draft) => draft.gates[1] = draft.gates[1].opened()) == "accepted"
  expect refusal_in(layout, (edit draft) => draft.remove_at(feet(48, 24)))
    == "Pens Sick and Alley would be one pen."
}

test "a group's refusal comes before a name's" {
  expect named_refusal((edit layout) => layout.cut(Line(feet(8, 4), feet(48, 4))))
    == "Group A wouldn't be fenced in."
}

test "the refusal is about the oldest name that has a problem" {
  var layout = Layout { ..sketches.named_sample(), groups: [] }

  // Two pens that are both open to the outside aren't one pen.
  expect refusal_in(layout, (edit draft) => draft.cut(Line(feet(8, 4), feet(48, 4))))
    == "Pen 12 wouldn't be fenced in."

  layout.pens.push(Pen { name: "NE", spot: feet(80, 8) })
  layout.cut(between_12_and_sick)
  layout.cut(Line(feet(60, 8), feet(60, 20)))
  layout.cut(east_of_se)
  expect refusal_in(layout, (edit _) => {}) == "Pens 12 and Sick would be one pen."
  expect refusal_in(layout, (edit draft) => draft.pens.reverse())
    == "Pens NE and Sick would be one pen."
  expect refusal_in(layout, (edit draft) => draft.pens.swap(0, 2))
    == "Pen SE wouldn't be fenced in."
}

test "a name on a fence isn't taken for a second name of the pen beside it" {
  expect named_refusal((edit layout) => layout.pens[3].spot = feet(32, 12))
    == "Pen Bulls's name would be on a fence or a gate."
}

test "a divided pen's name stays with the part that has its spot" {
  var layout = sketches.named_sample()
  layout.add_fence(Line(feet(20, 4), feet(32, 16)))
  yard = Yard(layout)
  expect yard.pen_areas[0] == yard.ground.area_at(feet(8, 8))
  expect yard.pen_areas[0] != yard.ground.area_at(feet(28, 8))
}
