// What the screen says of a plan, and whether a manager could follow that.
import ./app { App }
import ./gate { Gate, latched_lines }
import ./geometry { Line, Point }
import ./layout { Layout }
import ./manager
import ./random_yards
import ./rings
import ./screens {
  escape, keys_to_plan, plan_move, practice_yard, press_keys, screen_after, sidebar_after,
  type_keys,
}
import ./sketches { far_outside, feet }
import ./yard { Yard }

test "a plan shows the gates, the way and the side alley, and changes nothing yet" {
  var app = App(Yard(practice_yard))
  screen = type_keys(edit app, plan_move)
  expect screen.contains("Gate 1: latch south") and screen.contains("Once they're all in:")
  expect screen.contains("→ → →")
    and screen.contains("░░")
    and screen.contains("Watch 1 side alley.")
  expect app.yard.layout == practice_yard
}

test "the cursor follows the plan's items, and Esc goes back to the destination" {
  expect screen_after(practice_yard, "{plan_move}j").contains("at 12,36 ft")
  expect screen_after(practice_yard, "{plan_move}JJJ").contains("at 80,36 ft")
  expect screen_after(practice_yard, "{plan_move}{escape}").contains("at 68,48 ft")
}

test "a move keeps the head counts, and can be undone" {
  screen = screen_after(practice_yard, "{plan_move}\r")
  expect screen.contains("A: 42 head at 68,48") and screen.contains("137 head in 3 groups")
  expect screen_after(practice_yard, "{plan_move}\ru").contains("A: 42 head at 16,12")
}

test "a move that isn't offered says why" {
  expect screen_after(practice_yard, "mJJ\r").contains("Group B is there.")
  expect screen_after(practice_yard, "Jm").contains("among some cattle")
}

test "a way out of the yard is warned of in capitals, at the top and where it's passed" {
  var layout = copy practice_yard
  layout.cut(Line(feet(40, 68), feet(48, 68)))
  layout.gates.push(Gate(7, feet(44, 68), 4, feet(48, 68)))
  words = sidebar_after(layout, plan_move)
  expect words.starts_with("THEY COULD LEAVE THE YARD") and not words.contains("side alley")
  expect words.contains("Gate 4: keep east WAY OUT OF THE YARD at 44,40 Gate")
}

test "a gate that's already open and out of the way is left open" {
  var layout = copy practice_yard
  layout.groups[0].spot = feet(44, 12)
  for at in [0, 1] { layout.gates[at] = layout.gates[at].opened() }
  expect sidebar_after(layout, plan_move).contains("Gate 2: leave open")
}

// Plans a move by the keys, and has the manager make it. Returns what he read, if it was offered.
fn follow_on_screen(yard: Yard, destination: Point) -> Text? {
  var app = App(yard)
  press_keys(edit app, keys_to_plan(app.yard.layout, destination))
  :reviewing(directions, _) = copy app.mode else return none
  words = manager.read_sidebar(type_keys(edit app, "", (60, 70)))
  (warning, some(orders)) = words.cut_text("Hold them back, and set:") else panic("no heading")
  (for_drive, for_shutting) = orders.cut_text("Once they're all in:")

  during = manager.follow(yard.layout.gates, for_drive)
  after = manager.follow(during, for_shutting else "")
  expect during == directions.plan.during and after == directions.plan.after
  press_keys(edit app, "\r")
  expect app.yard.layout.gates == after and app.yard.group_at(destination) == 0

  walls = yard.layout.fences + latched_lines(during)
  can_escape = not rings.are_divided(walls, destination, far_outside)
  can_escape_later = for_shutting?.contains("WAY OUT OF THE YARD") == true
  expect warning.contains("THEY COULD LEAVE THE YARD") == (can_escape or can_escape_later)
  expect for_drive.contains("WAY OUT OF THE YARD") == can_escape

  alleys = directions.side_alleys
  if not can_escape and not can_escape_later {
    expect warning.contains(
      if alleys.is_empty() {
        "No side alley is left open."
      } else {
        "Watch {alleys.size} side alley"
      }
    )
  }

  expect for_drive.count("side alley") + for_drive.count("WAY OUT") == alleys.size
  for alley in alleys {
    kind = if alley.leads_outside { "YARD" } else { "{alley.feet} ft side alley" }
    expect for_drive.contains(" {kind} at {alley.place}")
  }

  words
}

test "a manager who does just what the screen says ends up with the gates that were checked" {
  set_time_limit(120s)
  var plans = List<Text>()
  for seed in 0..1000 {
    var kinds: List<random_yards.Kind> = [:maze(4), :closed_maze([3, 4, 5, 4]), :tangle]
    kinds.grow_by(5, :block(8 + seed % 6))
    (yard, destination, _) = random_yards.pick_move(seed, kinds) else continue
    plans.push(follow_on_screen(yard, destination) else continue)
  }

  // Each thing that a plan can say has to come up.
  for phrase in [
    "leave open", "swing open", "keep", "first unlatch", "southeast", "WAY OUT", "Watch", "No side",
  ] {
    expect plans.any(words => words.contains(phrase))
  }
}

fn offered_words(layout: Layout, destination: Point) -> Text {
  follow_on_screen(Yard(layout), destination) else panic("the move isn't offered")
}

test "a gate that's in the way of shutting the group in is unlatched first" {
  words = offered_words(sketches.gates_that_change_places(), feet(28, 16))
  expect words.contains("Once they're all in: Gate 1: latch north at 24,12 (first unlatch gate 3)")
}

test "a gate that's in the way of two others is named for both" {
  words = offered_words(sketches.gate_across_two_others(), feet(20, 12))
  expect words.count("(first unlatch gate 3)") == 2
}

test "a longer alley is taken where the short one has a way out of the yard" {
  words = offered_words(sketches.two_alleys(), feet(76, 8))
  expect words.starts_with("No side alley is left open.")
  for order in ["1: keep south", "2: keep south", "3: swing open", "4: swing open"] {
    expect words.contains("Gate {order}")
  }
}

test "the way out is warned of where a group waits in the other alley" {
  var layout = sketches.two_alleys()
  layout.add_group(feet(44, 36), 20)
  words = offered_words(layout, feet(76, 8))
  expect words.starts_with("THEY COULD LEAVE THE YARD")
  expect words.contains("WAY OUT OF THE YARD at 48,0")
  for order in ["1: swing open", "2: swing open", "3: keep north", "4: keep north"] {
    expect words.contains("Gate {order}")
  }
}

test "a way out that opens as the group is shut in is warned of, and the move can still be made" {
  layout = sketches.alley_with_open_ends()
  planned = keys_to_plan(layout, feet(44, 52))
  words = sidebar_after(layout, planned)
  expect words.starts_with("THEY COULD LEAVE THE YARD")
    and words.ends_with(
      "Gate 3: keep north Once they're all in: Gate 2: latch east at 16,40 "
        + "WAY OUT OF THE YARD at 4,32 Gate 3: latch west at 64,40"
    )
  expect screen_after(layout, "{planned}\r").contains("Moved group A, all 20 head.")

  // On that line, the cursor is in the gap, and the map has gate 2 shut and gate 3 still to go.
  screen = screen_after(layout, "{planned}Jj")
  expect screen.contains("at 4,32 ft") and screen.contains("●═2═══o") and not screen.contains("3═●")
}

test "an empty pen that the route crosses is a side alley" {
  words = offered_words(sketches.alley_with_bay(24, 104, 84), feet(116, 8))
  expect words.starts_with("Watch 1 side alley.") and words.contains(" 72 ft side alley")
}

test "so is a wide bay, which is listed where it's passed" {
  words = offered_words(sketches.alley_with_bay(44, 84, 52), feet(116, 8))
  expect words.starts_with("Watch 1 side alley.")
  expect words.contains("Gate 1: swing open 40 ft side alley at 64,36 Gate 2: swing open")
}

test "a bay isn't listed unless an animal could get more than 24 ft from the route" {
  words = offered_words(sketches.alley_with_bay(44, 84, each(28, 36)), feet(116, 8))
  expect words.starts_with("No side alley is left open.")
  expect offered_words(sketches.alley_with_bay(44, 84, 40), feet(116, 8)).contains(" 28 ft side")
}

// Moves a new group. Returns the warning, and the lines up to the last that's for the drive.
fn drive_words(take layout: Layout, from: Point, to: Point) -> Text {
  layout.add_group(from, 20)
  (for_drive, _) = offered_words(layout, to).cut_text(" Once they're all in:")
  for_drive.replace("─", "").replace(" Hold them back, and set: ", "")
}

test "each end of an alley that the route turns into and out of has its own line" {
  layout = sketches.alley_with_pens((16, 132), [40, 92])
  expect drive_words(layout, feet(40, 44), feet(40, 96))
    == "Watch 2 side alleys. Gate 1: swing open 44 ft side alley at 12,32 "
      + "36 ft side alley at 12,108 Gate 2: swing open"
  expect drive_words(layout, feet(40, 96), feet(40, 44))
    == "Watch 2 side alleys. Gate 2: swing open 36 ft side alley at 12,108 "
      + "44 ft side alley at 12,32 Gate 1: swing open"
}

test "a dead end between those two is listed between them" {
  var layout = sketches.alley_with_pens((16, 132), [40, 92])
  layout.cut(Line(feet(16, 64), feet(16, 76)))
  sketches.run_fence(edit layout, [(16, 64), (76, 64), (76, 76), (16, 76)])
  expect drive_words(layout, feet(40, 44), feet(40, 96))
    == "Watch 3 side alleys. Gate 1: swing open 44 ft side alley at 12,32 "
      + "64 ft side alley at 20,68 36 ft side alley at 12,108 Gate 2: swing open"
}

test "both ends are listed when the gates are close together" {
  expect drive_words(sketches.alley_with_pens((16, 132), [40, 56]), feet(40, 44), feet(40, 60))
    == "Watch 2 side alleys. Gate 1: swing open 44 ft side alley at 12,32 "
      + "72 ft side alley at 12,72 Gate 2: swing open"
}

test "both ends of a 24 ft alley are listed" {
  expect drive_words(sketches.alley_with_pens((28, 200), [60, 112]), feet(52, 64), feet(52, 116))
    == "Watch 2 side alleys. Gate 1: swing open 76 ft side alley at 24,40 "
      + "96 ft side alley at 24,140 Gate 2: swing open"
}

test "two corners with a fence between them each have a line with a place in that corner" {
  var layout = Layout {}
  sketches.run_fence(edit layout, [(36, 48), (24, 60), (12, 48), (60, 0), (120, 60), (60, 120)])
  sketches.run_fence(edit layout, [(60, 120), (24, 84), (48, 60), (36, 48)])
  sketches.run_fence(edit layout, [(72, 36), (48, 60), (72, 84)])
  sketches.hang_gate(edit layout, (36, 48), (24, 36))
  sketches.hang_gate(edit layout, (72, 84), (84, 96))
  words = drive_words(layout, feet(24, 48), feet(48, 84))
  expect words.starts_with("Watch 3 side alleys.") and words.contains("40 ft side alley at 104,60")
  for place in ["48,56", "52,60"] { expect words.count("28 ft side alley at {place}") == 1 }
}

test "far ground is shaded, even a strip so thin that its fence is drawn over it" {
  var layout = Layout {}
  back: List<(Int, Int)> = each([(44, 8), (84, 8)], [(44, 20), (84, 8)], [(44, 8), (84, 20)])
  front: List<(Int, Int)> = [(84, 32), (124, 32), (124, 44), (4, 44), (4, 32), (44, 32), back[0]]
  sketches.run_fence(edit layout, back + front)
  for east in [24, 104] { sketches.hang_gate(edit layout, (east, 32), (east, 44)) }
  layout.add_group(feet(12, 36), 20)

  screen = screen_after(layout, keys_to_plan(layout, feet(116, 36)), (100, 24))
  expect screen.contains("28 ft side alley") and screen.contains("░")
}

test "a move through a gap of 14 inches is refused, and one of nearly 4 ft is offered" {
  layout = sketches.funnel(40)
  expect screen_after(layout, keys_to_plan(layout, feet(96, 24)))
    .contains("The gap at 40,20 is too narrow for cattle.")
  expect offered_words(sketches.funnel(36), feet(96, 24)).contains("Gate 2: swing open")
}

test "a group's space reaches through a gap that's too narrow for a route" {
  var layout = sketches.funnel(40)
  layout.add_group(feet(72, 24), 20)
  expect screen_after(layout, keys_to_plan(layout, feet(28, 16))).contains("Group B is there.")

  layout.add_group(feet(28, 16), 20)
  expect Yard(layout) fails :groups_meet(_, _)
}
