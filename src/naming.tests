// Naming pens and setting their limits, and going to a pen by its name.
import ./app { App }
import ./manager
import ./pen { Pen }
import ./screens {
  clear, escape, go_to, keys_to_plan, named_yard, plan_move, practice_yard, screen_after,
  sidebar_after, type_keys,
}
import ./sketches { feet }
import ./yard { Yard }

test "a group is listed by its pen's name, if that has one" {
  expect sidebar_after(named_yard, "")
    == "137 head in 3 groups A: 42 head in pen 12 B: 60 head in pen Bulls C: 35 head at 72,12"
}

test "a count may be over the limit, and the list says so" {
  expect sidebar_after(named_yard, "c55\r").contains("A: 55 head in pen 12 (over 50)")
  expect not sidebar_after(named_yard, "c50\r").contains("over")
  expect sidebar_after(named_yard, "LLc11\r").contains("D: 11 head in pen Sick (over 10)")
}

test "a gate swung by hand gives a space all the names in it, and the sum of their limits" {
  // This opens A's pen to the alley, and then Sick to that.
  expect sidebar_after(named_yard, "c61\rJkllssLllss")
    .contains("A: 61 head in pen 12/Sick (over 60) B:")
}

test "an edit may put a group over a limit" {
  // The cut joins C's pen, which has no name, to Sick.
  expect sidebar_after(named_yard, "LLlllxjj\r").contains("C: 35 head in pen Sick (over 10)")
}

const plan_to_se = "Hold them back, and set: Gate 1 (pen 12): latch south at 12,36 "
  + "Gate 4 (pen Bulls): keep east 36 ft side alley at 44,40 Gate 6 (pen Bulls): keep south "
  + "Gate 2 (pen Sick): keep west Gate 3: keep west Gate 5 (pen SE): latch north at 80,24 "
  + "Once they're all in pen SE: Gate 5 (pen SE): latch west at 68,36"

test "a plan names each gate's pens, and the pen where the group ends up" {
  words = sidebar_after(named_yard, plan_move)
  expect words.starts_with("Watch 1 side alley.") and words.ends_with(plan_to_se)
  expect screen_after(named_yard, "{plan_move}\r")
    .contains("Moved group A, all 42 head, to pen SE.")
  expect screen_after(practice_yard, "{plan_move}\r").contains("Moved group A, all 42 head.")
}

test "long names wrap, and none is cut short" {
  var layout = sketches.shared_gate()
  layout.pens = [
    Pen { name: "North-corner", spot: feet(64, 8) },
    Pen { name: "East-feeders", spot: feet(64, 24) },
  ]
  both = "pen North-corner/East-feeders"
  planned = keys_to_plan(layout, feet(64, 8))
  expect sidebar_after(layout, planned)
    .ends_with("Once they're all in {both}: Gate 1 ({both}): latch north at 40,4")
  expect screen_after(layout, "{planned}\r").contains("Moved group A, all 20 head, to {both}.")
  expect sidebar_after(layout, "{planned}\r").ends_with("A: 20 head in {both}")
}

fn pens_after(typed: Str) -> List<Pen> {
  var app = App(Yard(named_yard))
  _ = type_keys(edit app, typed)
  app.yard.layout.pens
}

test "n names the pen at the cursor, and then asks for its limit" {
  var app = App(Yard(practice_yard))
  _ = type_keys(edit app, "{go_to(24, 16)}n12\r50\rkLnSick\r10\rLlJjjjjnSE\r42\rHHjjjnBulls\r\r")
  expect app.yard.layout == named_yard and app.mode is :browsing
}

test "a name that's taken is refused, whatever its capitals, and can be corrected" {
  expect screen_after(named_yard, "{go_to(80, 8)}nsick\r")
    .contains("Pen Sick already has that name.")
  expect sidebar_after(named_yard, "{go_to(80, 8)}nsick\r2\r\r").contains("C: 35 head in pen sick2")

  // That holds for a younger pen's name too, but not for the pen's own.
  expect screen_after(named_yard, "n{clear}se\r").contains("Pen SE already has that name.")
  expect pens_after("{go_to(44, 12)}n{clear}SICK\r\r")[1].name == "SICK"
}

test "letters are just letters in a name, and one undo takes the name away" {
  typed = "{go_to(80, 8)}nq hjkl-1\r\r"
  expect sidebar_after(named_yard, typed).contains("C: 35 head in pen qhjkl-1")
  expect screen_after(named_yard, typed).contains("at 80,8 ft")
  expect pens_after("{typed}u") == named_yard.pens
}

test "what a name or a limit can't take is ignored" {
  left = "\x1b[D"
  pens = pens_after("{go_to(80, 8)}nA/é_.\t{left}bcdefghijklmn\r0q h{left}1,234,567\r")
  expect pens[4] == Pen { name: "Abcdefghijkl", spot: feet(80, 8), limit: 123_456 }
  expect screen_after(named_yard, "n\r{clear}0")
    .contains("A limit is 1 to 999,999 head, or blank for none.")
}

test "a limit's seventh digit is refused aloud, and Space and the cursor's letters do nothing" {
  var app = App(Yard(practice_yard))
  expect type_keys(edit app, "nX\r1234567")
    .contains("A limit is 1 to 999,999 head, or blank for none.")
  expect type_keys(edit app, " LL").contains("123456_") and app.cursor == feet(8, 8)
  expect manager.read_sidebar(type_keys(edit app, "\rc999999\r"))
    .contains("A: 999999 head in pen X (over 123456)")
}

test "a spot outside the fences or on a line can't be named" {
  expect screen_after(named_yard, "{go_to(96, 12)}n").contains("That's outside the fences.")
  expect screen_after(named_yard, "{each(go_to(32, 12), go_to(52, 28), go_to(4, 12))}n")
    .contains("Pick a spot that's clear of the fences, and of where a gate can latch.")
}

test "a named pen starts filled in, and keeps its spot and its age" {
  expect sidebar_after(named_yard, "n").ends_with(" 12_")
    and sidebar_after(named_yard, "n\r").ends_with(" 50_")
  expect sidebar_after(named_yard, "c55\rn\r\x7f5\r").contains("A: 55 head in pen 12 B:")

  var pens = copy named_yard.pens
  pens[0] = Pen { name: "West", spot: feet(24, 16) }
  expect pens_after("n{clear}West\r{clear}\r") == pens
}

test "a limit may be set below the count" {
  expect sidebar_after(named_yard, "n\r{clear}7\r").contains("A: 42 head in pen 12 (over 7)")
}

test "Esc, a blank name for an unnamed pen and the same answers again all change nothing" {
  typed = each("nX{escape}", "nX\r9{escape}", "n{clear}{escape}", "n\r\r", "{go_to(80, 8)}n\r")
  expect screen_after(named_yard, "{typed}u").contains("nothing to undo")
}

test "a blank name removes the name and the limit, and d never does" {
  pens = named_yard.pens
  expect pens_after("n{clear}\r") == pens[1..] and pens_after("n{clear}\ru") == pens
  expect pens_after("{go_to(24, 16)}dd") == pens
}

test "two pens can be joined once one has lost its name" {
  cut = "hhhkxjjj\r"
  expect screen_after(named_yard, "{go_to(44, 12)}{cut}")
    .contains("Pens 12 and Sick would be one pen.")
  expect screen_after(named_yard, "{go_to(44, 12)}n{clear}\r{cut}").contains("│ · · A 42· · · · ·")
  expect sidebar_after(named_yard, "{go_to(44, 12)}n{clear}\r{cut}")
    .contains("A: 42 head in pen 12 B:")
}

test "/ and a name put the cursor on its spot" {
  expect screen_after(named_yard, "/bULLS\r").contains("at 28,60 ft")
  expect screen_after(named_yard, "/s hq\x7f\x7fe\r").contains("at 68,48 ft")
  expect screen_after(named_yard, "c55\rn\r\x7f5\r/12\r").contains("at 24,16 ft")
}

test "a name that no pen has, a blank one or Esc leaves the cursor where it was" {
  expect screen_after(named_yard, "/Nope\r").contains("No pen is named Nope.")
  expect screen_after(named_yard, "/Sic\r").contains("No pen is named Sic.")
  expect screen_after(named_yard, "/{each("Nope\r", "\r", "SE{escape}")}l")
    == screen_after(named_yard, "l")
  expect screen_after(named_yard, "m/{each("Nope\r", "\r", "SE{escape}")}l")
    == screen_after(named_yard, "ml")
}

test "/ plans the move when a destination is being chosen" {
  typed = "/12\rm/se\r"
  expect sidebar_after(named_yard, typed).starts_with("Watch 1 side alley.")
  expect sidebar_after(named_yard, typed).ends_with(plan_to_se)
  expect screen_after(named_yard, "{typed}\r").contains("Moved group A, all 42 head, to pen SE.")
}

test "a destination is refused however it was chosen, and another can then be tried" {
  var app = App(Yard(named_yard))
  expect type_keys(edit app, "{go_to(20, 60)}mLLL\r").contains("Pen SE holds only 42 head.")
  expect app.cursor == feet(80, 60)
  expect type_keys(edit app, "/12\r").contains("Group A is there.")
  expect type_keys(edit app, "/Nope\r").contains("No pen is named Nope.")
  expect type_keys(edit app, "/se\r").contains("Pen SE holds only 42 head.")
  expect app.mode is :choosing(1) and app.yard.layout == named_yard
}

test "two pens that share a gate are named together, and so is their limit" {
  named = "{go_to(64, 8)}nX\r12\rjjjjnY\r8\r"
  (layout, move) = (sketches.shared_gate(), "\tm/X\r")
  expect sidebar_after(layout, "{named}{move}").ends_with(
    "Gate 1 (pen X/Y): latch east at 52,16 Once they're all in pen X/Y: "
      + "Gate 1 (pen X/Y): latch north at 40,4"
  )
  expect screen_after(layout, "{named}n\r\x7f7\r{move}").contains("Pen X/Y holds only 19 head.")
  expect screen_after(layout, "{named}n\r\x7f\r{move}\r").contains("all 20 head, to pen X/Y.")
  expect screen_after(layout, "{named}n\x7f\r{move}").contains("Pen X holds only 12 head.")
}

// Where the cursor is after each of three Tabs, which follow these keys.
fn tab_stops(typed: Str) -> Text {
  var app = App(Yard(named_yard)), stops = List<Text>()
  _ = type_keys(edit app, typed)
  for _ in 0..3 {
    _ = type_keys(edit app, "\t")
    stops.push("{app.cursor}")
  }

  stops.join(" ")
}

const widen_sick = "/sick\rn\r{clear}35\r"
const move_c = "/sick\rLllm"

test "Tab goes round the empty pens that have room, oldest first" {
  expect tab_stops(move_c) == "68,48 68,48 68,48"
  expect not screen_after(named_yard, "{move_c}\t\t").contains("No empty pen")
  expect tab_stops("{widen_sick}{move_c}") == "44,12 68,48 44,12"
  expect tab_stops("/sick\rn\r{clear}34\r{move_c}") == "68,48 68,48 68,48"

  // A pen with no limit has room for any group.
  expect tab_stops("/sick\rn\r{clear}\r/bulls\rm") == "44,12 44,12 44,12"
}

test "Tab starts after the cursor's pen, unless the cursor is on a line" {
  expect tab_stops("{widen_sick}{move_c}Hh") == "68,48 44,12 68,48"
  expect tab_stops("{widen_sick}{move_c}HH") == "44,12 68,48 44,12"
}

test "Tab passes over a pen that a group can walk to through an open gate" {
  // Sick's gate and C's both stand open.
  expect tab_stops("{widen_sick}jjjllssLllsskkkm") == "68,48 68,48 68,48"
}

test "Tab says so if no empty pen has room" {
  screen = screen_after(named_yard, "/bulls\rm\t")
  expect screen.contains("No empty pen has room for them.") and screen.contains("at 28,60 ft")
  expect screen_after(practice_yard, "m\t").contains("No empty pen has room for them.")
}
