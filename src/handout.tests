import ./app { App }
import ./group { Group }
import ./layout { Layout }
import ./manager
import ./random_yards
import ./sample
import ./screens { keys_to_plan, press_keys, type_keys }
import ./sketches { feet, southeast_pen }

fn written(layout: Layout, mover: Size, destination: Point) -> Text {
  yard = Yard(layout)
  text(yard, Directions(yard, Plan(yard, mover, destination)))
}

test "a written plan has the move, the warning, and then the headings and lines" {
  expect written(sketches.named_sample(), 0, southeast_pen) == sketches.plan_for_a
  expect written(sketches.named_sample(), 2, southeast_pen) == sketches.plan_for_c
}

test "a way out of the yard is written in capitals" {
  var layout = sketches.two_alleys()
  layout.add_group(feet(44, 36), 20)
  expect written(layout, 0, feet(76, 8)) == """
    Move A, 20 head, from 12,8 to 76,8
    THEY COULD LEAVE THE YARD
    Hold them back, and set:
    Gate 1: swing open
    Gate 3: keep north
    Gate 5: keep west
    WAY OUT OF THE YARD at 48,0
    Gate 2: swing open
    Gate 4: keep north
    Once they're all in:
    Gate 2: latch south at 64,16

    """
}

test "the gates are shut out of walking order where that would let the group out of the yard" {
  expect written(sketches.pen_with_two_gaps(), 0, feet(44, 52)) == """
    Move A, 20 head, from 16,12 to 44,52
    Watch 2 side alleys.
    Hold them back, and set:
    Gate 1: swing open
    40 ft side alley at 32,32
    Gate 2: keep north
    44 ft side alley at 64,36
    Gate 3: latch north at 76,28
    Once they're all in:
    Gate 3: latch west at 64,40
    Gate 2: latch east at 16,40

    """
}

test "if no order is safe, the way out comes right after the line that opens it" {
  expect written(sketches.alley_with_open_ends(), 0, feet(44, 52)) == """
    Move A, 20 head, from 16,12 to 44,52
    THEY COULD LEAVE THE YARD
    Hold them back, and set:
    Gate 1: swing open
    40 ft side alley at 32,32
    Gate 2: keep north
    44 ft side alley at 64,36
    Gate 3: keep north
    Once they're all in:
    Gate 2: latch east at 16,40
    WAY OUT OF THE YARD at 4,32
    Gate 3: latch west at 64,40

    """
}

test "a space with no name goes by the group's letter, or by the spot that was chosen" {
  expect written(sample.layout(), 0, feet(72, 56))
    .starts_with("Move A, 42 head, from 16,12 to 72,56\n")
}

test "the old space is called by all of its names, and nothing is said of its limit" {
  // A's gate and Sick's stand open.
  var layout = sketches.named_sample()
  for at in [0, 1] { layout.gates[at] = layout.gates[at].opened() }
  for at in [0, 1] { layout.pens[at].limit = 1 }
  expect written(layout, 0, southeast_pen)
    .starts_with("Move A, 42 head, from pen 12/Sick to pen SE\n")
}

test "so is the new space, and a long line isn't wrapped" {
  var layout = sketches.shared_gate()
  layout.pens = [
    Pen { name: "North-corner", spot: feet(64, 8) },
    Pen { name: "East-feeders", spot: feet(64, 24) },
  ]
  expect written(layout, 0, feet(64, 8)) == """
    Move A, 20 head, from 12,12 to pen North-corner/East-feeders
    No side alley is left open.
    Hold them back, and set:
    Gate 1 (pen North-corner/East-feeders): latch east at 52,16
    Once they're all in pen North-corner/East-feeders:
    Gate 1 (pen North-corner/East-feeders): latch north at 40,4

    """
}

test "any group's plan is known for one" (number: u32, head: Head) {
  var layout = sample.layout()
  layout.groups[0] = Group { ..layout.groups[0], number: 4 + Int(number), head }
  expect starts_as_plan(written(layout, 0, southeast_pen))
}

test "a plan's start is the whole of its first words, from the first byte on" {
  start = "Move A, 7 head, from"
  expect starts_as_plan(start + each("", " pen 12", "\n", "\r\n"))
  for at in 0..start.size {
    expect not starts_as_plan(start[..at])
    expect not starts_as_plan(start[..at] + start[at + 1..] + " pen 12")
  }

  for at in 0..=start.size {
    for stray in ["a", "-", "+", ","] {
      expect not starts_as_plan(start[..at] + stray + start[at..] + " pen 12")
    }
  }

  expect not starts_as_plan(each("\n", " ", "Notes\n") + start)
  expect not starts_as_plan("Move {each("the hay", "A\nB", "12")}, 7 head, from pen 12")
  expect not starts_as_plan("Move A, {each("0", "07", "many", "7\n", "1000000")} head, from pen 12")
}

// The screen wraps its lines, and rules off the warning.
fn letters(words: Str) -> Text { words.replace("─", "").replace("\n", "").replace(" ", "") }

test "a written plan says what the screen does, in the same order" {
  set_time_limit(120s)
  var plans = List<Text>()
  for seed in 0..500 {
    kinds: List<random_yards.Kind> = [:maze(4), :tangle, :leaky, :block(12)]
    var (plain, destination, rng) = random_yards.pick_move(seed, kinds) else continue
    var app = App(if seed % 3 == 0 { random_yards.with_names(plain, edit rng) } else { plain })
    listed = manager.read_sidebar(type_keys(edit app, "", (60, 20)))
    press_keys(edit app, keys_to_plan(app.yard.layout, destination))
    :reviewing(directions, _) = copy app.mode else continue
    on_paper = text(app.yard, directions)
    (summary, some(rest)) = on_paper.cut('\n') else panic("it has only one line")
    expect letters(rest) == letters(manager.read_sidebar(type_keys(edit app, "", (60, 120))))
    expect on_paper.ends_with("\n") and not on_paper.contains("\n\n")

    [_, name, head, "head,", "from", ..] = summary.words().list() else panic("it's no summary")
    from = summary.cut_text(" from ").1?.cut_text(" to ").0 else panic("it has no old space")
    place = if from.starts_with("pen ") { "in {from}" } else { "at {from}" }
    expect letters(listed).contains(letters("{name.replace(",", ":")} {head} head {place}"))
    plans.push(on_paper)
  }

  for phrase in ["from pen", "to pen", "/", "first unlatch", "WAY OUT", "Watch", "No side"] {
    expect plans.any(on_paper => on_paper.contains(phrase))
  }
}
