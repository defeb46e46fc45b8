import random
import ./layout { Layout }
import ./random_yards
import ./rings
import ./screens { practice_yard, press_keys, screen_after, type_keys }
import ./sketches { feet }

// The map of the field from `corner` on, after these keys.
fn picture(yard: Yard, typed: Str = "", corner: Point = Point(0, 0)) -> Text {
  picture_of(app_after(yard, typed, corner))
}

fn app_after(yard: Yard, typed: Str, corner: Point) -> App {
  var app = App(yard)
  press_keys(edit app, typed)
  app.corner = corner
  app
}

fn picture_of(app: App) -> Text {
  var frame = Frame.new((48, 20))
  draw(edit frame, app)
  frame.text()
}

test "the map shows every name and every group" {
  shown = picture(Yard(sketches.named_sample()))
  for text in ["12", "Sick", "SE", "Bulls", "A 42", "B 60", "C 35"] {
    expect shown.count(text) == 1
  }
}

test "a name makes way for a plan's destination, and then for the group" {
  yard = Yard(sketches.named_sample())
  expect picture(yard, "m/se\r").contains("◎SE")

  rows = picture(yard, "m/se\r\r").lines()
  expect rows[11].char_list()[34..36] == "SE".char_list()
  expect rows[12].char_list()[34..38] == "A 42".char_list()
}

// One pen, from 4,4 to `corner`.
fn lone_pen(corner: (Int, Int), take pen: Pen) -> Layout {
  var layout = Layout { pens: [pen] }
  sketches.fence_box(edit layout, (4, 4), corner)
  layout
}

test "a name is shown if it just fits, and otherwise not at all" {
  spot = feet(12, 8)
  expect picture(Yard(lone_pen((16, 12), Pen { name: "Bulls", spot }))).contains("│Bulls│")
  expect not picture(Yard(lone_pen((16, 12), Pen { name: "Steers", spot }))).contains("S")
}

test "a name doesn't run on from a head count" {
  var layout = lone_pen((36, 12), Pen { name: "12", spot: feet(16, 8) })
  layout.add_group(feet(8, 8), 42)
  expect picture(Yard(layout)).contains("A 42·12")
}

test "a name is shown in the part of its pen that's on the screen" {
  yard = Yard(lone_pen((400, 400), Pen { name: "Pasture", spot: feet(200, 200) }))
  expect picture(yard, corner: each(feet(0, 0), feet(360, 360), feet(112, 180))).contains("Pasture")
  expect not picture(yard, corner: feet(400, 0)).contains("Pasture")
}

test "a fence doesn't cut a head count short on the map" {
  screen = screen_after(practice_yard, "LLljc1200\r")
  expect screen.contains("D: 1200 head at 52,12") and not screen.contains("D 12│")
}

test "a head count is shown if it just fits, and otherwise … is" {
  expect screen_after(practice_yard, "LLljc1200\r").contains("D…")
  expect screen_after(practice_yard, "LLljc1200\rc12\r").contains("D 12│")
}

test "a head count that's on the map is the group's whole count" {
  var whole = 0
  for seed in 0..200 {
    var (yard, rng) = random_yards.pick(seed, [:tangle, :block(8)])
    var layout = copy yard.layout
    for edit group in layout.groups { group.head = [7, 42, 120, 999_999][rng.below(4)] }

    // In the narrower windows, the map's edge runs through the yard.
    var app = App(Yard(layout))
    rows = type_keys(edit app, "", (44 + rng.below(16), 16)).lines()
    for group in layout.groups {
      row = rows[1 + group.spot.y - app.corner.y].char_list()
      after_name = row[min(2 * (group.spot.x - app.corner.x) + 1, row.size)..]
      if after_name is not [' ', '0'..='9', ..] { continue }
      digits = after_name[1..].split_where(char => not char.is_digit()).first() else panic("digits")
      expect digits == "{group.head}".char_list()
      whole += 1
    }
  }

  expect whole > 50
}

test "a latched gate shows its own number, though an open one was last latched in its gap" {
  expect picture(Yard(Layout {}), "llphhg\rsllg\rshhs").contains("●═1═◆")
}

// Two gates face each other across the 12 ft gap from 32,24 to 44,24, and one of them is open.
fn facing_gates(west: Size, east: Size, open: Size) -> Yard {
  (one, other) = (feet(32, 24), feet(44, 24))
  var layout = Layout { gates: [Gate(west, one, 12, other), Gate(east, other, 12, one)] }
  sketches.run_fence(edit layout, [(32, 24), (32, 4), (44, 4), (44, 24)])
  layout.gates = layout.gates.map(gate => if gate.number == open { gate.opened() } else { gate })
  Yard(layout)
}

test "where there's room for only one of two numbers, it's the latched gate's" {
  expect picture(facing_gates(11, 12, open: 12)).contains("●═11══●")
  expect picture(facing_gates(11, 12, open: 11)).contains("●══12═●")
}

test "where there's room for both, each is beside its own hinge" {
  expect picture(facing_gates(1, 2, open: each(1, 2))).contains("●═1═2═●")
}

// Checks a map against the same one without names. Returns how many names it shows.
fn check_names(yard: Yard, named: Str, plain: Str) -> Int {
  walls = yard.layout.fences + latch_lines(yard.layout.gates, yard.latch_posts)
  var shown = 0
  for row, line in named.lines() {
    cells = line.pad_end(48).char_list()
    under = plain.lines()[row].pad_end(48).char_list()
    var column = 0
    while column < cells.size {
      // Where a name covers all of a side alley's shading, the ground beside it is shaded.
      if cells[column] == under[column] or cells[column] == '░' {
        column += 1
        continue
      }

      pen = yard.layout.pens.first_where(pen => {
        cells[column..].first_items(pen.name.size) == pen.name.char_list()
          and not cells[column + pen.name.size].is_digit()
      }) else panic("it's no whole name")

      for at in column..column + pen.name.size {
        expect under[at] is ' ' | '·' | '+' | '░'
        cell = rings.Spot { x: F64(at) / 2.0 + 1e-4, y: F64(row) + 1e-7 }
        expect not rings.are_spots_divided(walls, rings.nudged(pen.spot), cell)
      }

      column += pen.name.size
      shown += 1
    }
  }

  shown
}

test "each name on the map is whole, is in its own pen and covers nothing but ground" {
  set_time_limit(120s)
  var shown = 0, plans = 0
  for seed in 0..300 {
    var (plain, rng) = random_yards.pick(seed, [:tangle, :block(8)])
    var layout = copy random_yards.with_names(plain, edit rng).layout
    for at, edit pen in layout.pens {
      pen = Pen { name: "{Char(u8(at) + 'a')}{"7".repeat(rng.below(4))}", spot: pen.spot }
    }

    yard = Yard(layout)
    for typed in ["", "m{"l".repeat(rng.below(7))}{"j".repeat(rng.below(7))}\r"] {
      unnamed = picture(plain, typed)
      shown += check_names(yard, picture(yard, typed), unnamed)
      if unnamed.contains("◎") { plans += 1 }
    }
  }

  expect shown > 1000 and plans > 20
}

// Each run of digits on a map, with its row and the columns that it takes.
data Figure { text: Text, row: Int, start: Int, end: Int }

fn figures_in(shown: Str) -> List<Figure> {
  var figures = List<Figure>()
  for row, line in shown.lines() {
    for column, char in line.char_list() {
      if not char.is_digit() { continue }
      if figures.last() is not some(last) or (last.row, last.end) != (row, column) {
        figures.push(Figure { text: "", row, start: column, end: column })
      }

      edit figure = figures[figures.size - 1]
      figure.text.push_char(char)
      figure.end += 1
    }
  }

  figures
}

// The point of a gate that's next to its hinge, or the hinge if it has none between its ends.
fn next_to_hinge(gate: Gate) -> Point {
  [_, (x, y), _, ..] = gate.line().dots() else return gate.hinge
  Point(x, y)
}

// A gate's number starts at that point, and runs away from the hinge.
fn figure_for(gate: Gate, corner: Point) -> Figure {
  (text, point) = ("{gate.number}", next_to_hinge(gate))
  start = 2 * (point.x - corner.x) - if point.x < gate.hinge.x { text.size - 1 } else { 0 }
  Figure { row: point.y - corner.y, start, end: start + text.size, text }
}

// Checks the numbers on a map of these gates. Returns how many were left out for another's sake.
fn check_numbers(app: App, shown: Str, has_draft: Bool) -> Int {
  (gates, figures, corner) = (shown_gates(app), figures_in(shown), app.corner)
  numbered = gates.filter(gate => figures.has(figure_for(gate, corner)))

  // Every figure is a whole number or a whole count, in its own place.
  for figure in figures {
    expect numbered.any(gate => figure == figure_for(gate, corner))
      or app.yard.layout.groups.any(group => {
        (figure.start, figure.row) == (2 * (group.spot.x - corner.x) + 2, group.spot.y - corner.y)
          and figure.text == "{group.head}"
      })
  }

  var crowded_out = 0
  for gate in gates {
    (own, point) = (figure_for(gate, corner), next_to_hinge(gate))

    // An open gate's number would pass for that of a latched one, unless they share a gap and show
    // a number each.
    would_mislead = gate.is_open and gates.any(other => {
      dots = other.line().dots()
      not other.is_open
        and dots[1..dots.size - 1].has((point.x, point.y))
        and not (numbered.has(other) and other.line().overlaps(gate.line()))
    })

    is_crowded = numbered.any(other => {
      theirs = figure_for(other, corner)
      (other.is_open, other.number) < (gate.is_open, gate.number)
        and theirs.row == own.row
        and max(theirs.start, own.start) <= min(theirs.end, own.end)
    })

    has_room = own.start >= 0 and own.end <= 48 and 0 <= own.row < 20 and not is_crowded
    if numbered.has(gate) {
      expect has_room and not would_mislead
    } else {
      expect not has_room or would_mislead or has_draft
      if is_crowded { crowded_out += 1 }
    }
  }

  crowded_out
}

// Gives the gates numbers of up to four digits, in no order, and has an open gate face some.
fn with_crowded_gates(yard: Yard, edit rng: random.Rng) -> Yard {
  var layout = copy yard.layout
  for gate in yard.layout.gates {
    if rng.below(3) > 0 { continue }
    var faced = copy layout
    faced.gates.push(Gate(layout.next_gate_number(), gate.post, gate.length, gate.hinge).opened())
    layout = Yard(faced).layout catch _ { continue }
  }

  var numbers = [1, 11, 101, 1001].flat_map(first => List.filled_by(9, at => first + at))
  rng.shuffle(edit numbers)
  for at, edit gate in layout.gates {
    numbered = Gate(numbers[at], gate.hinge, gate.length, gate.post)
    gate = if gate.is_open { numbered.opened() } else { numbered }
  }

  for edit group in layout.groups { group.head = [7, 42, 120][rng.below(3)] }
  Yard(layout)
}

test "a number on the map is whole and its gate's own, and is only left out for lack of room" {
  set_time_limit(120s)
  var crowded_out = 0, plans = 0
  for seed in 0..400 {
    var (plain, rng) = random_yards.pick(seed, [:tangle, :block(12)])
    yard = with_crowded_gates(plain, edit rng)
    for command in ["", "m", "f", "x", "g"] {
      way = "{"l".repeat(rng.below(7))}{"j".repeat(rng.below(7))}"
      typed = match command {
        "m" => "m{way}\r{"j".repeat(rng.below(9))}"
        "g" => "{way}g"
        else => "{command}{way}"
      }

      // The map's edge may run through the yard.
      app = app_after(yard, typed, Point(rng.below(3) * rng.below(4), rng.below(2)))
      is_on_gate = app.mode is :browsing and yard.layout.gate_at(app.cursor) is not none
      crowded_out += check_numbers(app, picture_of(app), is_on_gate or command is "f" | "x" | "g")
      if app.mode is :reviewing(_, _) { plans += 1 }
    }
  }

  expect crowded_out > 1000 and plans > 20
}
