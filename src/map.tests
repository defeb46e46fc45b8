import random
import ./keys
import ./helpers { no_writing }
import ./layout { Layout }
import ./random_yards
import ./rings
import ./sketches { feet }

// The map of the field from `corner` on, after these keys.
fn picture(yard: Yard, typed: Str = "", corner: Point = Point(0, 0)) -> Text {
  var app = App(yard), frame = Frame.new((48, 20))
  for key in typed.chars {
    keys.press(edit app, if key == '\r' { :enter } else { :char(key) }, false, no_writing)
  }

  app.corner = corner
  draw(edit frame, app)
  frame.text()
}

test "the map shows every name and every group" {
  shown = picture(Yard(sketches.named_sample()))
  for text in ["12", "Sick", "SE", "Bulls", "A 42", "B 60", "C 35"] {
    expect shown.count(text) == 1
  }
}

test "a name makes way for a plan's destination, and then for the group" {
  yard = Yard(sketches.named_sample())
  expect picture(yard, "m/se\r").contains("◎SE")

  rows = picture(yard, "m/se\r\r").lines()
  expect rows[11].char_list()[34..36] == "SE".char_list()
  expect rows[12].char_list()[34..38] == "A 42".char_list()
}

// One pen, from 4,4 to `corner`.
fn lone_pen(corner: (Int, Int), take pen: Pen) -> Layout {
  var layout = Layout { pens: [pen] }
  sketches.fence_box(edit layout, (4, 4), corner)
  layout
}

test "a name is shown if it just fits, and otherwise not at all" {
  spot = feet(12, 8)
  expect picture(Yard(lone_pen((16, 12), Pen { name: "Bulls", spot }))).contains("│Bulls│")
  expect not picture(Yard(lone_pen((16, 12), Pen { name: "Steers", spot }))).contains("S")
}

test "a name doesn't run on from a head count" {
  var layout = lone_pen((36, 12), Pen { name: "12", spot: feet(16, 8) })
  layout.add_group(feet(8, 8), 42)
  expect picture(Yard(layout)).contains("A 42·12")
}

test "a name is shown in the part of its pen that's on the screen" {
  yard = Yard(lone_pen((400, 400), Pen { name: "Pasture", spot: feet(200, 200) }))
  expect picture(yard, corner: each(feet(0, 0), feet(360, 360), feet(112, 180))).contains("Pasture")
  expect not picture(yard, corner: feet(400, 0)).contains("Pasture")
}

test "a latched gate shows its own number, though an open one was last latched in its gap" {
  expect picture(Yard(Layout {}), "llphhg\rsllg\rshhs").contains("●═1═◆")
}

// Two gates face each other across the 12 ft gap from 32,24 to 44,24, and one of them is open.
fn facing_gates(west: Size, east: Size, open: Size) -> Yard {
  (one, other) = (feet(32, 24), feet(44, 24))
  var layout = Layout { gates: [Gate(west, one, 12, other), Gate(east, other, 12, one)] }
  sketches.run_fence(edit layout, [(32, 24), (32, 4), (44, 4), (44, 24)])
  layout.gates = layout.gates.map(gate => if gate.number == open { gate.opened() } else { gate })
  Yard(layout)
}

test "where there's room for only one of two numbers, it's the latched gate's" {
  expect picture(facing_gates(11, 12, open: 12)).contains("●═11══●")
  expect picture(facing_gates(11, 12, open: 11)).contains("●══12═●")
}

test "where there's room for both, each is beside its own hinge" {
  expect picture(facing_gates(1, 2, open: each(1, 2))).contains("●═1═2═●")
}

// Checks a map against the same one without names. Returns how many names it shows.
fn check_names(yard: Yard, named: Str, plain: Str) -> Int {
  walls = yard.layout.fences + latch_lines(yard.layout.gates, yard.latch_posts)
  var shown = 0
  for row, line in named.lines() {
    cells = line.pad_end(48).char_list()
    under = plain.lines()[row].pad_end(48).char_list()
    var column = 0
    while column < cells.size {
      // Where a name covers all of a side alley's shading, the ground beside it is shaded.
      if cells[column] == under[column] or cells[column] == '░' {
        column += 1
        continue
      }

      pen = yard.layout.pens.first_where(pen => {
        cells[column..].first_items(pen.name.size) == pen.name.char_list()
          and not cells[column + pen.name.size].is_digit()
      }) else panic("it's no whole name")

      for at in column..column + pen.name.size {
        expect under[at] is ' ' | '·' | '+' | '░'
        cell = rings.Spot { x: F64(at) / 2.0 + 1e-4, y: F64(row) + 1e-7 }
        expect not rings.are_spots_divided(walls, rings.nudged(pen.spot), cell)
      }

      column += pen.name.size
      shown += 1
    }
  }

  shown
}

test "each name on the map is whole, is in its own pen and covers nothing but ground" {
  set_time_limit(120s)
  var shown = 0, plans = 0
  for seed in 0..300 {
    var rng = random.new(u64(seed))
    plain = if seed % 2 == 0 {
      random_yards.tangle(edit rng)
    } else {
      random_yards.yard(edit rng, 8)
    }

    var layout = copy random_yards.with_names(plain, edit rng).layout
    for at, edit pen in layout.pens {
      pen = Pen { name: "{Char(u8(at) + 'a')}{"7".repeat(rng.below(4))}", spot: pen.spot }
    }

    yard = Yard(layout)
    for typed in ["", "m{"l".repeat(rng.below(7))}{"j".repeat(rng.below(7))}\r"] {
      unnamed = picture(plain, typed)
      shown += check_names(yard, picture(yard, typed), unnamed)
      if unnamed.contains("◎") { plans += 1 }
    }
  }

  expect shown > 1000 and plans > 20
}
