// Draws the yard from above.
import extra/tui { Color, Frame, Style }
import ./app { App }
import ./directions { Directions, shut_by }
import ./gate { Gate, latched_lines }
import ./geometry { Line, Point }
import ./group { Group }
import ./pen { Pen }
import ./sheet { Cell, Sheet, Stroke }
import ./shutting
import ./yard { Yard, latch_lines }

const group_colors: [Color; 4] = [:green, :magenta, :numbered(12), :numbered(173)]

pub const side_alley_style = Style { color: :red }

const pen_name_style = Style { bold: true, underline: true }
const fence_stroke = Stroke { across: '─', down: '│' }
const new_fence_stroke = Stroke { ..fence_stroke, style: Style { color: :cyan, bold: true } }
const gate_stroke = Stroke { across: '═', down: '║', style: Style { color: :yellow } }
const open_gate_stroke = Stroke { ..gate_stroke, across: '┄', down: '┆', dot_spacing: 3 }
const cut_stroke = Stroke { across: '×', down: '×', style: Style { color: :red, bold: true } }

pub fn draw(edit frame: Frame, app: App) {
  yard = app.yard
  gates = shown_gates(app)
  var sheet = Sheet(frame.columns, frame.rows, app.corner)
  draw_ground(edit sheet, yard)
  for gate in gates {
    if gate.is_open { sheet.draw_line(:ground, gate.line(), open_gate_stroke) }
  }

  if app.mode is :reviewing(directions, _) { draw_move(edit sheet, yard, directions) }
  if not yard.layout.pens.is_empty() {
    // These keep each name inside its pen.
    for line in latch_lines(yard.layout.gates, yard.latch_posts) {
      sheet.reserve_line(:ways, line, gate_stroke)
    }
  }

  for group in yard.layout.groups {
    sheet.put(:yard, group.spot, group.name(), label_style(group))
  }

  // These come late, so that nothing hides what would stop an animal.
  for fence in yard.layout.fences { sheet.draw_line(:yard, fence, fence_stroke) }
  for line in latched_lines(gates) { sheet.draw_line(:yard, line, gate_stroke) }
  for post in yard.fencing.posts { sheet.put(:yard, post, "o", Style {}) }
  for gate in gates { sheet.put(:yard, gate.hinge, "●", gate_stroke.style) }
  draw_draft(edit sheet, app)

  // No label covers another, so the first to be drawn has the first claim on the room.
  draw_gate_numbers(edit sheet, gates)
  for group in yard.layout.groups { draw_head_count(edit sheet, group) }
  draw_pen_names(edit sheet, yard)
  if app.mode is :reviewing(directions, _) { shade_beside_hidden(edit sheet, yard, directions) }

  frame.put_frame(0, 0, sheet.frame)
  frame.cursor = sheet.cell(app.cursor)
}

// With a plan, the gates are shown as they'll be at the item that's selected.
fn shown_gates(app: App) -> List<Gate> {
  :reviewing(directions, selected) = app.mode else return app.yard.layout.gates
  match directions.items[selected] {
    :set(_) | :watch(_) | :way_out(_, :drive) => directions.plan.during
    :shut(_) => directions.plan.after
    :way_out(_, :shutting) =>
      shutting.gates_after(directions.plan, shut_by(directions.items[..selected]))
  }
}

fn draw_move(edit sheet: Sheet, yard: Yard, directions: Directions) {
  grid = yard.ground.grid
  plan = directions.plan
  style = group_style(yard.layout.groups[plan.mover])
  target = plan.target(yard)
  for point in sheet.visible_points() {
    if target[yard.ground.area_at(point)] { sheet.put(:ground, point, "+", style) }
  }

  for alley in directions.side_alleys {
    for patch in alley.patches {
      if grid.point_in(patch) is some(point) { sheet.put(:ground, point, "░░", side_alley_style) }
    }
  }

  var points = plan.route.patches.map(patch => grid.corner_of(patch))
  points.dedup()
  for at in 1..points.size {
    step = Line(points[at - 1], points[at])
    sheet.put(:ways, step.from, arrow(step.east(), step.south()), Style { ..style, bold: true })
  }

  sheet.put(:ways, plan.destination, "◎", Style { ..style, bold: true })
}

// A thin side alley may lie wholly under its fence. The ground next to it is shaded instead.
fn shade_beside_hidden(edit sheet: Sheet, yard: Yard, directions: Directions) {
  grid = yard.ground.grid
  for alley in directions.side_alleys {
    is_shaded = alley.patches.any(patch => {
      grid.point_in(patch) is some(point) and not sheet.is_covered(point)
    })

    if is_shaded { continue }
    for patch in alley.patches {
      for at in 0..9 {
        point = grid.corner_of(patch).moved(at % 3 - 1, at / 3 - 1)
        is_free = not sheet.is_covered(point)
          and not directions.plan.route.patches.has(grid.patch_at(point))
        if is_free and yard.ground.area_at(point) == yard.ground.areas[patch] {
          sheet.put(:top, point, "░", side_alley_style)
        }
      }
    }
  }
}

table arrow(east: Int, south: Int) -> Str {
  1  | _ => "→"
  -1 | _ => "←"
  _  | 1 => "↓"
  _  | _ => "↑"
}

fn draw_head_count(edit sheet: Sheet, group: Group) {
  (column, row) = sheet.cell(group.spot)
  start = (column + group.name().size, row)
  for text in [" {group.head}", "…"] {
    if sheet.has_room(:head_count, start, text) {
      return sheet.write_label(start, text, label_style(group))
    }
  }
}

fn label_style(group: Group) -> Style { Style { ..group_style(group), reverse: true } }

fn draw_pen_names(edit sheet: Sheet, yard: Yard) {
  if yard.layout.pens.is_empty() { return }
  points_by_area = sheet.visible_points().group_by(point => yard.ground.area_at(point))
  for at, pen in yard.layout.pens {
    points = points_by_area.get(yard.pen_areas[at]) else continue
    start = place_for_name(sheet, pen, points) else continue
    sheet.write_label(start, pen.name, pen_name_style)
  }
}

// The nearest cell to the pen's spot where its name can start. A name that covers one of the pen's
// `points`, and no line, is all in the pen.
fn place_for_name(sheet: Sheet, pen: Pen, points: [Point]) -> Cell? {
  var starts = points.map(point => sheet.cell(point))
  if pen.name.size > 1 { starts += starts.map(((column, row)) => (column - 1, row)) }
  starts.retain(start => sheet.has_room(:pen_name, start, pen.name))

  // A row is as tall as two columns are wide.
  spot = sheet.cell(pen.spot)
  starts.min_by(((column, row)) => (column - spot.0).pow(2) + (2 * (row - spot.1)).pow(2))
}

// Each group's space is dotted in its color.
fn draw_ground(edit sheet: Sheet, yard: Yard) {
  occupants = yard.occupants()
  for point in sheet.visible_points() {
    if occupants[yard.ground.area_at(point)] is some(group) {
      sheet.put(:ground, point, "·", group_style(yard.layout.groups[group]))
    } else if point.x % 2 == 0 and point.y % 2 == 0 {
      sheet.put(:ground, point, "·", Style { dim: true })
    }
  }
}

pub fn group_style(group: Group) -> Style {
  Style { color: group_colors[(group.number - 1) % group_colors.size] }
}

// Where two numbers would touch, a latched gate's is shown, or else the lower.
fn draw_gate_numbers(edit sheet: Sheet, gates: [Gate]) {
  var numbered = Set<Size>()
  for gate in gates.sorted_by(gate => (gate.is_open, gate.number)) {
    (number, spot) = ("{gate.number}", number_spot(gate))
    (column, row) = sheet.cell(spot)
    start = (if spot.x < gate.hinge.x { column + 1 - number.size } else { column }, row)
    if not sheet.has_room(:gate_number, start, number) { continue }
    if gate.is_open and would_mislead(gate, gates, numbered) { continue }

    sheet.write_label(start, number, Style { ..gate_stroke.style, bold: true })
    numbered.add(gate.number)
  }
}

// A gate's number goes on the gate, next to its hinge, or on the hinge of a very short one.
fn number_spot(gate: Gate) -> Point {
  dots = gate.line().dots()
  (x, y) = dots[if dots.size > 2 { 1 } else { 0 }]
  Point(x, y)
}

// Whether an open gate's number would pass for that of a latched one that's drawn over it. It
// doesn't if the two share a gap, and the latched one shows its own.
fn would_mislead(open: Gate, gates: [Gate], numbered: Set<Size>) -> Bool {
  spot = number_spot(open)
  gates.any(gate => {
    not gate.is_open
      and gate.is_drawn_at(spot)
      and not (gate.line().overlaps(open.line()) and numbered.has(gate.number))
  })
}

fn draw_latch_posts(edit sheet: Sheet, posts: [Point]) {
  for post in posts {
    sheet.put(:top, post, "◆", Style { color: :cyan, bold: true })
  }
}

// Draws what the next command would work on.
fn draw_draft(edit sheet: Sheet, app: App) {
  match app.mode {
    :browsing => if app.yard.layout.gate_at(app.cursor) is some(gate) {
      draw_latch_posts(edit sheet, app.yard.latch_posts[gate])
    }
    :counting(_) | :naming(_) | :limiting(_, _) => {}
    :choosing(_) | :finding(_, _) | :reviewing(_, _) => {}
    :fencing(start) => sheet.draw_line(:top, Line(start, app.cursor), new_fence_stroke)
    :cutting(start) => sheet.draw_line(:top, Line(start, app.cursor), cut_stroke)
    :hanging(_, _) => if app.draft_gate() is some(gate) {
      sheet.draw_line(:top, gate.line(), Stroke { ..gate_stroke, style: new_fence_stroke.style })
      draw_latch_posts(edit sheet, app.yard.fencing.latch_posts(gate))
    }
  }
}
