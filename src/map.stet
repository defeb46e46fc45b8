// Draws the yard from above.
import extra/tui { Color, Frame, Style }
import ./app { App }
import ./directions { Directions, shut_by }
import ./gate { Gate, latched_lines }
import ./geometry { Line, Point }
import ./group { Group }
import ./pen { Pen }
import ./sheet { Sheet, Stroke }
import ./shutting
import ./yard { Yard, latch_lines }

const group_colors: [Color; 4] = [:green, :magenta, :numbered(12), :numbered(173)]

pub const side_alley_style = Style { color: :red }

const pen_name_style = Style { bold: true, underline: true }
const fence_stroke = Stroke { across: '─', down: '│' }
const new_fence_stroke = Stroke { ..fence_stroke, style: Style { color: :cyan, bold: true } }
const gate_stroke = Stroke { across: '═', down: '║', style: Style { color: :yellow } }
const open_gate_stroke = Stroke { ..gate_stroke, across: '┄', down: '┆', dot_spacing: 3 }
const cut_stroke = Stroke { across: '×', down: '×', style: Style { color: :red, bold: true } }

pub fn draw(edit frame: Frame, app: App) {
  yard = app.yard
  gates = shown_gates(app)
  var sheet = Sheet { frame: Frame.new((frame.columns, frame.rows)), corner: app.corner }
  draw_ground(edit sheet, yard)
  for gate in gates {
    if gate.is_open { sheet.draw_line(gate.line(), open_gate_stroke) }
  }

  if app.mode is :reviewing(directions, _) { draw_move(edit sheet, yard, directions) }

  // A head count may cover anything that's been drawn so far.
  sheet.marks.clear()
  for group in yard.layout.groups { sheet.put(group.spot, group.name(), label_style(group)) }

  // These come late, so that nothing hides what would stop an animal.
  for fence in yard.layout.fences { sheet.draw_line(fence, fence_stroke) }
  for line in latched_lines(gates) { sheet.draw_line(line, gate_stroke) }
  for post in yard.fencing.posts { sheet.put(post, "o", Style {}) }
  for gate in gates { sheet.put(gate.hinge, "●", gate_stroke.style) }
  draw_draft(edit sheet, app)

  // Nothing may be drawn over a number or a name, since a part of one would read as another.
  draw_gate_numbers(edit sheet, app, gates)
  for group in yard.layout.groups { draw_head_count(edit sheet, group) }
  draw_pen_names(edit sheet, app)
  if app.mode is :reviewing(directions, _) { shade_beside_hidden(edit sheet, yard, directions) }

  frame.put_frame(0, 0, sheet.frame)
  frame.cursor = sheet.cell(app.cursor)
}

// With a plan, the gates are shown as they'll be at the item that's selected.
fn shown_gates(app: App) -> List<Gate> {
  :reviewing(directions, selected) = app.mode else return app.yard.layout.gates
  match directions.items[selected] {
    :set(_) | :watch(_) => directions.plan.during
    :shut(_) => directions.plan.after
    :way_out(_) => shutting.gates_after(directions.plan, shut_by(directions.items[..selected]))
  }
}

fn draw_move(edit sheet: Sheet, yard: Yard, directions: Directions) {
  grid = yard.ground.grid
  plan = directions.plan
  style = group_style(yard.layout.groups[plan.mover])
  target = plan.target(yard)
  for point in sheet.visible_points() {
    if target[yard.ground.area_at(point)] { sheet.put(point, "+", style) }
  }

  for alley in directions.side_alleys {
    for patch in alley.patches {
      if grid.point_in(patch) is some(point) { sheet.put(point, "░░", side_alley_style) }
    }
  }

  var points = plan.route.patches.map(patch => grid.corner_of(patch))
  points.dedup()
  for at in 1..points.size {
    step = Line(points[at - 1], points[at])
    sheet.put(step.from, arrow(step.east(), step.south()), Style { ..style, bold: true })
  }

  sheet.put(plan.destination, "◎", Style { ..style, bold: true })
}

// A thin side alley may lie wholly under its fence. The ground next to it is shaded instead.
fn shade_beside_hidden(edit sheet: Sheet, yard: Yard, directions: Directions) {
  grid = yard.ground.grid
  for alley in directions.side_alleys {
    is_shaded = alley.patches.any(patch => {
      grid.point_in(patch) is some(point) and not sheet.is_covered(point)
    })

    if is_shaded { continue }
    for patch in alley.patches {
      for at in 0..9 {
        point = grid.corner_of(patch).moved(at % 3 - 1, at / 3 - 1)
        is_free = not sheet.is_covered(point)
          and not directions.plan.route.patches.has(grid.patch_at(point))
        if is_free and yard.ground.area_at(point) == yard.ground.areas[patch] {
          sheet.put(point, "░", side_alley_style)
        }
      }
    }
  }
}

table arrow(east: Int, south: Int) -> Str {
  1  | _ => "→"
  -1 | _ => "←"
  _  | 1 => "↓"
  _  | _ => "↑"
}

// A part of a count would read as another number, so it's all there or not at all.
fn draw_head_count(edit sheet: Sheet, group: Group) {
  (column, row) = sheet.cell(group.spot)
  for text in [" {group.head}", "…"] {
    if sheet.write_if_room(column + group.name().size, row, text, label_style(group)) { return }
  }
}

fn label_style(group: Group) -> Style { Style { ..group_style(group), reverse: true } }

fn draw_pen_names(edit sheet: Sheet, app: App) {
  yard = app.yard
  if yard.layout.pens.is_empty() { return }

  // This sheet is never shown. It has what a name keeps off, besides the marks of the one that is.
  var reserved = Sheet { ..sheet, marks: Map() }
  for line in latch_lines(yard.layout.gates, yard.latch_posts) {
    reserved.draw_line(line, gate_stroke)
  }

  if app.mode is :reviewing(directions, _) {
    for patch in directions.plan.route.patches {
      reserved.put(yard.ground.grid.corner_of(patch), "→", Style {})
    }
  }

  points_by_area = sheet.visible_points().group_by(point => yard.ground.area_at(point))
  for at, pen in yard.layout.pens {
    points = points_by_area.get(yard.pen_areas[at]) else continue
    (column, row) = place_for_name(sheet, reserved, pen, points) else continue
    sheet.write(column, row, pen.name, pen_name_style)
  }
}

// The nearest cell to the pen's spot where its name can start. A name that covers one of the pen's
// `points`, and no line, is all in the pen.
fn place_for_name(sheet: Sheet, reserved: Sheet, pen: Pen, points: [Point]) -> (Int, Int)? {
  var starts = points.map(point => sheet.cell(point))
  if pen.name.size > 1 { starts += starts.map(((column, row)) => (column - 1, row)) }
  starts.retain(((column, row)) => {
    end = column + pen.name.size
    sheet.is_clear(column, end, row)
      and reserved.is_clear(column, end, row)
      and not sheet.touches_word(column, end, row)
  })

  // A row is as tall as two columns are wide.
  spot = sheet.cell(pen.spot)
  starts.min_by(((column, row)) => (column - spot.0).pow(2) + (2 * (row - spot.1)).pow(2))
}

// Each group's space is dotted in its color.
fn draw_ground(edit sheet: Sheet, yard: Yard) {
  occupants = yard.occupants()
  for point in sheet.visible_points() {
    if occupants[yard.ground.area_at(point)] is some(group) {
      sheet.put(point, "·", group_style(yard.layout.groups[group]))
    } else if point.x % 2 == 0 and point.y % 2 == 0 {
      sheet.put(point, "·", Style { dim: true })
    }
  }
}

pub fn group_style(group: Group) -> Style {
  Style { color: group_colors[(group.number - 1) % group_colors.size] }
}

// Where two numbers would touch, a latched gate's is shown, or else the lower.
fn draw_gate_numbers(edit sheet: Sheet, app: App, gates: [Gate]) {
  // This sheet is never shown. It has what a number keeps off, since one may cover anything else.
  var reserved = Sheet { ..sheet, marks: Map() }, numbered = Set<Size>()
  draw_draft(edit reserved, app)

  for gate in gates.sorted_by(gate => (gate.is_open, gate.number)) {
    (number, spot) = ("{gate.number}", number_spot(gate))
    (column, row) = sheet.cell(spot)
    start = if spot.x < gate.hinge.x { column + 1 - number.size } else { column }
    end = start + number.size
    if not reserved.is_clear(start, end, row) or reserved.touches_word(start, end, row) { continue }
    if gate.is_open and would_mislead(gate, gates, numbered) { continue }

    reserved.write(start, row, number, Style {})
    sheet.write(start, row, number, Style { ..gate_stroke.style, bold: true })
    numbered.add(gate.number)
  }
}

// A gate's number goes on the gate, next to its hinge, or on the hinge of a very short one.
fn number_spot(gate: Gate) -> Point {
  dots = gate.line().dots()
  (x, y) = dots[if dots.size > 2 { 1 } else { 0 }]
  Point(x, y)
}

// Whether an open gate's number would pass for that of a latched one that's drawn over it. It
// doesn't if the two share a gap, and the latched one shows its own.
fn would_mislead(open: Gate, gates: [Gate], numbered: Set<Size>) -> Bool {
  spot = number_spot(open)
  gates.any(gate => {
    not gate.is_open
      and gate.is_drawn_at(spot)
      and not (gate.line().overlaps(open.line()) and numbered.has(gate.number))
  })
}

fn draw_latch_posts(edit sheet: Sheet, posts: [Point]) {
  for post in posts { sheet.put(post, "◆", Style { color: :cyan, bold: true }) }
}

// Draws what the next command would work on.
fn draw_draft(edit sheet: Sheet, app: App) {
  match app.mode {
    :browsing => if app.yard.layout.gate_at(app.cursor) is some(gate) {
      draw_latch_posts(edit sheet, app.yard.latch_posts[gate])
    }
    :counting(_) | :naming(_) | :limiting(_, _) => {}
    :choosing(_) | :finding(_, _) | :reviewing(_, _) => {}
    :fencing(start) => sheet.draw_line(Line(start, app.cursor), new_fence_stroke)
    :cutting(start) => sheet.draw_line(Line(start, app.cursor), cut_stroke)
    :hanging(_, _) => if app.draft_gate() is some(gate) {
      sheet.draw_line(gate.line(), Stroke { ..gate_stroke, style: new_fence_stroke.style })
      draw_latch_posts(edit sheet, app.yard.fencing.latch_posts(gate))
    }
  }
}
