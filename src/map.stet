// Draws the yard from above.
import extra/tui { Frame, Style }
import ./app { App }
import ./geometry { Line }
import ./sheet { Sheet, Stroke }

const fence_stroke = Stroke { across: '─', down: '│' }
const new_fence_stroke = Stroke { ..fence_stroke, style: Style { color: :cyan, bold: true } }
const cut_stroke = Stroke { across: '×', down: '×', style: Style { color: :red, bold: true } }

pub fn draw(edit frame: Frame, app: App) {
  var sheet = Sheet { frame: Frame.new((frame.columns, frame.rows)), corner: app.corner }
  draw_ground(edit sheet)
  for fence in app.layout.fences { sheet.draw_line(fence, fence_stroke) }
  for post in app.layout.posts() { sheet.put(post, "o", Style {}) }
  draw_draft(edit sheet, app)

  frame.put_frame(0, 0, sheet.frame)
  frame.cursor = sheet.cell(app.cursor)
}

fn draw_ground(edit sheet: Sheet) {
  for point in sheet.visible_points() {
    if point.x % 2 == 0 and point.y % 2 == 0 { sheet.put(point, "·", Style { dim: true }) }
  }
}

// Draws what Enter would do.
fn draw_draft(edit sheet: Sheet, app: App) {
  match app.mode {
    :browsing => {}
    :fencing(start) => sheet.draw_line(Line(start, app.cursor), new_fence_stroke)
    :cutting(start) => sheet.draw_line(Line(start, app.cursor), cut_stroke)
  }
}
