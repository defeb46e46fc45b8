// The screen: a title, the map and its sidebar, a notice and the keys that work now.
import extra/term_ui as ui
import extra/tui { Run, Style }
import ./app { App }
import ./geometry { Line }
import ./keys
import ./map
import ./sheet
import ./sidebar

pub type SaveStatus = practice | saving | saved | failing(why: Text)

// `write` is for `App.write_plan`.
pub fn show(edit app: App, status: SaveStatus, write: fn(Str) -> Text) {
  ui.row(gap: 2, padding: (1, 0), style: Style { reverse: true }, () => {
    ui.label("Cattle Alley Gates", style: Style { bold: true })
    ui.label(status_title(status), width: :fill)
    ui.label(position(app))
  })

  ui.row(height: :fill, () => {
    ui.with_size((columns, rows) => {
      // This is safe outside a handler, since scrolling a second time changes nothing.
      app.corner = sheet.scrolled(app.corner, app.cursor, columns, rows)
      ui.canvas((edit frame) => map.draw(edit frame, app))
    })

    sidebar.show(app)
  })

  if status is :failing(why) {
    ui.text("Not saved: {why}", style: Style { color: :red, bold: true })
  }

  ui.text(app.notice, style: Style { color: :yellow, bold: true })
  show_keys(app)

  if ui.is_pressed(:char('q')) { ui.quit() }
  ui.intercept_keys(event => {
    :key(key, mods) = event else return false
    is_quit = key is :char('q') and not app.mode.takes_every_char()
    is_for_widgets = mods is not (:plain | :shift) or is_quit or key is :page_up | :page_down
    if is_for_widgets { return false }
    keys.press(edit app, key, mods is :shift, write)
    true
  })
}

table status_title(status: SaveStatus) -> Str {
  :practice   => "practice yard, never saved"
  :saving     => "saving"
  :saved      => "saved"
  :failing(_) => "NOT SAVED"
}

fn position(app: App) -> Text {
  if app.mode is :fencing(start) | :cutting(start) {
    "{Line(start, app.cursor).feet()} ft from {start} to {app.cursor}"
  } else {
    "at {app.cursor} ft"
  }
}

fn show_keys(app: App) {
  var runs = List<Run>()
  for (key, action) in keys.help(app.mode) {
    runs.push(Run { text: key, style: Style { color: :cyan, bold: true } })

    // No-break spaces keep a key on the same row as its action.
    runs.push(Run { text: " {action}".replace(" ", "\u{a0}") + "  " })
  }

  ui.column(height: :fixed(2), () => ui.styled_text(runs))
}
