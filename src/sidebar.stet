// The words beside the map.
import extra/term_ui as ui
import extra/tui { Style }
import ./app { App }
import ./gate { Gate }
import ./geometry { Line, Point }

const width = 32
const heading = Style { bold: true }

pub fn show(app: App) {
  match app.mode {
    :browsing => panel("Yard", () => show_yard(app))
    :fencing(_) => panel("New fence", () => {
      ui.text("Stretch it at any angle. Enter builds it, and starts the next one from there.")
    })
    :cutting(_) => panel("Cut a gap", () => {
      ui.text("Move along a fence. The gap gets a post at each end, ready for a gate.")
    })
    :hanging(length, _) => panel("New gate", () => {
      ui.label("{length} ft long", style: heading)
      if app.draft_gate() is some(gate) {
        show_latch_posts(gate, app.yard.fencing.latch_posts(gate))
      } else {
        ui.text("It reaches no post.")
      }
    })
  }
}

fn panel(title: Str, children: fn()) {
  ui.panel(title, width: :fixed(width), height: :fill, children)
}

fn show_yard(app: App) {
  if app.yard.layout.gate_at(app.cursor) is some(at) {
    gate = app.yard.layout.gates[at]
    ui.label("Gate {gate.number}, {gate.length} ft", style: heading)
    ui.label(
      if gate.is_open { "It's standing open." } else { "It's latched {gate.line().compass()}." }
    )
    show_latch_posts(gate, app.yard.latch_posts[at])
  }
}

fn show_latch_posts(gate: Gate, posts: [Point]) {
  ui.label("It can latch:")
  for post in posts {
    ui.label("◆ {Line(gate.hinge, post).compass()}, at {post}", style: Style { color: :cyan })
  }
}
