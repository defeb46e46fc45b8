// The words beside the map.
import extra/term_ui as ui
import extra/tui { Style }
import ./app { App }
import ./gate { Gate }
import ./geometry { Line, Point }
import ./map

const width = 32
const heading = Style { bold: true }

pub fn show(app: App) {
  match app.mode {
    :browsing => panel("Yard", () => show_yard(app))
    :fencing(_) => panel("New fence", () => {
      ui.text("Stretch it at any angle. Enter builds it, and starts the next one from there.")
    })
    :cutting(_) => panel("Cut a gap", () => {
      ui.text("Move along a fence. The gap gets a post at each end, ready for a gate.")
    })
    :counting(head) => panel("Cattle", () => {
      ui.text("How many head are in this space?")
      ui.label(if head is some(count) { "{count}_" } else { "_" }, style: heading)
    })
    :hanging(length, _) => panel("New gate", () => {
      ui.label("{length} ft long", style: heading)
      if app.draft_gate() is some(gate) {
        show_latch_posts(gate, app.yard.fencing.latch_posts(gate))
      } else {
        ui.text("It reaches no post.")
      }
    })
  }
}

fn panel(title: Str, children: fn()) {
  ui.panel(title, width: :fixed(width), height: :fill, children)
}

fn show_yard(app: App) {
  if app.yard.layout.gate_at(app.cursor) is some(at) {
    gate = app.yard.layout.gates[at]
    ui.label("Gate {gate.number}, {gate.length} ft", style: heading)
    ui.label(
      if gate.is_open { "It's standing open." } else { "It's latched {gate.line().compass()}." }
    )
    show_latch_posts(gate, app.yard.latch_posts[at])
    ui.separator()
  }

  groups = app.yard.layout.groups
  if groups.is_empty() {
    return ui.text(
      "Fence a pen (f), cut a gap in it (x) and hang a gate at one end of the gap (g). Set a post (p) across the alley for the gate to block it. Then add cattle (c)."
    )
  }

  ui.label(
    "{groups.sum(group => group.head)} head in {groups.size.with_noun("group", "groups")}",
    style: heading,
  )
  ui.scroll_list("groups", groups.size, takes_focus: false, at => {
    group = groups[at]
    ui.label("{group.name()}: {group.head} head at {group.spot}", style: map.group_style(group))
  })
}

fn show_latch_posts(gate: Gate, posts: [Point]) {
  ui.label("It can latch:")
  for post in posts {
    ui.label("◆ {Line(gate.hinge, post).compass()}, at {post}", style: Style { color: :cyan })
  }
}
