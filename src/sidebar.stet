// The words beside the map.
import extra/term_ui as ui
import extra/tui { Style }
import ./app { App }
import ./directions { Directions, Item, Risk, move_title }
import ./gate { Gate }
import ./geometry { Line, Point }
import ./group { Group, Head }
import ./map
import ./pen { Name, Pen, exceeded_limit }
import ./yard { Yard }

const width = 32
const heading = Style { bold: true }

pub fn show(app: App) {
  match app.mode {
    :browsing => panel("Yard", () => show_yard(app))
    :fencing(_) => panel("New fence", () => {
      ui.text("Stretch it at any angle. Enter builds it, and starts the next one from there.")
    })
    :cutting(_) => panel("Cut a gap", () => {
      ui.text("Move along a fence. Each cut end gets a post, ready for a gate.")
    })
    :choosing(mover) => panel(move_title(app.yard, mover), () => {
      ui.text("Put the cursor in the pen or the stretch of alley where they should end up.")
    })
    :finding(typed, mover) => {
      panel(if mover is some(group) { move_title(app.yard, group) } else { "Find a pen" }, () => {
        ui.text("What's the pen called?")
        show_name(typed)
      })
    }
    :reviewing(directions, selected) => panel(move_title(app.yard, directions.plan.mover), () => {
      show_directions(app.yard, directions, selected)
    })
    :counting(head) => panel("Cattle", () => {
      ui.text("How many head are in this space?")
      show_number(head)
    })
    :naming(typed) => panel("Pen name", () => {
      ui.text("What's this pen called? Leave it blank for no name and no limit.")
      show_name(typed)
    })
    :limiting(name, limit) => panel("Pen {name}", () => {
      ui.text("How many head does it hold? Leave it blank for no limit.")
      show_number(limit)
    })
    :hanging(length, _) => panel("New gate", () => {
      ui.label("{length} ft long", style: heading)
      if app.draft_gate() is some(gate) {
        show_latch_posts(gate, app.yard.fencing.latch_posts(gate))
      } else {
        ui.text("It reaches no post.")
      }
    })
  }
}

fn panel(title: Str, children: fn()) {
  ui.panel(title, width: :fixed(width), height: :fill, children)
}

fn show_name(typed: Name?) { ui.label("{typed else ""}_", style: heading) }

fn show_number(typed: Head?) {
  ui.label(if typed is some(head) { "{head}_" } else { "_" }, style: heading)
}

fn show_yard(app: App) {
  if app.yard.layout.gate_at(app.cursor) is some(at) {
    gate = app.yard.layout.gates[at]
    ui.label("Gate {gate.number}, {gate.length} ft", style: heading)
    ui.label(
      if gate.is_open { "It's standing open." } else { "It's latched {gate.line().compass()}." }
    )
    show_latch_posts(gate, app.yard.latch_posts[at])
    ui.separator()
  }

  groups = app.yard.layout.groups
  if groups.is_empty() {
    return ui.text(
      "Fence a pen (f), cut a gap in it (x) and hang a gate at one end of the gap (g). Set a post (p) across the alley for the gate to block it. Then add cattle (c)."
    )
  }

  ui.label(
    "{groups.sum(group => group.head)} head in {groups.size.with_noun("group", "groups")}",
    style: heading,
  )
  occupants = app.yard.occupants()
  ui.scroll_list("groups", groups.size, takes_focus: false, at => {
    group = groups[at]
    pens = app.yard.pens_where(area => occupants[area] == at)
    ui.text(
      "{group.name()}: {group.head} head {whereabouts(group, pens)}",
      style: map.group_style(group),
    )
  })
}

// `pens` are those in the group's space.
fn whereabouts(group: Group, pens: [Pen]) -> Text {
  title = pen.title(pens) else return "at {group.spot}"
  limit = exceeded_limit(pens, group.head) else return "in pen {title}"
  "in pen {title} (over {limit})"
}

fn show_latch_posts(gate: Gate, posts: [Point]) {
  ui.label("It can latch:")
  for post in posts {
    ui.label("◆ {Line(gate.hinge, post).compass()}, at {post}", style: Style { color: :cyan })
  }
}

fn show_directions(yard: Yard, directions: Directions, selected: Size) {
  // This stays in sight, however far down the list the side alleys are.
  risk = directions.risk()
  ui.label("{risk}", style: risk_style(risk))
  ui.separator()

  // The keys keep the selection, so the list's own idea of it isn't needed.
  items = directions.items
  _ = ui.list("directions", items.size, selected, at => {
    if directions.heading_above(yard, at) is some(words) { ui.text(words, style: heading) }
    ui.text(directions.describe(yard, items[at]), style: item_style(yard, directions, items[at]))
  })
}

fn risk_style(risk: Risk) -> Style {
  match risk {
    :way_out => Style { ..map.side_alley_style, bold: true }
    :side_alleys(0) => Style { color: :green }
    :side_alleys(_) => map.side_alley_style
  }
}

fn item_style(yard: Yard, directions: Directions, item: Item) -> Style {
  match item {
    :set(gate) if directions.plan.during[gate] == yard.layout.gates[gate] => Style { dim: true }
    :set(_) | :shut(_) => Style { color: :yellow }
    :watch(_) | :way_out(_, _) => map.side_alley_style
  }
}
