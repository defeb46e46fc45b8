// Runs the editor with no terminal, and reads its screen.
import extra/term_ui as ui
import ./app { App }
import ./geometry { Line, Point }
import ./keys
import ./layout { Layout }
import ./manager
import ./sample
import ./sketches { feet }
import ./view
import ./yard { Yard }

// The yards that most tests start from.
pub const blank_yard = Layout {}
pub const practice_yard = sample.layout()
pub const named_yard = sketches.named_sample()

pub const escape = "\x1b"

// Presses Backspace often enough to clear any name or limit.
pub const clear = "\x7f".repeat(12)

// In the practice yard, plans to move group A to the southeast pen.
pub const plan_move = "mLLLJJ\r"

const first_cursor = feet(8, 8)

// Stands in for the plan's file.
fn no_writing(_plan: Str) -> Text { "Not written." }

// Types the keys, and returns the text on the screen.
pub fn type_keys(edit app: App, typed: Str, size: (Int, Int) = (80, 24)) -> Text {
  var session = ui.Session.new(size)
  session.send_keys(typed, uses_alt: false)
  session
    .render((edit provider) => with ui.View = edit provider {
      view.show(edit app, :practice, no_writing)
    })
    .text()
}

// Presses plain keys and Enter. It's quicker than `type_keys`, since it draws nothing.
pub fn press_keys(edit app: App, typed: Str) {
  for key in typed.chars {
    keys.press(edit app, if key == '\r' { :enter } else { :char(key) }, false, no_writing)
  }
}

// Opens the yard afresh, and types the keys.
pub fn screen_after(layout: Layout, typed: Str, size: (Int, Int) = (80, 24)) -> Text {
  var app = App(Yard(layout))
  type_keys(edit app, typed, size)
}

// The same, but just the sidebar's words, however they wrap.
pub fn sidebar_after(layout: Layout, typed: Str) -> Text {
  manager.read_sidebar(screen_after(layout, typed))
}

// The keys that take the cursor from where it starts to this place, in feet.
pub fn go_to(east: Int, south: Int) -> Text { cursor_keys(first_cursor, feet(east, south)) }

// The keys that plan a move of the first group, from where the cursor starts.
pub fn keys_to_plan(layout: Layout, destination: Point) -> Text {
  spot = layout.groups[0].spot
  "{cursor_keys(first_cursor, spot)}m{cursor_keys(spot, destination)}\r"
}

fn cursor_keys(from: Point, to: Point) -> Text {
  way = Line(from, to)
  (if way.east() < 0 { "h" } else { "l" }).repeat(way.east().abs())
    + (if way.south() < 0 { "k" } else { "j" }).repeat(way.south().abs())
}
