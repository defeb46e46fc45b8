// What each key does.
import extra/tui { Key }
import ./app { App, Mode }

// How many steps the cursor goes with Shift.
const stride = 5

// The keys that work in a mode, each with what it does.
pub fn help(mode: Mode) -> List<(Str, Str)> {
  match mode {
    :browsing => [
      ("←↑↓→", "cursor (Shift: faster)"),
      ("Tab", "next group"),
      ("/", "find pen"),
      ("m", "move group"),
      ("f", "fence"),
      ("x", "cut"),
      ("p", "post"),
      ("g", "gate"),
      ("s", "swing"),
      ("c", "cattle"),
      ("n", "name"),
      ("d", "delete"),
      ("u", "undo"),
      ("q", "quit"),
    ]
    :fencing(_) => [("←↑↓→", "stretch"), ("Enter", "build to here"), ("Esc", "stop")]
    :cutting(_) => [("←↑↓→", "follow the fence"), ("Enter", "cut"), ("Esc", "cancel")]
    :choosing(_) => [
      ("←↑↓→", "destination"),
      ("Tab", "next empty pen"),
      ("/", "find pen"),
      ("Enter", "plan the move"),
      ("Esc", "cancel"),
    ]
    :finding(_, _) => [("A-Z 0-9 -", "name"), ("Enter", "go there"), ("Esc", "back")]
    :reviewing(_, _) => [
      ("↑↓", "walk through it"),
      ("w", "write it down"),
      ("Enter", "make the move"),
      ("Esc", "back"),
    ]
    :counting(_) => [("0-9", "head count"), ("Enter", "put them here"), ("Esc", "cancel")]
    :naming(_) => [("A-Z 0-9 -", "name"), ("Enter", "on to the limit"), ("Esc", "cancel")]
    :limiting(_, _) => [("0-9", "head limit"), ("Enter", "name the pen"), ("Esc", "cancel")]
    :hanging(_, _) => [("←→", "length"), ("Tab", "next post"), ("Enter", "hang"), ("Esc", "cancel")]
  }
}

// `write` is for `App.write_plan`.
pub fn press(edit app: App, key: Key, is_shifted: Bool, write: fn(Str) -> Text) {
  app.notice.clear()
  run_command(edit app, key, is_shifted, write) catch refusal { app.notice = "{refusal}" }
}

fn run_command(edit app: App, key: Key, is_shifted: Bool, write: fn(Str) -> Text) {
  if app.mode.takes_every_char() { return type_key(edit app, key) }
  if direction(key) is some((east, south)) {
    steps = if is_shifted or key is :char('A'..='Z') { stride } else { 1 }
    return steer(edit app, east * steps, south * steps)
  }

  match (app.mode, key) {
    (_, :enter | :char(' ')) => app.confirm()
    (_, :escape) => app.cancel()
    (:browsing, :char('m')) => app.start_move()
    (:browsing, :char('f')) => app.start_fence()
    (:browsing, :char('x')) => app.start_cut()
    (:browsing, :char('p')) => app.add_post()
    (:browsing, :char('g')) => app.start_gate()
    (:browsing, :char('s')) => app.swing_gate()
    (:browsing, :char('c')) => app.start_count()
    (:browsing, :char('n')) => app.start_naming()
    (:browsing | :choosing(_), :char('/')) => app.start_finding()
    (:browsing, :tab) => app.go_to_next_group()
    (:browsing, :char('d') | :delete) => app.remove()
    (:browsing, :char('u')) => app.undo()
    (:choosing(mover), :tab) => app.go_to_next_empty_pen(mover)
    (:reviewing(_, _), :char('w')) => app.write_plan(write)
    (:hanging(_, _), :tab) => app.choose_next_post()
    (:counting(_), :char(char)) => app.type_char(char)
    (:counting(_), :backspace) => app.erase_char()
    else => {}
  }
}

fn type_key(edit app: App, key: Key) {
  match key {
    :enter => app.confirm()
    :escape => app.cancel()
    :backspace => app.erase_char()
    :char(char) => app.type_char(char)
    else => {}
  }
}

fn steer(edit app: App, east: Int, south: Int) {
  match app.mode {
    :hanging(_, _) => app.lengthen_gate(east - south)
    :reviewing(_, _) => app.step_through_plan(east + south)
    else => app.move_cursor(east, south)
  }
}

// Steps to the east and to the south.
fn direction(key: Key) -> (Int, Int)? {
  match key {
    :left | :char('h' | 'H') => (-1, 0)
    :down | :char('j' | 'J') => (0, 1)
    :up | :char('k' | 'K') => (0, -1)
    :right | :char('l' | 'L') => (1, 0)
    else => none
  }
}
