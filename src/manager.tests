// A manager who knows only what's on the screen, and does just what it says.
import ./gate { Gate }
import ./geometry { Point }

// The words in the sidebar, as one line.
pub fn read_sidebar(screen: Str) -> Text {
  rows = screen.lines().filter_map(row => (try row.strip_suffix("│")).split_text("│").last())
  rows.join(" ").words().list().join(" ")
}

// Reads a place such as "12,36".
fn place(word: Str) -> Point {
  [some(east), some(south)] = word.split(',').map(feet => feet.to_int()) else panic("not a place")
  expect east % 4 == 0 and south % 4 == 0
  Point(east / 4, south / 4)
}

const compass = [
  "east", "southeast", "south", "southwest", "west", "northwest", "north", "northeast",
]

fn is_pointing(gate: Gate, word: Str) -> Bool {
  named = 45.0 * F64(compass.find_where(name => name == word) else return false)
  actual = F64(gate.post.y - gate.hinge.y).atan2(F64(gate.post.x - gate.hinge.x))
  (actual - named.to_radians()).cos() > (23.0).to_radians().cos()
}

fn find_gate(gates: [Gate], number: Str) -> Size {
  gates.find_where(gate => "{gate.number}" == number) else panic("there's no such gate")
}

// Returns the gates once he has followed these words in order. What they say of a gate has to be
// true of it, and he can't latch one where another still is.
pub fn follow(before: [Gate], words: Str) -> List<Gate> {
  var gates = copy before, seen = Set<Size>()
  for order in words.split_text("Gate ").list()[1..] {
    (number, some(action)) = order.cut(':') else panic("no action follows a gate's number")
    at = find_gate(gates, number)
    expect not seen.has(at)
    seen.add(at)

    gate = before[at]
    match action.words().list() {
      ["leave", "open", ..] => { expect gate.is_open }
      ["keep", way, ..] => { expect not gate.is_open and is_pointing(gate, way) }
      ["swing", "open", ..] => {
        expect not gate.is_open
        gates[at] = gate.opened()
      }
      ["latch", way, "at", post, ..] => {
        gates[at] = gate.latched_to(place(post))
        expect gates[at] != gate and is_pointing(gates[at], way)
      }
      else => panic("he can't follow that")
    }

    if action.cut_text("(first unlatch gate ").1 is some(rest) {
      for other in rest.cut(')').0.split_text(" and gate ").map(name => find_gate(gates, name)) {
        expect before[other].collides(gates[at]) and not seen.has(other)
        gates[other] = gates[other].opened()
      }
    }

    expect gates.all(other => other.number == gate.number or not other.collides(gates[at]))
  }

  gates
}
