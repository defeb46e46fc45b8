// A plan as plain text, to carry out to the gates. Its words are the screen's.
import ./directions { Directions, move_title }
import ./geometry { Point }
import ./group { Head }
import ./pen { Pen }
import ./plan { Plan }
import ./yard { Yard }

pub fn text(yard: Yard, directions: Directions) -> Text {
  lines_of(yard, directions).join("\n") + "\n"
}

// Which line has this item. Before it come the move, the warning, the earlier items and the
// headings.
spec fn line_of(yard: Yard, directions: Directions, item: Size) -> Int {
  2 + item + headings_among(yard, directions, item + 1)
}

spec fn headings_among(yard: Yard, directions: Directions, count: Int) -> Int {
  range_list(0, count).count(at => directions.heading_above(yard, at) is not none)
}

fn lines_of(yard: Yard, directions: Directions) -> List<Text> {
  // It has the warning, each item and each heading, in the list's order, and nothing more.
  claim result.size
    == 2 + directions.items.size + headings_among(yard, directions, directions.items.size)
  claim result[1] == "{directions.risk()}"
  claim every at, item in directions.items {
    result[line_of(yard, directions, at)] == directions.describe(yard, item)
      and if directions.heading_above(yard, at) is some(heading) {
        result[line_of(yard, directions, at) - 1] == heading
      }
  }

  var lines: List<Text> = [summary(yard, directions.plan), "{directions.risk()}"]
  for at, item in directions.items {
    invariant lines.size == 2 + at + headings_among(yard, directions, at)
    invariant every done in 0..at {
      2 <= line_of(yard, directions, done) < lines.size
        and lines[line_of(yard, directions, done)]
          == directions.describe(yard, directions.items[done])
        and if directions.heading_above(yard, done) is some(heading) {
          lines[line_of(yard, directions, done) - 1] == heading
        }
    }

    if directions.heading_above(yard, at) is some(heading) { lines.push(heading) }
    lines.push(directions.describe(yard, item))
  }

  lines
}

fn summary(yard: Yard, plan: Plan) -> Text {
  origin = plan.origin(yard)
  from = place(yard.pens_where(area => origin[area]), yard.layout.groups[plan.mover].spot)
  to = place(plan.target_pens(yard), plan.destination)
  "{move_title(yard, plan.mover)}, from {from} to {to}"
}

// Whether this starts as a `summary` does, with a group and its count: "Move A, 42 head, from".
pub fn starts_as_plan(contents: [u8]) -> Bool {
  move = contents.strip_prefix("Move ") else return false
  (name, some(counted)) = move.cut_bytes(", ") else return false
  (digits, some(rest)) = counted.cut_bytes(" head, from") else return false
  head = digits.to_int() else return false
  is_name = not name.is_empty() and name.all(letter => letter is 'A'..='Z')
  is_count = digits.first() is some('1'..='9') and Head.of(head) is not none
  is_name and is_count and rest.first() is none | some(' ' | '\r' | '\n')
}

// What a space with these pens is called. If it has no name, it goes by a spot in it.
fn place(pens: [Pen], spot: Point) -> Text {
  if pen.title(pens) is some(title) { "pen {title}" } else { "{spot}" }
}
