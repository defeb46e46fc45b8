// A plan as plain text, to carry out to the gates. Its words are the screen's.
import ./directions { Directions, move_title }
import ./geometry { Point }
import ./pen { Pen }
import ./plan { Plan }
import ./yard { Yard }

pub fn text(yard: Yard, directions: Directions) -> Text {
  var lines: List<Text> = [summary(yard, directions.plan), "{directions.risk()}"]
  for at, item in directions.items {
    if directions.heading_above(yard, at) is some(heading) { lines.push(heading) }
    lines.push(directions.describe(yard, item))
  }

  lines.join("\n") + "\n"
}

fn summary(yard: Yard, plan: Plan) -> Text {
  origin = plan.origin(yard)
  from = place(yard.pens_where(area => origin[area]), yard.layout.groups[plan.mover].spot)
  to = place(plan.target_pens(yard), plan.destination)
  "{move_title(yard, plan.mover)}, from {from} to {to}"
}

// What a space with these pens is called. If it has no name, it goes by a spot in it.
fn place(pens: [Pen], spot: Point) -> Text {
  if pen.title(pens) is some(title) { "pen {title}" } else { "{spot}" }
}
