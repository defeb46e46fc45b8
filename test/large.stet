// Fills the whole field with 858 pens, and moves a group from one corner to another, first with no
// names and then with one for every pen.
import io
import ./driver

// In steps of the grid. Each row of pens has an alley below it, and those join at the east end.
const pen_width = 30
const pen_depth = 35
const row_depth = pen_depth + 3
const columns = 33
const rows = 26

fn point(x: Int, y: Int) -> Text { "\{\"x\":{x},\"y\":{y}}" }
fn fence(from: Str, to: Str) -> Text { "\{\"from\":{from},\"to\":{to}}" }

fn feedlot(has_names: Bool) -> Text {
  (east, south) = (columns * pen_width + 3, rows * row_depth)
  var posts = List<Text>(), gates = List<Text>(), groups = List<Text>(), pens = List<Text>()
  var fences: List<Text> = [
    fence(point(0, 0), point(0, south)),
    fence(point(0, south), point(east, south)),
    fence(point(east, south), point(east, 0)),
    fence(point(east, 0), point(east - 3, 0)),
  ]
  for row in 0..rows {
    (top, front) = (row * row_depth, row * row_depth + pen_depth)
    fences.push(fence(point(0, top), point(east - 3, top)))
    for column in 0..columns {
      x = column * pen_width
      (hinge, post, corner) =
        (point(x + 1, front), point(x + 4, front), point(x + pen_width, front))
      fences.append([
        fence(point(x, front), hinge),
        fence(post, corner),
        fence(corner, point(x + pen_width, top)),
      ])
      posts.push(point(x + 1, front + 3))

      number = gates.size + 1
      gates.push("\{\"number\":{number},\"hinge\":{hinge},\"length\":12,\"post\":{post}}")
      pens.push("\{\"name\":\"P{number}\",\"spot\":{point(x + 2, top + 2)},\"limit\":100}")
      if (row, column) != (rows - 1, 0) {
        groups.push("\{\"number\":{number},\"head\":100,\"spot\":{point(x + 2, top + 2)}}")
      }
    }
  }

  var lists: List<(Str, List<Text>)> = [
    ("fences", fences),
    ("extra_posts", posts),
    ("gates", gates),
    ("groups", groups),
  ]
  if has_names { lists.push(("pens", pens)) }
  "\{{lists.map(((name, items)) => "\"{name}\":[{items.join(",")}]").join(",")}}"
}

fn main() {
  io.save("yard.json", feedlot(has_names: false))
  to_last_row = "m{"J".repeat((rows - 1) * row_depth / 5)}\r"
  driver.run([
    ("", "85700 head in 857 groups"),
    // No free gate can close the 24 alleys on the way, or the dead end of the cross alley.
    (to_last_row[..], "Watch 25 side alleys."),
    ("\r", "Moved group A"),
    ("", "85700 head in 857 groups"),
  ])

  io.save("yard.json", feedlot(has_names: true))
  driver.run([
    ("", "A: 100 head in pen P1"),
    ("/p858\rc101\rm\t", "No empty pen has room for them."),
    ("/p826\r", "Pen P826 holds only 100 head."),
    ("\x1b/p1\rm\t\r", "Gate 1 (pen P1): latch south"),
    ("w", "Wrote the plan to yard.txt."),
    ("\r", "Moved group A, all 100 head, to pen P826."),
    ("n\x7f\x7f\x7f\x7fSick\r\r", "A: 100 head in pen Sick"),
  ])
  driver.run([("", "A: 100 head in pen Sick")])

  plan = io.read_text("yard.txt").lines()
  is_whole = plan.first() == "Move A, 100 head, from pen P1 to pen P826"
    and plan.count(line => line.contains("ft side alley")) == 25
    and plan[plan.size - 1].starts_with("Gate 826 (pen P826): latch")
  if not is_whole { panic("the written plan is {plan}") }
}
