// A Session runs the view with no terminal. The cursor starts two steps from the field's corner.
import ./layout { Layout }
import ./sample
import ./yard { Yard }

const escape = "\x1b"

// Types the keys, and returns the text on the screen.
fn type_keys(edit app: App, typed: Str, size: (Int, Int) = (80, 24)) -> Text {
  var session = ui.Session.new(size)
  session.send_keys(typed, uses_alt: false)
  session
    .render((edit provider) => with ui.View = edit provider { show(edit app, :practice) })
    .text()
}

fn empty_app() -> App { App(Yard(Layout {})) }

fn screen_after(typed: Str) -> Text {
  var app = empty_app()
  type_keys(edit app, typed)
}

test "a fence shows its length as it's stretched, and gets a post at each end" {
  expect screen_after("flll").contains("12 ft from 8,8 to 20,8")
  expect screen_after("flll\rll\r{escape}").contains("o─────o───o")
  expect not screen_after("flll{escape}").contains("o─")
}

test "a slanted fence is drawn in dots" { expect screen_after("flljj\r\r").contains("⠑") }

test "a cut leaves a gap between two posts" {
  expect screen_after("fL\r\rhxhh\r").contains("o───o   o─o")
}

test "delete takes a post before the fence under it, and undo brings each back" {
  expect screen_after("fllll\r\rhhp").contains("o───o───o")
  expect screen_after("fllll\r\rhhpd").contains("o───────o")
  expect not screen_after("fllll\r\rhhpdd").contains("o─")
  expect screen_after("fllll\r\rhhpdduu").contains("o───o───o")
  expect screen_after("u").contains("nothing to undo")
}

test "the cursor stops at the edge of the field, and the map follows it" {
  expect screen_after("HK").contains("at 0,0 ft")
  expect screen_after("{"LJ".repeat(20)}fll\r\r").contains("o───o")
}

test "a screen of any size can be drawn" (columns: u8, rows: u8) {
  var app = App(Yard(sample.layout()))
  _ = type_keys(edit app, each("fLj\r", plan_move), (Int(columns), Int(rows)))
}

// Sets posts 12 ft east and south of the cursor.
const two_posts = "lllphhhjjjpkkk"

test "hanging a gate shows the posts that its length reaches" {
  screen = screen_after("{two_posts}g")
  expect screen.contains("12 ft long") and screen.contains("east, at 20,8")
  expect screen.contains("south, at 8,20")
  expect screen_after("{two_posts}gh\r").contains("No post is in reach")
  expect screen_after("{two_posts}g\r").contains("●═1═══◆")
  expect screen_after("{two_posts}g\t\r").contains("latched south")
}

test "a gate swings to each of its posts in turn, and then stands open" {
  expect screen_after("{two_posts}g\rs").contains("latched south")
  expect screen_after("{two_posts}g\rss").contains("standing open")
  expect screen_after("{two_posts}g\rsss").contains("latched east")
}

test "a gate's post can't be taken away or fenced off" {
  expect screen_after("{two_posts}g\r{each("llld", "llkfjj\r")}")
    .contains("Gate 1 would be cut off")
}

test "two gates can't be latched across each other" {
  expect screen_after("{two_posts}g\rllkpjjgll\r").contains("Gate 2 would run into gate 1")
}

fn sample_after(typed: Str) -> Text {
  var app = App(Yard(sample.layout()))
  type_keys(edit app, typed)
}

test "a typed head count makes a group, or corrects the one that's there" {
  expect sample_after("").contains("137 head in 3 groups")
  expect sample_after("LLc0129\x7f\r").contains("D: 12 head at 48,8")
  expect sample_after("c41\r").contains("136 head in 3 groups")
  expect sample_after("c0\r").contains("Type how many")
  expect screen_after("c5\r").contains("Group A wouldn't be fenced in.")
}

test "Tab goes round the groups" {
  expect sample_after("\t\td").contains("77 head in 2 groups")
  expect sample_after("\t\t\t\t").contains("at 16,12 ft")
  expect screen_after("\t").contains("no cattle yet")
}

// Plans to move group A to the southeast pen.
const plan_move = "mLLLJJ\r"

test "a plan shows the gates, the way and the side alley, and changes nothing yet" {
  var app = App(Yard(sample.layout()))
  screen = type_keys(edit app, plan_move)
  expect screen.contains("Gate 1: latch south") and screen.contains("Once they're all in:")
  expect screen.contains("→ → →")
    and screen.contains("░░")
    and screen.contains("Watch 1 side alley.")
  expect app.yard.layout == sample.layout()
}

test "the cursor follows the plan's items, and Esc goes back to the destination" {
  expect sample_after("{plan_move}j").contains("at 12,36 ft")
  expect sample_after("{plan_move}JJJ").contains("at 80,36 ft")
  expect sample_after("{plan_move}{escape}").contains("at 68,48 ft")
}

test "a move keeps the head counts, and can be undone" {
  screen = sample_after("{plan_move}\r")
  expect screen.contains("A: 42 head at 68,48") and screen.contains("137 head in 3 groups")
  expect sample_after("{plan_move}\ru").contains("A: 42 head at 16,12")
}

test "a move that isn't offered says why" {
  expect sample_after("mJJ\r").contains("Group B is there.")
  expect sample_after("Jm").contains("among some cattle")
}

const commands = [
  "h",
  "j",
  "k",
  "l",
  "lll",
  "jjj",
  "H",
  "K",
  "\t",
  "\r",
  "\r",
  "f",
  "x",
  "p",
  "g",
  "g\r",
  "s",
  "d",
  "u",
  "c7\r",
  "\tm",
  plan_move,
  escape,
]

test "no keys cause a panic, and undo gets back from wherever they lead" (choices: List<u8>) {
  var app = App(Yard(sample.layout()))
  typed = choices.first_items(30).map(choice => commands[choice % commands.size]).join("")
  _ = type_keys(edit app, "{typed}{escape}{escape}{"u".repeat(30)}", (50, 8))
  expect app.yard.layout == sample.layout()
}
