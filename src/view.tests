// Drawing a yard and putting cattle in it. Plans are in reviewing.tests, and names in naming.tests.
import ./screens {
  blank_yard, escape, plan_move, practice_yard, screen_after, sidebar_after, type_keys,
}
import ./yard { Yard }

test "a fence shows its length as it's stretched, and gets a post at each end" {
  expect screen_after(blank_yard, "flll").contains("12 ft from 8,8 to 20,8")
  expect screen_after(blank_yard, "flll\rll\r{escape}").contains("o─────o───o")
  expect not screen_after(blank_yard, "flll{escape}").contains("o─")
}

test "a slanted fence is drawn in dots" {
  expect screen_after(blank_yard, "flljj\r\r").contains("⠑")
}

test "a cut leaves a gap between two posts" {
  expect screen_after(blank_yard, "fL\r\rhxhh\r").contains("o───o   o─o")
}

test "a gap that's cut right up to another fence has a post there for its gate" {
  // The second fence meets the middle of the first, and its first 12 ft are cut away.
  expect screen_after(blank_yard, "fLL\r\rHfJ\r\rKxjjj\rg").contains("north, at 28,8")
}

test "delete takes a post before the fence under it, and undo brings each back" {
  expect screen_after(blank_yard, "fllll\r\rhhp").contains("o───o───o")
  expect screen_after(blank_yard, "fllll\r\rhhpd").contains("o───────o")
  expect not screen_after(blank_yard, "fllll\r\rhhpdd").contains("o─")
  expect screen_after(blank_yard, "fllll\r\rhhpdduu").contains("o───o───o")
  expect screen_after(blank_yard, "u").contains("nothing to undo")
}

test "the cursor stops at the edge of the field, and the map follows it" {
  expect screen_after(blank_yard, "HK").contains("at 0,0 ft")
  expect screen_after(blank_yard, "{"LJ".repeat(20)}fll\r\r").contains("o───o")
}

test "a screen of any size can be drawn" (columns: u8, rows: u8) {
  _ = screen_after(practice_yard, each("fLj\r", plan_move), (Int(columns), Int(rows)))
}

// Sets posts 12 ft east and south of the cursor.
const two_posts = "lllphhhjjjpkkk"

test "hanging a gate shows the posts that its length reaches" {
  screen = screen_after(blank_yard, "{two_posts}g")
  expect screen.contains("12 ft long") and screen.contains("east, at 20,8")
  expect screen.contains("south, at 8,20")
  expect screen_after(blank_yard, "{two_posts}gh\r").contains("No post is in reach")
  expect screen_after(blank_yard, "{two_posts}g\r").contains("●═1═══◆")
  expect screen_after(blank_yard, "{two_posts}g\t\r").contains("latched south")
}

test "a gate swings to each of its posts in turn, and then stands open" {
  expect screen_after(blank_yard, "{two_posts}g\rs").contains("latched south")
  expect screen_after(blank_yard, "{two_posts}g\rss").contains("standing open")
  expect screen_after(blank_yard, "{two_posts}g\rsss").contains("latched east")
}

test "a gate's post can't be taken away or fenced off" {
  expect screen_after(blank_yard, "{two_posts}g\r{each("llld", "llkfjj\r")}")
    .contains("Gate 1 would be cut off")
}

test "two gates can't be latched across each other" {
  expect screen_after(blank_yard, "{two_posts}g\rllkpjjgll\r")
    .contains("Gate 2 would run into gate 1")
}

test "a typed head count makes a group, or corrects the one that's there" {
  expect screen_after(practice_yard, "").contains("137 head in 3 groups")
  expect screen_after(practice_yard, "LLc0129\x7f\r").contains("D: 12 head at 48,8")
  expect screen_after(practice_yard, "c41\r").contains("136 head in 3 groups")
  expect screen_after(practice_yard, "c0\r").contains("Type how many")
  expect screen_after(blank_yard, "c5\r").contains("Group A wouldn't be fenced in.")
}

test "a count drops a leading 0 or a seventh digit in silence" {
  screen = screen_after(practice_yard, "c0041 ")
  expect screen.contains("A: 41 head at 16,12")
  expect screen_after(practice_yard, "c0") == screen_after(practice_yard, "c")
  expect screen == screen_after(practice_yard, "c41\r")
  expect screen_after(practice_yard, "c1234567") == screen_after(practice_yard, "c123456")
  expect screen_after(practice_yard, "c1234567\r").contains("A: 123456 head at 16,12")
}

test "the cursor can be moved while a count is typed" {
  screen = screen_after(practice_yard, "c5LL\r")
  expect screen.contains("D: 5 head at 48,8") and screen.contains("A: 42 head at 16,12")
}

test "a letter or a number that's been freed is used again" {
  recounted = "\t\tdc9\r"
  expect sidebar_after(practice_yard, recounted)
    .ends_with("A: 42 head at 16,12 C: 35 head at 72,12 B: 9 head at 20,52")

  // From 20,52, these keys go to 48,24 and then 52,24.
  expect sidebar_after(practice_yard, "{recounted}LllKkkdlg\r")
    .starts_with("Gate 2, 12 ft It's latched west.")
}

test "Tab goes round the groups" {
  expect screen_after(practice_yard, "\t\td").contains("77 head in 2 groups")
  expect screen_after(practice_yard, "\t\t\t\t").contains("at 16,12 ft")
  expect screen_after(blank_yard, "\t").contains("no cattle yet")
}

const commands = [
  "h",
  "j",
  "k",
  "l",
  "lll",
  "jjj",
  "H",
  "K",
  "\t",
  "\r",
  "\r",
  "f",
  "x",
  "p",
  "g",
  "g\r",
  "s",
  "d",
  "u",
  "c7\r",
  "/",
  "/x\r",
  "n",
  "nX\r7\r",
  "\x7f",
  "\tm",
  plan_move,
  "w",
  escape,
]

test "no keys cause a panic, and undo gets back from wherever they lead" (choices: List<u8>) {
  var app = App(Yard(practice_yard))
  typed = choices.first_items(30).map(choice => commands[choice % commands.size]).join("")
  _ = type_keys(edit app, "{typed}{escape}{escape}{"u".repeat(30)}", (50, 8))
  expect app.yard.layout == practice_yard
}
