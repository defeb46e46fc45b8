// These tests run the real main on a fake terminal. Time is simulated, so waiting takes no time.
import sockets { FakeSignals }
import system { FakeDisk, FakeEnv, FakeLog, FakeStdin, FakeStdout }
import unix { FakeTerminal }
import extra/tui
import ./group { Head }
import ./pen { Pen }
import ./screens { escape, plan_move }
import ./sketches { feet }

with Env = FakeEnv { vars: Map(), arguments: ["yard.json"] },
  Fs, Disk, FileInfo, FileControl = FakeDisk.new(),
  Log = FakeLog.new(),
  Signals = FakeSignals.new(),
  Stdin = FakeStdin { input: [], stays_open: true },
  Stdout, Console = FakeStdout.new(),
  Terminal = FakeTerminal.new()

test "q quits, and the terminal is put back" {
  // If the q were lost, the program would rightly keep running.
  run_as_written()
  Stdin.after(1s, "p")
  Stdin.after(2s, "q")
  expect main() == 0 and Terminal.mode is :normal
  expect Stdout.out.contains("Cattle Alley Gates")
}

test "Ctrl-C isn't a success" {
  run_as_written()
  Stdin.after(1s, "\x03")
  expect main() == 130
}

test "the terminal is put back after SIGTERM" {
  run_as_written()  // If the signal were lost, the program would rightly keep running.
  Signals.after(1s, :term)
  _ = main()
  expect Terminal.mode is :normal and Signals.exit_signal == :term
}

test "it says so if there's no terminal" {
  Terminal.attached = false
  expect main() == 1 and Log.lines.any(line => line.contains("can't use the terminal"))
}

fn stored() -> Yard { yard_file.open("yard.json").1 }

test "a move is saved, even if a signal comes straight after it" {
  run_as_written()
  Fs.files["yard.json"] = json.encode(sample.layout()).into_bytes()
  Stdin.after(1s, "{plan_move}\r")
  Signals.after(1100ms, :term)
  _ = main()
  expect "{stored().layout.groups[0].spot}" == "68,48"
}

test "a q in a name or a limit doesn't quit, and the name is saved" {
  run_as_written()
  Fs.files["yard.json"] = json.encode(sample.layout()).into_bytes()
  Stdin.after(1s, "nq\rq5\r")
  Stdin.after(2s, "q")
  expect main() == 0
  expect stored().layout.pens.map(pen => (pen.name, pen.limit)) == [("q", 5)]
}

test "an undo is saved too" {
  run_as_written()
  Stdin.after(1s, "plp")
  Stdin.after(2s, "uq")
  expect main() == 0 and stored().fencing.posts.size == 1
}

test "a yard that can't be saved says so, and is printed at the end" {
  run_as_written()
  Fs.free_bytes = 0
  Stdin.after(1s, "p")
  Stdin.after(2s, "q")
  expect main() == 1
  expect Stdout.out.contains("Not saved") and Stdout.out.contains(`"extra_posts":[{"x":2,"y":2}]`)
}

test "a file that breaks a rule is refused, and left alone" {
  (good, bad, reason) = each(
    (`"length":12`, `"length":11`, "doesn't reach its post"),
    (`"spot":{"x":18,`, `"spot":{"x":2,`, "Groups A and C would meet."),
    (`"head":42`, `"head":-1`, "head"),
    ("fences", "recipes", "isn't known"),
  )
  expect_refused(json.encode(sample.layout()).replace(good, bad), reason)
}

test "so is one that breaks a naming rule" {
  (good, bad, reason) = each(
    (`"Bulls"`, `"sICK"`, "Pen Sick already has that name."),
    (`"Bulls"`, `""`, "1 to 12 letters"),
    (`"Bulls"`, `"Bulls-and-cows"`, "1 to 12 letters"),
    (`"Bulls"`, `"X/Y"`, "1 to 12 letters"),
    (`"limit":50`, `"limit":0`, "limit"),
    (`"limit":50`, `"limit":1000000`, "limit"),
    (`{"x":11,"y":3}`, `{"x":2,"y":2}`, "Pens 12 and Sick would be one pen."),
    (`{"x":11,"y":3}`, `{"x":13,"y":7}`, "Pen Sick's name would be on a fence or a gate."),
    (`{"x":11,"y":3}`, `{"x":900,"y":3}`, "Pen Sick wouldn't be fenced in."),
  )
  expect_refused(json.encode(sketches.named_sample()).replace(good, bad), reason)
}

fn expect_refused(text: Str, reason: Str) {
  Fs.files["yard.json"] = copy text.bytes
  expect main() == 1 and Fs.files["yard.json"] == text.bytes
  expect Log.lines.any(line => line.contains(reason))
}

const north_plan = "/12\rm/se\r"
const down = "\x1b[B"

fn keep_north_yard(path: Str = "north.json") {
  Fs.files[path] = json.encode(sketches.named_sample()).into_bytes()
}

// Runs the program, types the keys and quits. Returns the last screen.
fn session(arguments: List<Text>, typed: Str) -> Text {
  run_as_written()
  Env.arguments = arguments
  Stdin.after(1s, typed)
  Stdin.after(2s, "q")
  expect main() == 0

  // The screen is gone once the terminal has been put back.
  shown = Stdout.out.utf8_lossy().split_text("\x1b[?1049l").list()
  var pane = tui.Pane.new(80, Terminal.rows, 0)
  _ = pane.push(shown[shown.size - 2].bytes)
  pane.frame(0).text()
}

test "w writes the plan beside the yard's file" {
  (yard, plan, name) = each(
    ("north.json", "north.txt", "north.txt"),
    ("lots/east.2027.json", "lots/east.2027.txt", "east.2027.txt"),
    ("lots.old/north", "lots.old/north.txt", "north.txt"),
  )
  keep_north_yard(yard)
  before = copy Fs.files[yard]
  screen = session([yard], "{north_plan}w")
  expect screen.contains("Wrote the plan to {name}.")
    and screen.contains("w\u{a0}write\u{a0}it\u{a0}down")
  expect Fs.files[plan] == sketches.plan_for_a.bytes
  expect Fs.files.size == 2 and Fs.files[yard] == before
}

// Keeps a yard whose pen South can't be shut without a way out of the yard opening.
fn keep_yard_with_no_safe_order(head: Head) {
  var layout = sketches.alley_with_open_ends()
  layout.groups[0].head = head
  layout.pens = [Pen { name: "South", spot: feet(44, 52), limit: 20 }]
  Fs.files["north.json"] = json.encode(layout).into_bytes()
}

test "a named pen with no safe order has its way out written among its gates' lines" {
  keep_yard_with_no_safe_order(head: 20)
  _ = session(["north.json"], "\tm/south\rw")
  lines = io.read_text("north.txt").lines()
  expect lines[..2] == ["Move A, 20 head, from 16,12 to pen South", "THEY COULD LEAVE THE YARD"]
  expect lines.last_items(4) == [
    "Once they're all in pen South:",
    "Gate 2 (pen South): latch east at 16,40",
    "WAY OUT OF THE YARD at 4,32",
    "Gate 3 (pen South): latch west at 64,40",
  ]
}

test "that pen's limit still refuses a move" {
  keep_yard_with_no_safe_order(head: 21)
  expect session(["north.json"], "\tm/south\r").contains("Pen South holds only 20 head.")
}

test "the example in README.md runs as shown" {
  drawn = "fLL\rJ\rHH\rK\r\r" + "LfJ\r\r" + "kxkkk\r" + "g\r" + "hhhc25\r"
  (then, expected) =
    each(("", "Wrote the plan to yard.txt."), ("\r", "Moved group A, all 25 head."))
  screen = session(["yard.json"], "{drawn}mL\rw{then}")
  expect screen.contains(expected)
  expect io.read_text("yard.txt") == """
    Move A, 25 head, from 16,12 to 36,12
    No side alley is left open.
    Hold them back, and set:
    Gate 1: swing open
    Once they're all in:
    Gate 1: latch south at 28,24

    """
}

test "the whole plan is written however far I've scrolled, and I stay on the same line" {
  keep_north_yard()
  Terminal.rows = 16
  screen = session(["north.json"], "{north_plan}{down.repeat(3)}w")
  expect io.read_text("north.txt") == sketches.plan_for_a

  // Gate 6 is hinged there.
  expect screen.contains("at 40,52 ft") and screen.contains("Gate 6 (pen Bulls)")
  expect not screen.contains("Once they're all in")
}

test "writing a plan changes nothing in the yard, and leaves nothing to undo" {
  keep_north_yard()
  screen = session(["north.json"], "{north_plan}w{escape}{escape}u")
  expect screen.contains("A: 42 head in pen 12") and screen.contains("nothing to undo")
}

test "the next plan replaces the last, and making or undoing the move leaves it as it is" {
  keep_north_yard()
  _ = session(["north.json"], "{north_plan}w")
  (then, expected) = each(
    ("", "Wrote the plan to north.txt."),
    ("\r", "Moved group C, all 35 head, to pen SE."),
    ("\ru", "C: 35 head at 72,12"),
  )
  expect session(["north.json"], "\t\t\tm/se\rw{then}").contains(expected)
  expect io.read_text("north.txt") == sketches.plan_for_c
}

test "a plan that can't be written says why, and the move can still be made" {
  keep_north_yard()
  Fs.files["north.txt/kept"] = [1]
  (then, expected) = each(
    ("", `Can't write the plan: "north.txt": it's a folder`),
    ("\r", "Moved group A, all 42 head, to pen SE."),
  )
  expect session(["north.json"], "{north_plan}w{then}").contains(expected)
  expect io.list_names("north.txt") == ["kept"] and Fs.files["north.txt/kept"] == [1]
}

test "a full disk leaves the last plan" {
  keep_north_yard()
  io.save("north.txt", sketches.plan_for_c)
  Fs.free_bytes = 0
  expect session(["north.json"], "{north_plan}w").contains("Can't write the plan: ")
  expect io.read_text("north.txt") == sketches.plan_for_c
}

test "w leaves my notes and a damaged yard as they were, and the move can still be made" {
  keep_north_yard()
  yard = copy Fs.files["north.json"]
  kept = each(copy "Move the hay on Friday".bytes, copy yard[..yard.size - 8])
  Fs.files["north.txt"] = kept
  (then, expected) = each(
    ("", "Can't write the plan: north.txt isn't a plan."),
    ("\r", "Moved group A, all 42 head, to pen SE."),
  )
  expect session(["north.json"], "{north_plan}w{then}").contains(expected)
  expect Fs.files["north.txt"] == kept
}

test "w replaces an empty file, or another group's plan" {
  keep_north_yard()
  io.save("north.txt", each("", sketches.plan_for_c))
  expect session(["north.json"], "{north_plan}w").contains("Wrote the plan to north.txt.")
  expect io.read_text("north.txt") == sketches.plan_for_a
}

test "a whole copy of the yard is refused as a yard" {
  for path in ["north.json", "north.txt"] { keep_north_yard(path) }
  expect session(["north.json"], "{north_plan}w")
    .contains("Can't write the plan: it would replace the yard that's kept in north.txt.")
  expect Fs.files["north.txt"] == Fs.files["north.json"]
}

test "a yard that's kept as north.txt outlasts w, and is still saved" {
  keep_north_yard("north.txt")
  expect session(["north.txt"], "{north_plan}w")
    .contains("Can't write the plan: it would replace the yard that's kept in north.txt.")
  expect session(["north.txt"], "{north_plan}w\r").contains("Moved group A")
  expect "{yard_file.open("north.txt").1.layout.groups[0].spot}" == "68,48"
}

test "the practice yard writes nothing" {
  expect session([], "{plan_move}w").contains("The practice yard has no file to write beside.")
  expect session([], "{plan_move}w\r").contains("Moved group A, all 42 head.")
  expect Fs.files.is_empty()
}

test "w writes nothing unless a plan is being reviewed" {
  keep_north_yard()
  typed = each("", "/12\rm", "{north_plan}{escape}", "{north_plan}\r", "f", "x", "g", "c")
  screen = session(["north.json"], "{typed}w")
  expect not io.exists("north.txt") and not screen.contains("write")
}

test "w is just a letter in a name" {
  keep_north_yard()
  expect session(["north.json"], "LLLlllnwest\r\r").contains("C: 35 head in pen west")
  expect not io.exists("north.txt")
}
