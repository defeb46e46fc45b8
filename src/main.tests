// These tests run the real main on a fake terminal. Time is simulated, so waiting takes no time.
import sockets { FakeSignals }
import system { FakeDisk, FakeEnv, FakeLog, FakeStdin, FakeStdout }
import unix { FakeTerminal }
import ./sketches

with Env = FakeEnv { vars: Map(), arguments: ["yard.json"] },
  Fs, Disk, FileInfo, FileControl = FakeDisk.new(),
  Log = FakeLog.new(),
  Signals = FakeSignals.new(),
  Stdin = FakeStdin { input: [], stays_open: true },
  Stdout, Console = FakeStdout.new(),
  Terminal = FakeTerminal.new()

test "q quits, and the terminal is put back" {
  // If the q were lost, the program would rightly keep running.
  run_as_written()
  Stdin.after(1s, "p")
  Stdin.after(2s, "q")
  expect main() == 0 and Terminal.mode is :normal
  expect Stdout.out.contains("Cattle Alley Gates")
}

test "Ctrl-C isn't a success" {
  run_as_written()
  Stdin.after(1s, "\x03")
  expect main() == 130
}

test "the terminal is put back after SIGTERM" {
  run_as_written()  // If the signal were lost, the program would rightly keep running.
  Signals.after(1s, :term)
  _ = main()
  expect Terminal.mode is :normal and Signals.exit_signal == :term
}

test "it says so if there's no terminal" {
  Terminal.attached = false
  expect main() == 1 and Log.lines.any(line => line.contains("can't use the terminal"))
}

fn stored() -> Yard { yard_file.open("yard.json").1 }

test "a move is saved, even if a signal comes straight after it" {
  run_as_written()
  Fs.files["yard.json"] = json.encode(sample.layout()).into_bytes()
  Stdin.after(1s, "mLLLJJ\r\r")
  Signals.after(1100ms, :term)
  _ = main()
  expect "{stored().layout.groups[0].spot}" == "68,48"
}

test "a q in a name or a limit doesn't quit, and the name is saved" {
  run_as_written()
  Fs.files["yard.json"] = json.encode(sample.layout()).into_bytes()
  Stdin.after(1s, "nq\rq5\r")
  Stdin.after(2s, "q")
  expect main() == 0
  expect stored().layout.pens.map(pen => (pen.name, pen.limit)) == [("q", 5)]
}

test "an undo is saved too" {
  run_as_written()
  Stdin.after(1s, "plp")
  Stdin.after(2s, "uq")
  expect main() == 0 and stored().fencing.posts.size == 1
}

test "a yard that can't be saved says so, and is printed at the end" {
  run_as_written()
  Fs.free_bytes = 0
  Stdin.after(1s, "p")
  Stdin.after(2s, "q")
  expect main() == 1
  expect Stdout.out.contains("Not saved") and Stdout.out.contains(`"extra_posts":[{"x":2,"y":2}]`)
}

test "a file that breaks a rule is refused, and left alone" {
  (good, bad, reason) = each(
    (`"length":12`, `"length":11`, "doesn't reach its post"),
    (`"spot":{"x":18,`, `"spot":{"x":2,`, "Groups A and C would meet."),
    (`"head":42`, `"head":-1`, "head"),
    ("fences", "recipes", "isn't known"),
  )
  expect_refused(json.encode(sample.layout()).replace(good, bad), reason)
}

test "so is one that breaks a naming rule" {
  (good, bad, reason) = each(
    (`"Bulls"`, `"sICK"`, "Pen Sick already has that name."),
    (`"Bulls"`, `""`, "1 to 12 letters"),
    (`"Bulls"`, `"Bulls-and-cows"`, "1 to 12 letters"),
    (`"Bulls"`, `"X/Y"`, "1 to 12 letters"),
    (`"limit":50`, `"limit":0`, "limit"),
    (`"limit":50`, `"limit":1000000`, "limit"),
    (`{"x":11,"y":3}`, `{"x":2,"y":2}`, "Pens 12 and Sick would be one pen."),
    (`{"x":11,"y":3}`, `{"x":13,"y":7}`, "Pen Sick's name would be on a fence or a gate."),
    (`{"x":11,"y":3}`, `{"x":900,"y":3}`, "Pen Sick wouldn't be fenced in."),
  )
  expect_refused(json.encode(sketches.named_sample()).replace(good, bad), reason)
}

fn expect_refused(text: Str, reason: Str) {
  Fs.files["yard.json"] = copy text.bytes
  expect main() == 1 and Fs.files["yard.json"] == text.bytes
  expect Log.lines.any(line => line.contains(reason))
}
