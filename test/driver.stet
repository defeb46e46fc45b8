// Runs the built program, PROGRAM, on a terminal of its own.
import exec
import net
import settings
import tasks
import extra/tui

// Plays the program's output on `screen`, which is a terminal emulator, until that shows `text`.
fn wait_for(terminal: net.Conn, edit screen: tui.Pane, text: Str) {
  while not screen.frame(0).text().contains(text) {
    output = tasks.limit_waits(60s, () => terminal.next()) catch _ { none }
    _ = screen.push(output else panic("it didn't show {text}, but {screen.frame(0).text()}"))
  }
}

// Opens the file, working in `folder`. For each step, types its keys and waits to see its text.
// Then quits.
pub fn run(steps: [(Str, Str)], file: Str = "yard.json", folder: Path = ".") {
  program = settings.program("PROGRAM") else panic("PROGRAM isn't set")
  options = exec.Start {
    input: :terminal,
    output: :terminal,
    folder,
    rows: 24,
    columns: 80,
    input_permit: exec.any_input(),
  }

  :started(child) =
    exec.start("{program} {exec.any_argument(file)}", options) else panic("it didn't start")
  terminal = Exec.stream(child, :input) else panic("it has no terminal")
  var screen = tui.Pane.new(80, 24, 0)
  for (keys, text) in steps {
    terminal.add(keys.bytes)
    wait_for(terminal, edit screen, text)
  }

  terminal.add("q".bytes)

  // Read to the end, since it can't end while the terminal's buffer is full.
  while tasks.limit_waits(10s, () => terminal.next()) is not none {}
  if not exec.wait_for_end(child) is :exited(0) { panic("it didn't end cleanly") }
}
