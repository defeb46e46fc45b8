// cattle-gates [FILE]
//
// Draws a feedlot on the terminal, and plans how to set its gates for a move.
import cli
import io
import json
import screen_io { ScreenIo }
import system { Setting }
import terminal
import extra/term_ui as ui
import ./app { App }
import ./plan_file { PlanFile }
import ./sample
import ./view
import ./yard { Yard }
import ./yard_file { YardFile }

// Plans how to set the gates of a feedlot, so that one group moves without meeting another.
data Options {
  file: cli.File?,  // where the yard is kept. Without one, you get a practice yard that isn't saved
}

Options is cli.Cli { file as "FILE" }

// There's only one way for the yard's file to be changed, and one for the plan's.
claim never uses files except [files.read, YardFile.save, PlanFile.write]

// How long the program has to finish after a signal such as SIGTERM.
const time_to_stop = 5s

// How soon a change is saved, and how often a save that fails is tried again.
const save_interval = 250ms

// Esc is often followed at once by a command, which mustn't be read as Alt.
const screen_options = ui.Options { uses_mouse: false, uses_alt: false }

type State { app: App, file: YardFile? = none, saved_revision: Int = 0, save_problem: Text? = none }

fn load(options: Options) -> State {
  named = options.file else return State { app: App(Yard(sample.layout())) }
  (file, yard) = yard_file.open(named.path())
  State { app: App(yard), file }
}

fn State.needs_saving(self) -> Bool { @file is not none and @saved_revision != @app.revision }

fn State.save(edit self) {
  edit file = @file else return
  file.save(@app.yard.layout) catch e {
    @save_problem = "{e}"
    return
  }

  (@saved_revision, @save_problem) = (@app.revision, none)
}

// Returns the notice to show.
fn write_plan(yard_name: Setting?, text: Str) -> Text {
  named = yard_name else return "The practice yard has no file to write beside."
  {
    file = plan_file.beside(named)
    file.write(text)
    "Wrote the plan to {file.name()}."
  } catch e {
    "Can't write the plan: {e}"
  }
}

fn State.save_status(self) -> view.SaveStatus {
  if @save_problem is some(problem) { return :failing(problem) }
  if @file is none { :practice } else if @needs_saving() { :saving } else { :saved }
}

// Takes over the terminal, runs the view until it ends, and then puts the terminal back.
fn run_on_screen(edit state: State, yard_name: Setting?) -> ui.Ending {
  (ending, received) = terminal.full_screen(time_to_stop, screen => with ScreenIo = screen.io() {
    ui.run(edit state, screen_options, (edit draft, edit provider) => with ui.View = edit provider {
      view.show(edit draft.app, draft.save_status(), text => write_plan(yard_name, text))
      if draft.needs_saving() and ui.every("save", save_interval) { draft.save() }
    })
  })

  // If a signal stopped the program, it exits by that signal once main has returned.
  if received is some(signal) { Signals.exit_with_signal(signal) }
  ending
}

fn report(message: Str) -> u8 {
  io.report(1, "cattle-gates: {system.unquoted_line(message)}")
}

fn main() -> u8 {
  options = cli.read<Options>("cattle-gates") catch e { return cli.report(e) }
  var state = load(options) catch e { return report("can't open the yard: {e}") }
  ending = run_on_screen(edit state, options.file?.setting()) catch e {
    return report("can't use the terminal: {e}")
  }

  if state.needs_saving() { state.save() }
  if state.save_problem is some(problem) {
    Console.print(json.encode(state.app.yard.layout))
    return report("can't save the yard, so it's printed above: {problem}")
  }

  match ending {
    :quit => 0
    :interrupted => 130  // as a shell reports Ctrl-C
  }
}
