// backstep FILE
//
// Opens a stack machine's program in a debugger that runs in both directions.
import cli
import io
import screen_io { ScreenIo }
import system
import terminal
import extra/term_ui as ui
import ./app { App }
import ./assembler { assemble }
import ./view

// Debugs a stack machine's program, forward and backward.
data Options { file: cli.File }

Options is cli.Cli { file as "FILE" }

// How long the program has to finish after a signal such as SIGTERM.
const time_to_stop = 5s

// Takes over the terminal, runs the view until it ends, and then puts the terminal back.
fn run_on_screen(edit app: App) -> ui.Ending {
  (ending, received) = terminal.full_screen(time_to_stop, screen => with ScreenIo = screen.io() {
    ui.run(edit app, (edit draft, edit provider) => with ui.View = edit provider {
      view.show(edit draft)
    })
  })

  // If a signal stopped the program, it exits by that signal once main has returned.
  if received is some(signal) { Signals.exit_with_signal(signal) }
  ending
}

fn main() -> u8 {
  options = cli.read<Options>("backstep") catch e { return cli.report(e) }
  path = options.file.path()
  source = io.read_text(path) catch e { return io.report(1, "backstep: {e}") }
  program = assemble(source) catch e {
    message = "{path.display()}:{e.line + 1}: {e.message}"
    return io.report(1, "backstep: {system.unquoted_line(message)}")
  }

  var app = App.new(path.display(), program)
  ending = run_on_screen(edit app) catch e {
    return io.report(1, "backstep: can't use the terminal: {e}")
  }

  match ending {
    :quit => 0
    :interrupted => 130  // as a shell reports Ctrl-C
  }
}
