// homes LIBRARY
//
// Shows an outline of a proof library's files, in which results can be moved.
import cli
import io
import screen_io { ScreenIo }
import system
import terminal
import extra/term_ui as ui
import ./app { App }
import ./layout { Layout }
import ./library_file
import ./view

// Finds better homes for the results of a proof library.
data Options {
  library: cli.File,  // the files, their results, and what each result uses
}

Options is cli.Cli { library as "LIBRARY" }

type Failure { message: Text }

// How long the program has to finish after a signal such as SIGTERM.
const time_to_stop = 5s

// Takes over the terminal, runs the view until it ends, and then puts the terminal back.
fn run_on_screen(edit app: App) -> ui.Ending {
  (ending, received) = terminal.full_screen(time_to_stop, screen => with ScreenIo = screen.io() {
    ui.run(edit app, (edit draft, edit provider) => with ui.View = edit provider {
      view.show(edit draft)
    })
  })

  // If a signal stopped the program, it exits by that signal once main has returned.
  if received is some(signal) { Signals.exit_with_signal(signal) }
  ending
}

fn load_library(path: Path) -> Layout {
  text = io.read_text(path) catch e { fail Failure { message: "can't read {e.unquoted()}" } }
  library_file.parse(text) catch mistake { fail Failure { message: "{path.display()}: {mistake}" } }
}

fn run(options: Options) -> ui.Ending {
  var app = App.new(load_library(options.library.path()))
  run_on_screen(edit app) catch e { fail Failure { message: "can't use the terminal: {e}" } }
}

fn main() -> u8 {
  options = cli.read<Options>("homes") catch e { return cli.report(e) }
  ending = run(options) catch failure {
    io.print_error("homes: {failure.message}")
    return 1
  }

  match ending {
    :quit => 0
    :interrupted => 130  // as a shell reports Ctrl-C
  }
}
