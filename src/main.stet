// homes LIBRARY MOVES
//
// Shows an outline of a proof library's files, in which results can be moved. The moves are
// saved in MOVES as they're made, and if that's already there, the session carries on from it.
import cli
import file_details
import io
import screen_io { ScreenIo }
import system
import terminal
import extra/term_ui as ui
import ./app { App }
import ./library_file
import ./moves_file
import ./saver { Saver }
import ./view

// Nothing else writes to a file, so every save looks first at what it would replace. `with_parent`
// only opens the list's folder.
claim never uses files except [files.read, file_details.with_parent, Saver.save]

// Finds better homes for the results of a proof library.
data Options {
  library: cli.File,  // the files, their results, and what each result uses
  moves: cli.File,    // where the list of moves is saved, and resumed from
}

Options is cli.Cli { library as "LIBRARY", moves as "MOVES" }

type Failure { message: Text }

// How long the program has to finish after a signal such as SIGTERM.
const time_to_stop = 5s

// How often the list on disk is looked at, and a save that failed is tried again.
const check_interval = 2s

// `tried_count` is the app's count of changes when a save was last tried, if one has been.
type State { app: App, saver: Saver, tried_count: Size? = none }

fn load(library_path: Path, moves_path: Path) -> State {
  (library_text, (saver, moves_text)) = (
    io.read_text(library_path),
    Saver.open(moves_path),
  ) catch e {
    fail Failure { message: "can't read {e.unquoted()}" }
  }

  loaded = library_file.parse(library_text) catch mistake {
    fail Failure { message: "{library_path.display()}: {mistake}" }
  }

  (resumed, pins) = moves_file.replay(moves_text, loaded) catch mistake {
    fail Failure { message: "{moves_path.display()}: {mistake}" }
  }

  var state = State { app: App.new(loaded, resumed, pins), saver }
  state.keep_saved()
  state
}

fn State.is_save_due(self) -> Bool {
  not @app.is_only_looking() and @tried_count != @app.change_count
}

// Saves the plan and the pins, unless their list is still on disk. Another program may have removed
// or replaced that since the last save. While the user is only looking, it just compares the two.
fn State.keep_saved(edit self) {
  // The moves only count as saved if those of the current plan were just written, or found there.
  claim if @app.saving is :saved and not @app.is_only_looking() {
    (any Saver.save(_, text) returned _ { text == moves_file.write(@app.current.plan, @app.pins) })
      or any Saver.holds(_, text) returned true {
        text == moves_file.write(@app.current.plan, @app.pins)
      }
  }

  claim if @app.saving is :saved and @app.is_only_looking() {
    any Saver.compare(_, text, is_blank) returned :saved {
      text == moves_file.write(@app.current.plan, @app.pins)
        and is_blank == (@app.current.plan.moves.is_empty() and @app.pins.is_empty())
    }
  }

  claim if @app.is_only_looking() {
    Saver.save never called
  } else {
    @app.saving is :saved | :failed(_)
  }

  list = moves_file.write(@app.current.plan, @app.pins)
  if @app.is_only_looking() {
    @app.saving = @saver.compare(list, is_blank: @app.has_nothing_to_list())
  } else if @is_save_due() or @app.saving is not :saved or not @saver.holds(list) {
    @tried_count = @app.change_count
    @app.saving = :saved
    @saver.save(list) catch e { @app.saving = :failed("{e}") }
  }
}

// This comes before the view, so that the screen never says that a move is saved until it is.
fn State.autosave(edit self) {
  if ui.every("check", check_interval) or @is_save_due() { @keep_saved() }
}

// The last chance to keep the user's work, once the screen has closed.
fn State.save_or_print(edit self) {
  // A session that has changed the plan only ends well if its list is on disk at the end.
  claim if succeeds and not @app.is_only_looking() {
    (any Saver.save(_, text) returned _ { text == moves_file.write(@app.current.plan, @app.pins) })
      or any Saver.holds(_, text) returned true {
        text == moves_file.write(@app.current.plan, @app.pins)
      }
  }

  @keep_saved()
  if @app.saving is :failed(reason) {
    Console.print(moves_file.write(@app.current.plan, @app.pins))
    fail Failure { message: "can't save the moves, so they're printed above: {reason}" }
  }
}

// Takes over the terminal, runs the view until it ends, and then puts the terminal back.
fn run_on_screen(edit state: State) -> ui.Ending {
  // Keys that are pressed during a search come together, and Escape and the next would pass for
  // Alt.
  options = ui.Options { uses_alt: false }
  (ending, received) = terminal.full_screen(time_to_stop, screen => with ScreenIo = screen.io() {
    ui.run(edit state, options, (edit draft, edit provider) => with ui.View = edit provider {
      draft.autosave()
      view.show(edit draft.app)
    })
  })

  // If a signal stopped the program, it exits by that signal once main has returned.
  if received is some(signal) { Signals.exit_with_signal(signal) }
  ending
}

fn run(options: Options) -> ui.Ending {
  var state = load(options.library.path(), options.moves.path())
  ending = run_on_screen(edit state) catch e {
    state.save_or_print()
    fail Failure { message: "can't use the terminal: {e}" }
  }

  state.save_or_print()
  ending
}

fn main() -> u8 {
  options = cli.read<Options>("homes") catch e { return cli.report(e) }
  ending = run(options) catch failure {
    io.print_error("homes: {failure.message}")
    return 1
  }

  match ending {
    :quit => 0
    :interrupted => 130  // as a shell reports Ctrl-C
  }
}
