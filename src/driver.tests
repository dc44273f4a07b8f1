// Runs the view with no terminal, for the tests of each screen.
import extra/term_ui as ui
import ./app { App }
import ./library_file
import ./plan { Plan }
import ./view

pub const up = "\x1b[A"
pub const down = "\x1b[B"
pub const right = "\x1b[C"
pub const left = "\x1b[D"
pub const escape = "\x1b"

// The keys that select `small` in the sample.
pub const to_small = "{down}{down}{right}{down}{down}"

// The helper `small` makes Polynomials and Galois wait for Limits, which they don't otherwise need.
pub const sample = """
  Base
    zero 1
  Galois
    galois 30 roots
  Limits
    tiny 1 zero
    small 1 tiny
    squeeze 20 small
  Polynomials
    roots 10 small
  """

pub data Driver { app: App, session: ui.Session, screen: Text = "", selection: Text = "" }

pub fn Driver.new(library: Str = sample, size: (Int, Int) = (80, 30)) -> Driver {
  loaded = library_file.parse(library) catch mistake { panic("{mistake}") }
  var driver = Driver { app: App.new(loaded, Plan.new(loaded)), session: ui.Session.new(size) }
  driver.press("")
  driver
}

pub fn Driver.press(edit self, keys: Str) {
  @session.send_keys(keys, uses_alt: false)
  frame = @session.render((edit provider) => with ui.View = edit provider { view.show(edit @app) })
  @screen = frame.text().lines().map(line => squeezed(line)).join("\n")
  @selection = squeezed(ui.highlighted_text(frame))
}

// Returns the line with one space between its words, so that tests don't depend on column widths.
fn squeezed(line: Str) -> Text { line.words().list().join(" ") }

pub fn Driver.shows(self, text: Str) -> Bool { @screen.contains(text) }
