// Runs the view with no terminal, for the tests of each screen.
import extra/term_ui as ui
import extra/tui { Style }
import ./app { App }
import ./library_file
import ./maintainer { Source, Sources }
import ./model { Model }
import ./moves_file
import ./pins { Pins }
import ./plan { Plan }
import ./samples { sample }
import ./view

pub const up = "\x1b[A"
pub const down = "\x1b[B"
pub const right = "\x1b[C"
pub const left = "\x1b[D"
pub const home = "\x1b[H"
pub const end = "\x1b[F"
pub const escape = "\x1b"

// The keys that select `small` in the sample.
pub const to_small = "{down}{down}{right}{down}{down}"

// The keys that move a result and leave its helpers behind.
pub fn alone(name: Str, file: Str) -> Text { "/{name}\rm{file}\r{end}\r" }

// The same, with all its helpers.
pub fn carrying(name: Str, file: Str) -> Text { "/{name}\rm{file}\r{home}\r" }

// Each of these opens a dialog from the main screen, and between them they open every one, over
// each that it can lie on. `name` is part of the name of a result that can be moved.
pub fn openers(name: Str) -> List<Text> {
  picker = "/{name}\rm"
  [
    "c",
    "/{name[..1]}",
    "a",
    "h",
    "hn",
    "hn\r",
    "h\rl",
    picker,
    "{picker}\r",
    "{picker}New\r",
    "{picker}\r\rl",
    "{picker}\r\rl{end}d",
  ]
}

// `lines` is the screen as it's drawn, and `screen` has one space between its words.
pub data Driver {
  app: App,
  session: ui.Session,
  lines: List<Text> = [],
  screen: Text = "",
  selection: Text = "",
  // What's drawn in the color of notices.
  notice: Text = "",
}

pub fn Driver.new(library: Str = sample, size: (Int, Int) = (80, 30)) -> Driver {
  loaded = library_file.parse(library) catch mistake { panic("{mistake}") }
  var driver = Driver {
    app: App.new(loaded, Plan.new(loaded), Pins.new()),
    session: ui.Session.new(size),
  }

  driver.press("")
  driver
}

// A session at 80 by 24, in which these keys have been pressed.
pub fn after(library: Str, keys: Str) -> Driver {
  var driver = Driver.new(library, (80, 24))
  driver.press(keys)
  driver
}

pub fn Driver.press(edit self, keys: Str) {
  @session.send_keys(keys, uses_alt: false)
  frame = @session.render((edit provider) => with ui.View = edit provider { view.show(edit @app) })
  @lines = frame.text().lines().map(line => copy line)
  @screen = @lines.map(line => squeezed(line)).join("\n")
  @selection = squeezed(ui.highlighted_text(frame))
  runs = frame.runs().flat_map(row => row.filter(run => run.style == Style { color: :cyan }))
  @notice = squeezed(runs.map(run => run.text).join(" "))
}

pub fn Driver.close_dialogs(edit self) {
  while @shows("esc ") { @press(escape) }
}

// Returns the line with one space between its words, so that tests don't depend on column widths.
fn squeezed(line: Str) -> Text { line.words().list().join(" ") }

// The list of moves, as a save would write it.
pub fn Driver.list(self) -> Text { moves_file.write(@app.current.plan, @app.pins) }

pub fn Driver.shows(self, text: Str) -> Bool { @screen.contains(text) }

pub fn Driver.expect_homes(self, plain: Model) {
  layout = @app.layout()
  for id, file in layout.homes {
    expect layout.file_names[file] == plain.entry(layout.lemma(id).name).file
  }
}

// The results that the preview on the screen lists.
pub fn Driver.previewed(self) -> List<Text> {
  @screen.lines().filter_map(line => {
    if line.words().list() is [_, name, "from", ..] { some(copy name) } else { none }
  })
}

// The names on the outline's rows that are marked for pins, of those in view.
pub fn Driver.flagged(self) -> List<Text> {
  @screen.lines()
    .filter(line => line.starts_with("│"))
    .filter_map(line => { copy (try line.cut_text("⚑ ").1).cut(' ').0 })
}

// The longest chain, the average recheck and the average of files affected, as they would be after
// the move that's previewed, or as they are if there's no preview.
pub fn Driver.figures(self) -> Text {
  titles = ["Longest chain of waiting ", "Recheck per edit, average ", "Files affected, average "]
  titles
    .map(title => {
      line = @screen.split_text(title).list().last() else panic("a split has a part")
      words = line.words().list()
      copy if words[1] == "→" { words[2] } else { words[0] }
    })
    .join(", ")
}

// Goes down the whole outline in a tall window of its own, and reads each file's results and
// imports off the screen.
pub fn Driver.read_outline(self) -> Sources {
  var reader = Driver { app: @app, session: ui.Session.new((60, 60)) }
  var sources = Sources { files: Map() }, file = "", previous = ""
  reader.press(home)
  loop {
    words = reader.selection.replace("⚑", "").words().map(word => copy word)
    if reader.selection == previous { return sources }
    if words[0] is "▸" | "▾" {
      file = words[1]
      reader.press(right)
      sources.files[file] = Source { imports: reader.shown_imports() }
    } else {
      sources.files[file].results.push(words[0])
    }

    previous = reader.selection
    reader.press(down)
  }
}

fn Driver.shown_imports(self) -> Set<Text> {
  (_, some(details)) = @screen.cut_text("│Imports ") else panic("no file is selected")
  lines = details.cut_text("\n│Imported by ").0.lines()
  Set.of(lines[1..].map(line => copy line.words().list()[1]))
}
