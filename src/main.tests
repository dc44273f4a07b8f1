// These tests run the real main on a fake terminal. Time is simulated, so waiting takes no time.
import queue
import random
import sockets { FakeSignals }
import system { FakeDisk, FakeEnv, FakeLog, FakeStdout }
import tasks
import unix { FakeStderr, FakeTerminal }
import extra/tui
import ./driver { Driver, after, alone, down, end, escape, left, openers, right, to_small, up }
import ./model { Model }
import ./samples { maths, sample }

fn disk_with_library() -> FakeDisk {
  var disk = FakeDisk.new()
  disk.files["library.txt"] = copy sample.bytes
  disk
}

// Each item is the keys that were pressed together.
type Keys = List<u8>

shared port Keyboard = queue.Queue<Keys> { handle }

fn keyboard(take request: queue.Request<Keys>) -> queue.Response<Keys> { Keyboard.handle(request) }

// A read from std's FakeStdin doesn't wake for keys that are typed after it has begun to wait.
type KeyboardInput {}

KeyboardInput is Stdin {
  fn read(self, _max_bytes: Int) -> Stdin.read {
    if queue.pop(keyboard) is :ok(keys) { :ok(keys) } else { :canceled }
  }

  fn read_into(self, edit _into: [u8]) -> Stdin.read_into { panic("the screen calls read") }

  fn open_file(self) -> Stdin.open_file { :stream }

  fn stat_file(self) -> Stdin.stat_file { :stream }
}

with Env = FakeEnv { vars: Map(), arguments: ["library.txt", "moves.txt"] },
  Fs, Disk, FileInfo, FileControl = disk_with_library(),
  Keyboard = queue.Queue<Keys>.new(100),
  Log = FakeLog.new(),
  Signals = FakeSignals.new(),
  Stderr = FakeStderr {},
  Stdin = KeyboardInput {},
  Stdout, Console = FakeStdout.new(),
  Terminal = FakeTerminal.new()

// Runs the program while `user` acts, and returns its exit code. If it's still running after that,
// Ctrl-C stops it.
pub fn session(user: fn()) -> u8 {
  Stdout.out.clear()
  (_, exit_code) = tasks.all(
    () => {
      wait(moment)
      user()
      press(ctrl_c)
    },
    () => main(),
  )

  _ = queue.drain(keyboard)
  exit_code
}

// Long enough for a lone Escape to be read, and far shorter than the time between looks at the
// disk.
const moment = 100ms

const ctrl_c = "\x03"

// Types these keys all at once, and lets the program deal with them.
pub fn press(keys: Str) {
  // The queue only fills once the program has ended, and then the keys are dropped.
  if not keys.is_empty() { _ = queue.try_put(keyboard, copy keys.bytes) }
  wait(moment)
}

fn wait(time: Duration) { _ = tasks.sleep(time) }

// The program has looked at the list on disk by the end of this.
pub fn wait_for_check() { wait(3s) }

pub fn screen() -> Text {
  var pane = tui.Pane.new(80, 24, 0)
  _ = pane.push(Stdout.out)
  pane.frame(0).text()
}

pub fn shows(text: Str) -> Bool { screen().contains(text) }

// Whether the last session wrote this at any time, on the screen or after it had closed.
pub fn has_written(text: Str) -> Bool { Stdout.out.contains(text) }

pub fn put_library(text: Str) { Fs.files["library.txt"] = copy text.bytes }

// Puts this in the list's file, or removes that.
pub fn put_list(contents: Str?) {
  _ = Fs.files.swap_remove("moves.txt")
  if contents is some(text) { Fs.files["moves.txt"] = copy text.bytes }
}

pub fn has_list() -> Bool { Fs.files.has("moves.txt") }

pub fn saved_moves() -> Text { Fs.files["moves.txt"].utf8_lossy() }

pub fn destinations_in(list: [u8]) -> List<Text> {
  list.utf8_lossy().lines().filter_map(line => copy (try line.strip_prefix("move to ")).cut(' ').0)
}

pub const warning = "# Make these moves in order. Saving again replaces any comments that you add."

// These make a move in the sample, and one in the example library.
pub const move_small = "{to_small}mBase\r\r"
pub const move_to_z = "/four_squares\rmZ\r\r"

test "q quits, and the terminal is put back" {
  // If the q were lost, the program would rightly keep running.
  run_as_written()
  exit_code = session(() => {
    wait_for_check()
    press("q")
  })

  expect exit_code == 0 and Terminal.mode is :normal and has_written("Polynomials")
}

test "Ctrl-C isn't a success" {
  run_as_written()
  expect session(() => press(ctrl_c)) == 130
}

test "the terminal is put back after SIGTERM" {
  run_as_written()  // If the signal were lost, the program would rightly keep running.
  Signals.after(1s, :term)
  _ = session(() => {
    wait(1s)
    expect Terminal.mode is :normal
  })

  expect Signals.exit_signal == :term
}

test "it says so if there's no terminal" {
  Terminal.attached = false
  expect main() == 1 and Stderr.bytes.contains("can't use the terminal")
}

test "it says so if the library is missing" {
  _ = Fs.files.swap_remove("library.txt")
  expect main() == 1 and Stderr.bytes == "homes: can't read library.txt: no such file or folder\n"
}

test "a mistake in the library is reported with its line" {
  put_library("A\n  a 1 b\n")
  expect main() == 1
    and Stderr.bytes == "homes: library.txt: line 2: a uses b, which isn't listed\n"
}

test "a move is saved as soon as it's made" {
  run_as_written()
  exit_code = session(() => {
    press(move_small)
    expect saved_moves().contains("move to Base\n  tiny from Limits")
    press("q")
  })

  expect exit_code == 0
}

test "a move is saved however the session ends" {
  run_as_written()
  last_key = each("q", ctrl_c, "")
  Signals.after(1s, :hup)
  _ = session(() => {
    press(move_small + last_key)
    wait(1s)
    expect Terminal.mode is :normal
  })

  expect saved_moves().contains("small from Limits")
}

test "a later session carries on from the saved moves, and can undo them" {
  run_as_written()
  put_list(after(sample, move_small).list())
  expect session(() => press("uq")) == 0 and has_written("−32%") and has_written("1 move saved")
  expect not saved_moves().contains("move to")
}

test "a move with only some of its helpers is saved as one, resumed and undone" {
  run_as_written()
  put_library(maths)
  expect session(() => press("/heine_borel\rmData.Real\r\rq")) == 0
  expect saved_moves().count("move to") == 1
  expect saved_moves()
      .lines()
      .filter(line => line.contains(" from "))
      .map(line => line.trim().cut(' ').0)
    == ["limit_unique", "squeeze", "heine_borel"]

  exit_code = session(() => {
    expect ["3m41s", "4m52s", "6.7", "1 move saved"].all(text => shows(text))
    press("u")
    expect ["5m24s", "5m29s", "7.8"].all(text => shows(text)) and not shows("→")
    press("q")
  })

  expect exit_code == 0
}

test "a pin is saved as soon as it's made, and a later session has it" {
  run_as_written()
  put_library(maths)
  first = session(() => {
    press("/sq_nonneg\rp")
    expect saved_moves().ends_with("\npinned\n  sq_nonneg  # in Analysis.Limits\n")
    press("q")
  })

  later = session(() => {
    press("/sq_nonneg\rm")
    expect shows("⚑ Analysis.Limits") and shows("⚑ sq_nonneg")
    expect shows("sq_nonneg is pinned.") and shows("1 pin saved")
    press("l")
    expect shows("sq_nonneg  # in Analysis.Limits")
    press(escape)
    press("pq")
  })

  expect (first, later) == (0, 0) and saved_moves() == "{warning}\n"
}

test "a result that was moved and then pinned isn't moved back by a later session's undo" {
  run_as_written()
  expect session(() => press("{move_small}pq")) == 0
  list = saved_moves()
  exit_code = session(() => {
    press("u")
    expect shows("Can't undo: small is pinned.") and shows("1 pin and 1 move saved")
    wait_for_check()
    press("q")
  })

  expect exit_code == 0 and saved_moves() == list
}

test "pins that were written by hand aren't called saved, and are printed if they can't be" {
  run_as_written()
  put_list("pinned\n zero\n")
  Fs.free_bytes = 0
  expect session(() => press("wq")) == 1 and has_written("Press w") and not has_written("pin saved")
  expect has_written("\n  zero  # in Base")
}

test "a list that differs, such as one written by hand, is brought up to date by w" {
  run_as_written()
  put_list("move to Base\n tiny from Limits\n small from Limits\n")
  exit_code = session(() => {
    wait_for_check()
    expect shows("−32%") and shows("Press w to save this one.") and not saved_moves().contains("#")
    press("w")
    expect shows("1 move saved") and not shows("Press w")
    expect saved_moves().contains("# add: Polynomials imports Base")
    press("q")
  })

  expect exit_code == 0
}

test "a list that was saved before the library changed isn't passed off as the current one" {
  run_as_written()

  // `squeeze` has gained a use of `zero` since, so Squeeze would have to import Base too.
  list = "{warning}\n\nmove to Squeeze  # a new file\n  squeeze from Limits  # at the top\n"
    + "  # add: Squeeze imports Limits\n"
  put_list(list)
  put_library(sample.replace("squeeze 20 small", "squeeze 20 small zero"))
  expect session(() => press("q")) == 0 and saved_moves() == list
  expect not has_written("1 move saved")
}

// Returns the list that a few drawn moves leave.
fn drawn_list(plain: Model, edit rng: random.Rng) -> Text {
  var user = Driver.new(plain.text())
  for _ in 0..3 {
    (name, destination) = plain.draw_move(edit rng)
    user.press("/{name}\rm{destination}\r\r")
    user.close_dialogs()
  }

  user.list()
}

test "whatever has changed since, a list is called saved just if it's the one for today's library" (
  seed: u64,
) {
  run_as_written()
  var rng = random.new(seed)
  var plain = Model.drawn(edit rng)
  var parts = drawn_list(plain, edit rng).split_text("\n\n").map(part => copy part.trim())
  if parts.size < 2 { return }

  // She may have cut a move out of the list, and the library may have gained or lost uses.
  if parts.size > 2 and rng.chance(0.3) { _ = parts.remove(1) }
  for edit entry in plain.entries {
    if rng.chance(0.1) { _ = entry.needs.pop() }
    if entry.name != "r0" and rng.chance(0.1) { entry.needs.push("r0") }
  }

  list = parts.join("\n\n") + "\n"
  put_list(list)
  put_library(plain.text())
  exit_code = session(() => press("q"))
  expect saved_moves() == list
  if exit_code != 0 {
    expect Stderr.bytes.starts_with("homes: moves.txt: line ")
    return
  }

  (resumed, pins) = moves_file.replay(list, library_file.parse(plain.text()))
  current = moves_file.write(resumed, pins)
  is_called_saved = has_written("move saved") or has_written("moves saved")
  expect is_called_saved == (list == current)
  if is_called_saved {
    var by_hand = Driver.new(plain.text()).read_outline()
    by_hand.follow(list, plain)
  }
}

test "a session with no moves writes nothing" {
  run_as_written()
  expect session(() => press("q")) == 0 and not has_list()
}

test "a file that isn't a list of moves is left alone, even if it's a library" {
  contents = each("shopping list", sample)
  put_list(contents)
  expect session(() => press("{move_small}q")) == 1 and saved_moves() == contents
  expect Stderr.bytes == "homes: moves.txt: line 1: expected `move to FILE`\n"
}

test "so is a file that has nothing but comments" {
  notes = "# Ideas\n\n## Split Limits\n"
  put_list(notes)
  expect session(() => press("{move_small}q")) == 1 and saved_moves() == notes
  expect Stderr.bytes.starts_with("homes: moves.txt: line 1: saving would replace this comment")
}

test "so are notes that have a list of moves pasted below them" {
  run_as_written()
  notes = "# Ideas\n## Ask Ann about Limits\n\n{warning}\n\nmove to Base\n  tiny from Limits\n"
  put_list(notes)
  expect session(() => press("/galois\rmLast\r\rq")) == 1 and saved_moves() == notes
  expect Stderr.bytes.starts_with("homes: moves.txt: line 1: saving would replace this comment")
}

test "so is a file that isn't text" {
  contents: List<u8> = ['#', 0xff, 0xfe]
  Fs.files["moves.txt"] = contents
  expect session(() => press("{move_small}q")) == 1 and Fs.files["moves.txt"] == contents
}

// These make lists of moves, and files that only look like one.
const pieces: List<Text> = [
  "move to Base\n  tiny from Limits\n",
  "move to New\n  squeeze from Limits",
  "pinned\n  zero\n",
  "{warning}\n",
  "# notes\n",
  " #!remark",
  "\n",
  "\r\n",
  " ",
  "\t",
  "word",
]

// The words of a file, but for the comments that come after the warning that they're replaced.
fn words_to_keep(text: Str) -> List<Str> {
  var kept = List<Str>(), is_warned = false
  for line in text.lines() {
    for word in line.words() {
      if is_warned and word.starts_with("#") { break }
      kept.push(word)
    }

    if line == warning { is_warned = true }
  }

  kept
}

fn expect_words_to_be_kept(held: Text) {
  run_as_written()
  put_list(held)
  if session(() => press("/galois\rmLast\r\rq")) == 0 {
    saved = saved_moves()
    expect saved.contains("move to Last")
    expect words_to_keep(held).all(word => saved.words().has(word))
  } else {
    expect saved_moves() == held
  }
}

test "whatever the file held, a session only loses the comments that it has warned about" (
  picks: List<u8>,
  tail: Text?,
) {
  drawn = picks.first_items(4).map(pick => pieces[pick % pieces.size])
  expect_words_to_be_kept(drawn.join("") + (tail else ""))
}

test "that holds for every three pieces, in every order" {
  expect_words_to_be_kept("{each(pieces)}{each(pieces)}{each(pieces)}")
}

test "what another program writes during a session is left alone, and the moves are printed" (
  theirs: Text,
) {
  run_as_written()
  exit_code = session(() => {
    press(move_small)
    put_list(theirs)
    press("mLater\r\r")
    wait_for_check()
    wait_for_check()
    press("q")
  })

  expect exit_code == 1 and saved_moves() == theirs
  expect has_written("Not saved") and has_written("\nmove to Later")
}

test "moves aren't lost if their list is replaced or removed after the last save" {
  run_as_written()
  is_removed = each(false, true)
  exit_code = session(() => {
    press(move_small)
    put_list(if is_removed { none } else { some("theirs") })
    press("q")
  })

  if is_removed {
    expect exit_code == 0 and saved_moves().contains("\n  small from Limits")
  } else {
    expect exit_code == 1 and has_written("\n  small from Limits")
    expect saved_moves() == "theirs"
  }
}

fn is_on_disk(destinations: [Text]) -> Bool {
  Fs.files.get("moves.txt") is some(list) and destinations_in(list) == destinations
}

// The first two are the user's, and the rest are done to the list by another program.
type Event = move | undo | remove | overwrite | cut_short

fn Event.happen(self, at: Int, edit destinations: List<Text>) {
  match self {
    :move => {
      press("/galois\rmNew{at}\r\r")
      destinations.push("New{at}")
    }
    :undo => {
      press("u")
      _ = destinations.pop()
    }
    :remove => put_list(none)
    :overwrite => put_list("move to Theirs\n  galois from Galois\n")
    :cut_short => put_list("{warning}\n")
  }
}

test "whatever happens to the list, moves that are called saved are on disk, and none is lost" (
  drawn: List<Event>,
) {
  run_as_written()
  events = [Event.move] + drawn.first_items(6)
  var destinations = List<Text>()
  exit_code = session(() => {
    for at, event in events {
      event.happen(at, edit destinations)
      wait_for_check()
      expect shows("Not saved") or is_on_disk(destinations)
    }

    press("q")
  })

  if exit_code == 0 {
    expect is_on_disk(destinations)
  } else {
    expect events.has(:overwrite) or events.has(:cut_short)
    (_, some(printed)) = Stdout.out.cut_bytes(warning) else panic("the moves weren't printed")
    expect destinations_in(printed) == destinations
  }
}

test "moves that can't be saved are printed at the end" {
  run_as_written()
  Fs.free_bytes = 0
  exit_code = session(() => {
    press(move_small)
    expect shows("Not saved")
    press("q")
  })

  expect exit_code == 1 and has_written("\n  small from Limits")
}

test "a save that failed is tried again while the screen is open" {
  run_as_written()
  Fs.free_bytes = 0
  exit_code = session(() => {
    press(move_small)
    wait_for_check()
    Fs.free_bytes = 1_000_000
    wait_for_check()
    expect saved_moves().contains("small from Limits") and shows("1 move saved")
    press("q")
  })

  expect exit_code == 0
}

test "a strike is saved as soon as it's made, and a new start shows the same list and figures" {
  run_as_written()
  put_library(maths)
  var listed = ""
  _ = session(() => {
    press(alone("discriminant", "LinearAlgebra.Inner"))
    press(alone("merge_sort_stable", "Computing.Sorting"))
    press("{alone("binomial", "Algebra.Polynomial")}l{down.repeat(6)}d")
    before = saved_moves()
    expect shows("Strike move 2") and before.count("move to") == 3
    press(escape)
    wait_for_check()
    expect shows("List of moves") and saved_moves() == before
    press("d\r")
    expect destinations_in(saved_moves().bytes) == ["LinearAlgebra.Inner", "Algebra.Polynomial"]
    listed = screen().lines()[..20].join("\n")
  })

  _ = session(() => {
    expect ["3m21s", "4m16s", "5.7", "2 moves saved"].all(text => shows(text))
    press("l")
    expect screen().starts_with(listed)
  })
}

test "a later session can strike a move, and a new start has none if that was the last" {
  run_as_written()
  put_library(maths)
  there_and_back =
    alone("merge_sort_stable", "Computing.Sorting") + alone("merge_sort_stable", "Data.List")
  expect session(() => press("{there_and_back}q")) == 0 and saved_moves().count("move to") == 2
  expect session(() => press("l{down}{down}d\rq")) == 0 and saved_moves() == "{warning}\n"
  exit_code = session(() => {
    press("l")
    expect shows("There are no moves yet.")
    press("q")
  })

  expect exit_code == 0
}

test "if a strike can't be saved, the list says so, since it covers the status line" {
  run_as_written()
  exit_code = session(() => {
    press("{move_small}/galois\rmLast\r\r")
    put_list("theirs")
    press("l{end}d\r")
    expect shows("List of moves") and shows("Not saved")
  })

  expect exit_code == 1 and saved_moves() == "theirs"
}

test "Escape cancels a list, even if the next keys come with it" {
  run_as_written()
  put_library(maths)
  _ = session(() => {
    press("a{escape}{down}\r")
    expect shows("▾ Algebra.Order") and not shows("Better homes")
  })

  expect session(() => press("a{escape}q")) == 0 and not has_list()
}

const named_keys: List<Text> = [up, down, left, right, end, escape, "\r", "\t", "\x7f"]

// Cuts what's typed into its keys. An Escape there has to begin the code of a key such as End.
fn one_by_one(typed: Str) -> List<Text> {
  var keys = List<Text>()
  for char in typed.chars {
    if edit keys.last() is some(code) and code.starts_with(escape) and code.size < end.size {
      code.push_char(char)
    } else {
      keys.push("{char}")
    }
  }

  keys
}

// The last screen, the exit code and the list of a session that starts with no list.
fn outcome_of(presses: [Text]) -> (Text, u8, List<u8>?) {
  var shown = ""
  exit_code = session(() => {
    for keys in presses { press(keys) }
    shown = screen()
  })

  (shown, exit_code, Fs.files.swap_remove("moves.txt"))
}

test "any keys do just the same all at once as one at a time" (seed: u64) {
  run_as_written()
  var rng = random.new(seed), keys = List<Text>()
  ways_in = openers("ti") + ["/"]
  for _ in 0..4 {
    keys.append(one_by_one(ways_in[rng.below(ways_in.size)]))
    for _ in 0..rng.between(1, 4) {
      if rng.chance(0.4) { keys.push(escape) }
      choices = if rng.chance(0.6) { copy named_keys } else { one_by_one("\r abdlmnpqrsué") }
      keys.push(choices[rng.below(choices.size)])
    }
  }

  expect outcome_of([keys.join("")]) == outcome_of(keys)
}

const offers_w = "The list on disk isn't the one that l shows. Press w"
const changed_by_another = "another program has changed the list"

fn set_aside(list: Str) -> Text {
  list.lines()
    .map(line => if line == warning or line.is_empty() { "{line}\n" } else { "# {line}\n" })
    .join("")
}

test "a list whose only move is set aside is said to differ, until w saves an empty one" {
  run_as_written()
  put_library(maths)
  list = set_aside(after(maths, move_to_z).list())
  put_list(list)
  exit_code = session(() => {
    wait_for_check()
    expect shows(offers_w)
    press("q")
  })

  expect exit_code == 0 and saved_moves() == list
  for keys in ["w", ""] {
    _ = session(() => {
      press(keys)
      wait_for_check()
      expect not ["on disk", "Not saved", changed_by_another].any(text => shows(text))
    })

    expect saved_moves() == "{warning}\n"
  }
}

test "if another program writes the list before any change, the screen says so, and has no w" {
  run_as_written()
  put_library(maths)
  var theirs = after(maths, move_to_z).list()
  if each(false, true) {
    put_list(theirs)
    theirs.add("# done up to here\n")
  }

  exit_code = session(() => {
    put_list(theirs)
    wait_for_check()
    expect shows(changed_by_another) and not shows("Press w")
    press("wq")
  })

  expect exit_code == 0 and saved_moves() == theirs
}

// What the list's file may hold. The last is a missing file.
const holdings: List<Text?> = [
  "",
  "\n",
  "{warning}\n",
  "{warning}\n\n# move to Base\n#   tiny from Limits\n",
  "{warning}\n\npinned\n  zero  # in Base\n",
  "{warning}\n\npinned\n  zero  # in Base\n# done up to here\n",
  "move to Base\n tiny from Limits\n",
  none,
]

test "whatever the file held and holds, w is offered just if it's needed and works" {
  run_as_written()
  (first, later) = (each(holdings), each(holdings))
  (resumed, pins) = moves_file.replay(first else "", library_file.parse(sample))
  list = moves_file.write(resumed, pins)
  is_right = later == list or (list == "{warning}\n" and (later else "").is_empty())
  is_theirs = not is_right and later is some(text) and text != (first else "")
  is_w_needed = not (is_theirs or is_right)
  put_list(first)
  exit_code = session(() => {
    put_list(later)
    wait_for_check()
    expect shows(changed_by_another) == is_theirs and shows("Press w") == is_w_needed
    press("wq")
  })

  wanted: Text? = if is_w_needed { list } else { later }
  expect exit_code == 0 and Fs.files.get("moves.txt").map(found => found.utf8_lossy()) == wanted
}

test "and the first change is saved just if the screen didn't say that another had changed it" {
  run_as_written()
  later = each(holdings)
  put_list(each(holdings))
  var was_warned = false
  exit_code = session(() => {
    put_list(later)
    wait_for_check()
    was_warned = shows(changed_by_another)
    press("/galois\rpq")
  })

  if was_warned {
    expect exit_code == 1 and saved_moves() == later
  } else {
    expect exit_code == 0 and saved_moves().contains("galois")
  }
}

test "w isn't offered if the list's folder is gone, or the list is no longer a text" {
  run_as_written()
  Env.arguments = ["library.txt", "lists/moves.txt"]
  Fs.files["lists/moves.txt"] = copy "pinned\n zero\n".bytes
  change = each("folder gone", "now a folder", "not text")
  exit_code = session(() => {
    _ = Fs.files.swap_remove("lists/moves.txt")
    match change {
      "folder gone" => io.remove("lists") catch e { panic("{e}") }
      "now a folder" => Fs.files["lists/moves.txt/other"] = []
      else => Fs.files["lists/moves.txt"] = [0xff]
    }

    wait_for_check()
    expect shows(changed_by_another) and not shows("Press w")
    press("wq")
  })

  expect exit_code == 0
}

fn start_with_no_folder() {
  Env.arguments = ["library.txt", "lists/moves.txt"]
  put_library(maths)
}

test "notices are shown while a save is failing" {
  run_as_written()
  start_with_no_folder()
  (key, notice) = each(
    ("u", "Can't undo: four_squares is pinned."),
    ("m", "four_squares is pinned."),
    ("b", "four_squares is pinned, so it has no better homes."),
  )
  _ = session(() => {
    press("{move_to_z}p{key}")
    wait_for_check()
    expect shows(notice) and shows("Not saved")
  })
}

test "the list of better homes says that its pins aren't saved, until they are" {
  run_as_written()
  start_with_no_folder()
  _ = session(() => {
    press("app")
    expect shows("Better homes") and shows("Not saved")
    expect screen().lines()[1].starts_with("│ factor_theorem to")
    io.make_folders("lists") catch e { panic("{e}") }
    wait_for_check()
    expect shows("Better homes") and not shows("Not saved")
    both_pins = after(maths, "/sq_nonneg\rp/discriminant\rp").list()
    expect Fs.files["lists/moves.txt"] == both_pins.bytes
  })
}
