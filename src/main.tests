// These tests run the real main on a fake terminal. Time is simulated, so waiting takes no time.
import random
import sockets { FakeSignals }
import system { FakeDisk, FakeEnv, FakeLog, FakeStdin, FakeStdout }
import tasks
import unix { FakeStderr, FakeTerminal }
import extra/tui
import ./driver { Driver, after, alone, down, end, escape, left, openers, right, to_small, up }
import ./model { Model }
import ./samples { maths, sample }

fn disk_with_library() -> FakeDisk {
  var disk = FakeDisk.new()
  disk.files["library.txt"] = copy sample.bytes
  disk
}

with Env = FakeEnv { vars: Map(), arguments: ["library.txt", "moves.txt"] },
  Fs, Disk, FileInfo, FileControl = disk_with_library(),
  Log = FakeLog.new(),
  Signals = FakeSignals.new(),
  Stderr = FakeStderr {},
  Stdin = FakeStdin { input: [], stays_open: true },
  Stdout, Console = FakeStdout.new(),
  Terminal = FakeTerminal.new()

test "q quits, and the terminal is put back" {
  // If the q were lost, the program would rightly keep running.
  run_as_written()
  Stdin.after(2s, "q")
  expect main() == 0 and Terminal.mode is :normal
  expect Stdout.out.contains("Polynomials")
}

test "Ctrl-C isn't a success" {
  run_as_written()
  Stdin.after(1s, "\x03")
  expect main() == 130
}

test "the terminal is put back after SIGTERM" {
  run_as_written()  // If the signal were lost, the program would rightly keep running.
  Signals.after(1s, :term)
  _ = main()
  expect Terminal.mode is :normal and Signals.exit_signal == :term
}

test "it says so if there's no terminal" {
  Terminal.attached = false
  expect main() == 1 and Stderr.bytes.contains("can't use the terminal")
}

test "it says so if the library is missing" {
  _ = Fs.files.swap_remove("library.txt")
  expect main() == 1 and Stderr.bytes == "homes: can't read library.txt: no such file or folder\n"
}

test "a mistake in the library is reported with its line" {
  Fs.files["library.txt"] = copy "A\n  a 1 b\n".bytes
  expect main() == 1
    and Stderr.bytes == "homes: library.txt: line 2: a uses b, which isn't listed\n"
}

const move_small = "{to_small}mBase\r\r"

fn saved_moves() -> Text { Fs.files["moves.txt"].utf8_lossy() }

test "a move is saved as soon as it's made" {
  run_as_written()
  Stdin.after(1s, move_small)
  Stdin.after(3s, "q")
  _ = tasks.all(
    () => { expect main() == 0 },
    () => {
      _ = tasks.sleep(2s)
      expect saved_moves().contains("move to Base\n  tiny from Limits")
    },
  )
}

test "a move is saved however the session ends" {
  run_as_written()
  Stdin.after(1s, move_small + each("q", "\x03", ""))
  Signals.after(2s, :hup)
  _ = main()
  expect saved_moves().contains("small from Limits")
}

test "a later session carries on from the saved moves, and can undo them" {
  run_as_written()
  var earlier = Driver.new()
  earlier.press(move_small)
  Fs.files["moves.txt"] = copy earlier.list().bytes
  Stdin.after(1s, "uq")
  expect main() == 0 and Stdout.out.contains("−32%") and Stdout.out.contains("1 move saved")
  expect not saved_moves().contains("move to")
}

test "a move with only some of its helpers is saved as one, resumed and undone" {
  run_as_written()
  Fs.files["library.txt"] = copy maths.bytes
  Stdin.after(1s, "/heine_borel\rmData.Real\r\rq")
  expect main() == 0 and saved_moves().count("move to") == 1
  expect saved_moves()
      .lines()
      .filter(line => line.contains(" from "))
      .map(line => line.trim().cut(' ').0)
    == ["limit_unique", "squeeze", "heine_borel"]

  Stdin.after(2s, "u")
  Stdin.after(4s, "q")
  _ = tasks.all(
    () => { expect main() == 0 },
    () => {
      _ = tasks.sleep(1s)
      expect ["3m41s", "4m52s", "6.7", "1 move saved"].all(text => screen().contains(text))
      _ = tasks.sleep(2s)
      expect ["5m24s", "5m29s", "7.8"].all(text => screen().contains(text))
      expect not screen().contains("→")
    },
  )
}

test "a pin is saved as soon as it's made, and a later session has it" {
  run_as_written()
  Fs.files["library.txt"] = copy maths.bytes
  Stdin.after(1s, "/sq_nonneg\rp")
  Stdin.after(3s, "q")
  _ = tasks.all(
    () => { expect main() == 0 },
    () => {
      _ = tasks.sleep(1500ms)
      expect saved_moves().ends_with("\npinned\n  sq_nonneg  # in Analysis.Limits\n")
    },
  )

  Stdin.after(1s, "/sq_nonneg\rm")
  Stdin.after(3s, "l")
  Stdin.after(5s, escape)
  Stdin.after(7s, "pq")
  _ = tasks.all(
    () => { expect main() == 0 },
    () => {
      _ = tasks.sleep(2s)
      expect ["⚑ Analysis.Limits", "⚑ sq_nonneg", "sq_nonneg is pinned.", "1 pin saved"].all(
        text => screen().contains(text)
      )
      _ = tasks.sleep(2s)
      expect screen().contains("sq_nonneg  # in Analysis.Limits")
    },
  )

  expect saved_moves() == "{warning}\n"
}

test "a result that was moved and then pinned isn't moved back by a later session's undo" {
  run_as_written()
  Stdin.after(1s, "{move_small}pq")
  expect main() == 0
  list = saved_moves()
  Stdin.after(1s, "u")
  Stdin.after(3s, "q")
  expect main() == 0 and saved_moves() == list
  expect ["Can't undo: small is pinned.", "1 pin and 1 move saved"].all(
    text => Stdout.out.contains(text)
  )
}

test "pins that were written by hand aren't called saved, and are printed if they can't be" {
  run_as_written()
  Fs.files["moves.txt"] = copy "pinned\n zero\n".bytes
  Fs.free_bytes = 0
  Stdin.after(1s, "wq")
  expect main() == 1 and Stdout.out.contains("Press w") and not Stdout.out.contains("pin saved")
  expect Stdout.out.contains("\n  zero  # in Base")
}

test "a list that differs, such as one written by hand, is brought up to date by w" {
  run_as_written()
  Fs.files["moves.txt"] = copy "move to Base\n tiny from Limits\n small from Limits\n".bytes
  Stdin.after(5s, "w")
  Stdin.after(7s, "q")
  _ = tasks.all(
    () => { expect main() == 0 },
    () => {
      _ = tasks.sleep(4s)
      expect screen().contains("−32%") and screen().contains("Press w to save this one.")
      expect not saved_moves().contains("#")
      _ = tasks.sleep(2s)
      expect screen().contains("1 move saved") and not screen().contains("Press w")
      expect saved_moves().contains("# add: Polynomials imports Base")
    },
  )
}

test "a list that was saved before the library changed isn't passed off as the current one" {
  run_as_written()

  // `squeeze` has gained a use of `zero` since, so Squeeze would have to import Base too.
  list = "{warning}\n\nmove to Squeeze  # a new file\n  squeeze from Limits  # at the top\n"
    + "  # add: Squeeze imports Limits\n"
  Fs.files["moves.txt"] = copy list.bytes
  Fs.files["library.txt"] = copy sample.replace("squeeze 20 small", "squeeze 20 small zero").bytes
  Stdin.after(1s, "q")
  expect main() == 0 and saved_moves() == list
  expect not Stdout.out.contains("1 move saved")
}

// Returns the list that a few drawn moves leave.
fn drawn_list(plain: Model, edit rng: random.Rng) -> Text {
  var user = Driver.new(plain.text())
  for _ in 0..3 {
    (name, destination) = plain.draw_move(edit rng)
    user.press("/{name}\rm{destination}\r\r")
    user.close_dialogs()
  }

  user.list()
}

test "whatever has changed since, a list is called saved just if it's the one for today's library" (
  seed: u64,
) {
  run_as_written()
  var rng = random.new(seed)
  var plain = Model.drawn(edit rng)
  var parts = drawn_list(plain, edit rng).split_text("\n\n").map(part => copy part.trim())
  if parts.size < 2 { return }

  // She may have cut a move out of the list, and the library may have gained or lost uses.
  if parts.size > 2 and rng.chance(0.3) { _ = parts.remove(1) }
  for edit entry in plain.entries {
    if rng.chance(0.1) { _ = entry.needs.pop() }
    if entry.name != "r0" and rng.chance(0.1) { entry.needs.push("r0") }
  }

  list = parts.join("\n\n") + "\n"
  Fs.files["moves.txt"] = copy list.bytes
  Fs.files["library.txt"] = copy plain.text().bytes
  Stdin.after(1s, "q")
  exit_code = main()
  expect saved_moves() == list
  if exit_code != 0 {
    expect Stderr.bytes.starts_with("homes: moves.txt: line ")
    return
  }

  (resumed, pins) = moves_file.replay(list, library_file.parse(plain.text()))
  current = moves_file.write(resumed, pins)
  is_called_saved = Stdout.out.contains("move saved") or Stdout.out.contains("moves saved")
  expect is_called_saved == (list == current)
  if is_called_saved {
    var by_hand = Driver.new(plain.text()).read_outline()
    by_hand.follow(list, plain)
  }
}

test "a session with no moves writes nothing" {
  run_as_written()
  Stdin.after(1s, "q")
  expect main() == 0 and not Fs.files.has("moves.txt")
}

test "a file that isn't a list of moves is left alone, even if it's a library" {
  contents = each("shopping list", sample)
  Fs.files["moves.txt"] = copy contents.bytes
  Stdin.after(1s, "{move_small}q")
  expect main() == 1 and saved_moves() == contents
  expect Stderr.bytes == "homes: moves.txt: line 1: expected `move to FILE`\n"
}

test "so is a file that has nothing but comments" {
  notes = "# Ideas\n\n## Split Limits\n"
  Fs.files["moves.txt"] = copy notes.bytes
  Stdin.after(1s, "{move_small}q")
  expect main() == 1 and saved_moves() == notes
  expect Stderr.bytes.starts_with("homes: moves.txt: line 1: saving would replace this comment")
}

const warning = "# Make these moves in order. Saving again replaces any comments that you add."

test "so are notes that have a list of moves pasted below them" {
  run_as_written()
  notes = "# Ideas\n## Ask Ann about Limits\n\n{warning}\n\nmove to Base\n  tiny from Limits\n"
  Fs.files["moves.txt"] = copy notes.bytes
  Stdin.after(1s, "/galois\rmLast\r\rq")
  expect main() == 1 and saved_moves() == notes
  expect Stderr.bytes.starts_with("homes: moves.txt: line 1: saving would replace this comment")
}

test "so is a file that isn't text" {
  contents: List<u8> = ['#', 0xff, 0xfe]
  Fs.files["moves.txt"] = contents
  Stdin.after(1s, "{move_small}q")
  expect main() == 1 and Fs.files["moves.txt"] == contents
}

// These make lists of moves, and files that only look like one.
const pieces: List<Text> = [
  "move to Base\n  tiny from Limits\n",
  "move to New\n  squeeze from Limits",
  "pinned\n  zero\n",
  "{warning}\n",
  "# notes\n",
  " #!remark",
  "\n",
  "\r\n",
  " ",
  "\t",
  "word",
]

// The words of a file, but for the comments that come after the warning that they're replaced.
fn words_to_keep(text: Str) -> List<Str> {
  var kept = List<Str>(), is_warned = false
  for line in text.lines() {
    for word in line.words() {
      if is_warned and word.starts_with("#") { break }
      kept.push(word)
    }

    if line == warning { is_warned = true }
  }

  kept
}

fn expect_words_to_be_kept(held: Text) {
  run_as_written()
  Fs.files["moves.txt"] = copy held.bytes
  Stdin.after(1s, "/galois\rmLast\r\rq")
  if main() == 0 {
    saved = saved_moves()
    expect saved.contains("move to Last")
    expect words_to_keep(held).all(word => saved.words().has(word))
  } else {
    expect saved_moves() == held
  }
}

test "whatever the file held, a session only loses the comments that it has warned about" (
  picks: List<u8>,
  tail: Text?,
) {
  drawn = picks.first_items(4).map(pick => pieces[pick % pieces.size])
  expect_words_to_be_kept(drawn.join("") + (tail else ""))
}

test "that holds for every three pieces, in every order" {
  expect_words_to_be_kept("{each(pieces)}{each(pieces)}{each(pieces)}")
}

test "what another program writes during a session is left alone, and the moves are printed" (
  theirs: Text,
) {
  run_as_written()
  Stdin.after(1s, move_small)
  Stdin.after(3s, "mLater\r\r")
  Stdin.after(9s, "q")
  _ = tasks.all(
    () => { expect main() == 1 },
    () => {
      _ = tasks.sleep(2s)
      Fs.files["moves.txt"] = copy theirs.bytes
    },
  )

  expect saved_moves() == theirs
  expect Stdout.out.contains("Not saved") and Stdout.out.contains("\nmove to Later")
}

test "moves aren't lost if their list is replaced or removed after the last save" {
  run_as_written()
  is_removed = each(false, true)
  Stdin.after(1s, move_small)
  Stdin.after(3s, "q")
  (exit_code, _) = tasks.all(
    () => main(),
    () => {
      _ = tasks.sleep(2900ms)
      _ = Fs.files.swap_remove("moves.txt")
      if not is_removed { Fs.files["moves.txt"] = copy "theirs".bytes }
    },
  )

  if is_removed {
    expect exit_code == 0 and saved_moves().contains("\n  small from Limits")
  } else {
    expect exit_code == 1 and Stdout.out.contains("\n  small from Limits")
    expect saved_moves() == "theirs"
  }
}

fn screen() -> Text {
  var pane = tui.Pane.new(80, 24, 0)
  _ = pane.push(Stdout.out)
  pane.frame(0).text()
}

fn destinations_in(list: [u8]) -> List<Text> {
  list.utf8_lossy().lines().filter_map(line => copy (try line.strip_prefix("move to ")).cut(' ').0)
}

fn is_on_disk(destinations: [Text]) -> Bool {
  Fs.files.get("moves.txt") is some(list) and destinations_in(list) == destinations
}

// The first two are the user's, and the rest are done to the list by another program.
type Event = move | undo | remove | overwrite | cut_short

fn Event.keys(self, at: Int) -> Text {
  match self {
    :move => "/galois\rmNew{at}\r\r"
    :undo => "u"
    else => ""
  }
}

fn Event.happen(self, at: Int, edit destinations: List<Text>) {
  match self {
    :move => destinations.push("New{at}")
    :undo => _ = destinations.pop()
    :remove => _ = Fs.files.swap_remove("moves.txt")
    :overwrite => Fs.files["moves.txt"] = copy "move to Theirs\n  galois from Galois\n".bytes
    :cut_short => Fs.files["moves.txt"] = copy "{warning}\n".bytes
  }
}

test "whatever happens to the list, moves that are called saved are on disk, and none is lost" (
  drawn: List<Event>,
) {
  run_as_written()
  events = [Event.move] + drawn.first_items(6)
  for at, event in events { Stdin.after(10s * at + 1s, event.keys(at)) }
  Stdin.after(10s * events.size, "q")
  var destinations = List<Text>()
  (_, exit_code) = tasks.all(
    () => for at, event in events {
      _ = tasks.sleep(2s)
      event.happen(at, edit destinations)
      _ = tasks.sleep(3s)
      expect screen().contains("Not saved") or is_on_disk(destinations)
      _ = tasks.sleep(5s)
    },
    () => main(),
  )

  if exit_code == 0 {
    expect is_on_disk(destinations)
  } else {
    expect events.has(:overwrite) or events.has(:cut_short)
    (_, some(printed)) = Stdout.out.cut_bytes(warning) else panic("the moves weren't printed")
    expect destinations_in(printed) == destinations
  }
}

test "moves that can't be saved are printed at the end" {
  run_as_written()
  Fs.free_bytes = 0
  Stdin.after(1s, move_small)
  Stdin.after(2s, "q")
  expect main() == 1
  expect Stdout.out.contains("Not saved") and Stdout.out.contains("\n  small from Limits")
}

test "a save that failed is tried again while the screen is open" {
  run_as_written()
  Fs.free_bytes = 0
  Stdin.after(1s, move_small)
  Stdin.after(20s, "q")
  _ = tasks.all(
    () => { expect main() == 0 },
    () => {
      _ = tasks.sleep(5s)
      Fs.free_bytes = 1_000_000
      _ = tasks.sleep(5s)
      expect saved_moves().contains("small from Limits") and Stdout.out.contains("1 move saved")
    },
  )
}

test "a strike is saved as soon as it's made, and a new start shows the same list and figures" {
  run_as_written()
  Fs.files["library.txt"] = copy maths.bytes
  Stdin.after(1s, alone("discriminant", "LinearAlgebra.Inner"))
  Stdin.after(2s, alone("merge_sort_stable", "Computing.Sorting"))
  Stdin.after(3s, "{alone("binomial", "Algebra.Polynomial")}l{down.repeat(6)}d")
  Stdin.after(5s, escape)
  Stdin.after(7s, "d\r")
  Stdin.after(9s, "\x03")
  (_, listed) = tasks.all(
    () => main(),
    () => {
      _ = tasks.sleep(4s)
      before = saved_moves()
      expect screen().contains("Strike move 2") and before.count("move to") == 3
      _ = tasks.sleep(2s)
      expect screen().contains("List of moves") and saved_moves() == before
      _ = tasks.sleep(1100ms)
      expect destinations_in(saved_moves().bytes) == ["LinearAlgebra.Inner", "Algebra.Polynomial"]
      copy screen().lines()[..20].join("\n")
    },
  )

  Stdin.after(2s, "l")
  Stdin.after(4s, "\x03")
  _ = tasks.all(
    () => main(),
    () => {
      _ = tasks.sleep(1s)
      expect ["3m21s", "4m16s", "5.7", "2 moves saved"].all(text => screen().contains(text))
      _ = tasks.sleep(2s)
      expect screen().starts_with(listed)
    },
  )
}

test "a later session can strike a move, and a new start has none if that was the last" {
  run_as_written()
  Fs.files["library.txt"] = copy maths.bytes
  Stdin.after(1s, alone("merge_sort_stable", "Computing.Sorting"))
  Stdin.after(2s, "{alone("merge_sort_stable", "Data.List")}q")
  expect main() == 0 and saved_moves().count("move to") == 2
  Stdin.after(1s, "l{down}{down}d\rq")
  expect main() == 0 and saved_moves() == "{warning}\n"
  Stdin.after(1s, "l")
  Stdin.after(3s, "q")
  expect main() == 0 and Stdout.out.contains("There are no moves yet.")
}

test "if a strike can't be saved, the list says so, since it covers the status line" {
  run_as_written()
  Stdin.after(1s, "{move_small}/galois\rmLast\r\r")
  Stdin.after(3s, "l{end}d\r")
  Stdin.after(5s, "\x03")
  _ = tasks.all(
    () => { expect main() == 1 },
    () => {
      _ = tasks.sleep(2s)
      Fs.files["moves.txt"] = copy "theirs".bytes
      _ = tasks.sleep(2s)
      expect screen().contains("List of moves") and screen().contains("Not saved")
    },
  )

  expect saved_moves() == "theirs"
}

// Runs a session in which these keys come `gap` apart, and returns its screen and its exit code. If
// they don't quit, Ctrl-C does.
fn session(keys: [Text], gap: Duration = 0s) -> (Text, u8) {
  Stdout.out.clear()
  if gap == 0s {
    Stdin.after(1s, keys.join(""))
  } else {
    for at, key in keys { Stdin.after(1s + gap * at, key) }
  }

  Stdin.after(3s + gap * keys.size, "\x03")
  ended = tasks.all(
    () => {
      _ = tasks.sleep(2500ms + gap * keys.size)
      screen()
    },
    () => main(),
  )

  (Stdin.scheduled, Stdin.input) = ([], [])
  ended
}

test "Escape cancels a list, even if the next keys come with it" {
  run_as_written()
  Fs.files["library.txt"] = copy maths.bytes
  (shown, _) = session(["a", escape, down, "\r"])
  expect shown.contains("▾ Algebra.Order") and not shown.contains("Better homes")
  expect session(["a", escape, "q"]).1 == 0
  expect not Fs.files.has("moves.txt")
}

const named_keys: List<Text> = [up, down, left, right, end, escape, "\r", "\t", "\x7f"]

// Cuts what's typed into its keys. An Escape there has to begin the code of a key such as End.
fn one_by_one(typed: Str) -> List<Text> {
  var keys = List<Text>()
  for char in typed.chars {
    if edit keys.last() is some(code) and code.starts_with(escape) and code.size < end.size {
      code.push_char(char)
    } else {
      keys.push("{char}")
    }
  }

  keys
}

test "any keys do just the same all at once as one at a time" (seed: u64) {
  run_as_written()
  var rng = random.new(seed), keys = List<Text>()
  ways_in = openers("ti") + ["/"]
  for _ in 0..4 {
    keys.append(one_by_one(ways_in[rng.below(ways_in.size)]))
    for _ in 0..rng.between(1, 4) {
      if rng.chance(0.4) { keys.push(escape) }
      choices = if rng.chance(0.6) { copy named_keys } else { one_by_one("\r abdlmnpqrsué") }
      keys.push(choices[rng.below(choices.size)])
    }
  }

  slowly = session(keys, gap: 200ms)
  list = Fs.files.swap_remove("moves.txt")
  expect session(keys) == slowly and Fs.files.swap_remove("moves.txt") == list
}

const move_to_z = "/four_squares\rmZ\r\r"
const offers_w = "The list on disk isn't the one that l shows. Press w"
const changed_by_another = "another program has changed the list"

fn set_aside(list: Str) -> Text {
  list.lines()
    .map(line => if line == warning or line.is_empty() { "{line}\n" } else { "# {line}\n" })
    .join("")
}

test "a list whose only move is set aside is said to differ, until w saves an empty one" {
  run_as_written()
  Fs.files["library.txt"] = copy maths.bytes
  list = set_aside(after(maths, move_to_z).list())
  Fs.files["moves.txt"] = copy list.bytes
  expect session([]).0.contains(offers_w)
  expect session(["q"]).1 == 0 and saved_moves() == list
  for keys in ["w", ""] {
    (shown, _) = session([copy keys])
    expect saved_moves() == "{warning}\n"
    expect not ["on disk", "Not saved", changed_by_another].any(text => shown.contains(text))
  }
}

test "if another program writes the list before any change, the screen says so, and has no w" {
  run_as_written()
  Fs.files["library.txt"] = copy maths.bytes
  var theirs = after(maths, move_to_z).list()
  if each(false, true) {
    Fs.files["moves.txt"] = copy theirs.bytes
    theirs.add("# done up to here\n")
  }

  Stdin.after(5s, "wq")
  _ = tasks.all(
    () => { expect main() == 0 },
    () => {
      _ = tasks.sleep(1s)
      Fs.files["moves.txt"] = copy theirs.bytes
      _ = tasks.sleep(3s)
      expect screen().contains(changed_by_another) and not screen().contains("Press w")
    },
  )

  expect saved_moves() == theirs
}

// What the list's file may hold. The last is a missing file.
const holdings: List<Text?> = [
  "",
  "\n",
  "{warning}\n",
  "{warning}\n\n# move to Base\n#   tiny from Limits\n",
  "{warning}\n\npinned\n  zero  # in Base\n",
  "{warning}\n\npinned\n  zero  # in Base\n# done up to here\n",
  "move to Base\n tiny from Limits\n",
  none,
]

fn hold(contents: Text?) {
  _ = Fs.files.swap_remove("moves.txt")
  if contents is some(text) { Fs.files["moves.txt"] = copy text.bytes }
}

// Starts a session, lets `meddle` act, and presses the keys and q. Returns the screen from before
// those, and the exit code.
fn meddled_session(keys: Str, meddle: concurrent fn()) -> (Text, u8) {
  Stdin.after(5s, "{keys}q")
  tasks.all(
    () => {
      _ = tasks.sleep(1s)
      meddle()
      _ = tasks.sleep(3s)
      screen()
    },
    () => main(),
  )
}

test "whatever the file held and holds, w is offered just if it's needed and works" {
  run_as_written()
  (first, later) = (each(holdings), each(holdings))
  (resumed, pins) = moves_file.replay(first else "", library_file.parse(sample))
  list = moves_file.write(resumed, pins)
  hold(first)
  (shown, exit_code) = meddled_session("w", () => hold(later))
  is_right = later == list or (list == "{warning}\n" and (later else "").is_empty())
  is_theirs = not is_right and later is some(text) and text != (first else "")
  expect exit_code == 0 and shown.contains(changed_by_another) == is_theirs
  expect shown.contains("Press w") == not (is_theirs or is_right)
  wanted: Text? = if shown.contains("Press w") { list } else { later }
  expect Fs.files.get("moves.txt").map(found => found.utf8_lossy()) == wanted
}

test "and the first change is saved just if the screen didn't say that another had changed it" {
  run_as_written()
  later = each(holdings)
  hold(each(holdings))
  (shown, exit_code) = meddled_session("/galois\rp", () => hold(later))
  if shown.contains(changed_by_another) {
    expect exit_code == 1 and saved_moves() == later
  } else {
    expect exit_code == 0 and saved_moves().contains("galois")
  }
}

test "w isn't offered if the list's folder is gone, or the list is no longer a text" {
  run_as_written()
  Env.arguments = ["library.txt", "lists/moves.txt"]
  Fs.files["lists/moves.txt"] = copy "pinned\n zero\n".bytes
  change = each("folder gone", "now a folder", "not text")
  (shown, exit_code) = meddled_session("w", () => {
    _ = Fs.files.swap_remove("lists/moves.txt")
    match change {
      "folder gone" => io.remove("lists") catch e { panic("{e}") }
      "now a folder" => Fs.files["lists/moves.txt/other"] = []
      else => Fs.files["lists/moves.txt"] = [0xff]
    }
  })

  expect exit_code == 0 and shown.contains(changed_by_another) and not shown.contains("Press w")
}

fn start_with_no_folder() {
  Env.arguments = ["library.txt", "lists/moves.txt"]
  Fs.files["library.txt"] = copy maths.bytes
}

test "notices are shown while a save is failing" {
  run_as_written()
  start_with_no_folder()
  (key, notice) = each(
    ("u", "Can't undo: four_squares is pinned."),
    ("m", "four_squares is pinned."),
    ("b", "four_squares is pinned, so it has no better homes."),
  )
  (shown, _) = session(["{move_to_z}p{key}"])
  expect shown.contains(notice) and shown.contains("Not saved")
}

test "the list of better homes says that its pins aren't saved, until they are" {
  run_as_written()
  start_with_no_folder()
  Stdin.after(1s, "app")
  Stdin.after(9s, "\x03")
  _ = tasks.all(
    () => main(),
    () => {
      _ = tasks.sleep(1500ms)
      expect screen().contains("Better homes") and screen().contains("Not saved")
      expect screen().lines()[1].starts_with("│ factor_theorem to")
      io.make_folders("lists") catch e { panic("{e}") }
      _ = tasks.sleep(3s)
      expect screen().contains("Better homes") and not screen().contains("Not saved")
      expect Fs.files["lists/moves.txt"]
        == after(maths, "/sq_nonneg\rp/discriminant\rp").list().bytes
    },
  )
}
