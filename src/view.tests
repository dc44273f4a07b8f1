import random { Rng }
import ./driver { Driver, after, down, end, escape, home, left, openers, right, to_small, up }
import ./library_file
import ./model { Model, Sketch, Small }
import ./moves_file
import ./samples { bounds, long_names, maths, sample }
import ./saver { Saving }

test "the outline lists each file with its time, the files that it affects and their time" {
  user = Driver.new()
  expect user.selection == "▸ Base ◆ 1.0s 3 1m03s"
  expect user.shows("▸ Limits ◆ 22.0s 2 1m02s") and not user.shows("squeeze")
}

test "the chosen file can be told from its sibling, at 80 by 24" {
  var user = Driver.new(long_names, (80, 24))
  user.press(down)
  expect not user.selection.contains("…") and user.selection.contains("▸ {bounds[..40]}")
  expect user.selection.ends_with("s ◆")
}

test "a file opens to show its results, and closes from any of them" {
  var user = Driver.new()
  user.press("{down}{down}{right}{down}{down}")
  expect user.selection == "small 1.0s" and user.shows("squeeze 20.0s")
  user.press(left)
  expect user.selection.starts_with("▸ Limits") and not user.shows("squeeze")
  user.press("\r")
  expect user.shows("squeeze")
}

test "Space opens a file, and closes it from one of its results" {
  var user = after(maths, " ")
  expect user.selection.starts_with("▾ Algebra.Group") and user.shows("mul_left_cancel 1.5s")
  user.press("{down} ")
  expect user.selection.starts_with("▸ Algebra.Group") and not user.shows("mul_left_cancel 1.5s")
}

test "a move can be undone, with the file that it made, and redone" {
  var user = Driver.new()
  before = user.app.current
  user.press("{to_small}mSmall\r\r")
  after = user.app.current
  user.press("u")
  expect user.app.current == before and user.selection == "small 1.0s" and not user.shows("▾ Small")
  user.press("u")
  expect user.shows("There's no move to undo.")
  user.press("r")
  expect user.app.current == after and user.shows("▾ Small")
}

test "a new move replaces the ones that were undone" {
  var user = Driver.new()
  user.press("{to_small}mSmall\r\rumBase\r\rr")
  expect user.shows("There's no move to redo.")
  expect user.app.current.plan.moves.map(move => move.destination) == ["Base"]
}

test "the keys fit in 80 columns, and the hint follows the focus" {
  var user = Driver.new()
  user.press("h\ru{down}")
  expect user.shows("m move s split h heavy c chain / find l list u undo r redo q quit")
  expect user.shows("b better homes a better homes in all files p pin or unpin")
  expect user.shows("tab details")
  user.press("\t")
  expect user.shows("tab outline")
}

// Previews a drawn move, with or without its helpers, and returns what should come of it.
fn Driver.preview_move(edit self, plain: Model, edit rng: Rng) -> Model {
  (name, typed) = plain.draw_move(edit rng)
  @press("/{name}\rm{typed}\r")
  :review(review, _, _) = @app.dialog else panic("no preview opened")
  destination = copy review.destination
  is_carrying = rng.chance(0.7)
  @press(if is_carrying { home } else { end })
  moved = if is_carrying { plain.helpers([name], destination) + [name] } else { [name] }
  wanted = plain.with_moved(moved, destination)
  expect @shows(if wanted.has_circle() { "Refused" } else { "Moves {moved.size} result" })
  wanted
}

test "only what's previewed and accepted is moved, and undo and redo step through that" (
  seed: u64,
) {
  var rng = random.new(seed)
  var plain = Model.drawn(edit rng), earlier = List<Model>(), later = List<Model>()
  var user = Driver.new(plain.text())
  for _ in 0..12 {
    match rng.below(6) {
      0 | 1 => {
        user.press("u")
        if earlier.pop() is some(before) { later.push(replace(edit plain, before)) }
      }
      2 => {
        user.press("r")
        if later.pop() is some(after) { earlier.push(replace(edit plain, after)) }
      }
      else => {
        wanted = user.preview_move(plain, edit rng)

        // These keys mustn't change the layout beneath a preview.
        user.press(if rng.chance(0.5) { "u" } else { "r" })
        if rng.chance(0.8) {
          user.press("\r")
          if not wanted.has_circle() {
            earlier.push(replace(edit plain, wanted))
            later.clear()
          }
        }

        user.close_dialogs()
      }
    }

    user.expect_homes(plain)
    expect user.app.current.plan.moves.size == earlier.size
  }
}

test "each of three choices moves what it lists, and is resumed, undone and redone" (seed: u64) {
  var rng = random.new(seed)
  plain = Model.tangled(edit rng)
  for (name, destination) in plain.all_moves() {
    choices = plain.choices([name], destination)
    if choices.size < 3 { continue }
    for at, helpers in choices {
      var user = Driver.new(plain.text())
      user.press("/{name}\rm{destination}\r{home}{down.repeat(at)}")
      listed = user.previewed()
      wanted = plain.with_moved(helpers + [name], destination)
      expect listed.sorted() == if wanted.has_circle() { [] } else { (helpers + [name]).sorted() }
      user.press("\r")
      user.expect_homes(plain.with_moved(listed, destination))
      made = user.app.current.plan
      expect moves_file.replay(user.list(), library_file.parse(plain.text())).0 == made
      user.close_dialogs()
      user.press("u")
      user.expect_homes(plain)
      user.press("r")
      expect user.app.current.plan == made
    }
  }
}

// Whole moves are among these, as single random keys would seldom get through the dialogs.
const gestures: List<Text> = [
  up,
  down,
  left,
  right,
  escape,
  "\r",
  "\t",
  end,
  "m",
  "s",
  "h",
  "n",
  "c",
  "l",
  "u",
  "r",
  "p",
  "b",
  "a",
  "a\r",
  "F1",
  "/r",
  "/r\r",
  "/r{down}{down}\r",
  "m\r\r",
  "m{down}\r\r",
  "mNew\r\r",
  "h\r",
  "d",
  "l{end}d",
  "l{down}{down}d\r",
]

test "whatever is pressed, on a screen of any size, the list of moves gives what's shown" (
  sketches: List<Sketch>,
  picks: List<u8>,
  scale: Small,
) {
  text = Model.of(sketches).text()
  var user = Driver.new(text, (1 + 25 * scale, 1 + 6 * scale))
  for pick in picks.first_items(30) { user.press(gestures[pick % gestures.size]) }

  expect moves_file.replay(user.list(), library_file.parse(text))
    == (user.app.current.plan, user.app.pins)
}

// Half of these names are of the full 100 characters. Some alphabets have places where a line can
// break, and one takes two columns for each character.
fn lengthened(name: Str, alphabet: [Char], edit rng: Rng) -> Text {
  var longer: Text = "{name}x"
  size = if rng.chance(0.5) { 100 } else { rng.between(longer.size, 100) }
  for _ in longer.size..size { longer.push_char(alphabet[rng.below(alphabet.size)]) }
  longer
}

fn draw_size(edit rng: Rng) -> (Int, Int) {
  if rng.chance(0.5) { (80, 24) } else { (rng.between(80, 220), rng.between(24, 32)) }
}

// Why a save might fail. The list's path is part of that, so it can be longer than the screen.
fn draw_failure(edit rng: Rng) -> Text {
  folder = ["lists/", "x", "定理", "a b/"][rng.below(4)]
  "\"{folder.repeat(rng.below([10, 100, 1000][rng.below(3)]))}moves.txt\": no such file or folder"
}

const alphabets: List<Text> = ["abcdefgh._", "abcdefghijklmnopqrstuvwxyzαβℝ'/-", "定理補題"]

// Between them, these choose any row of each list.
const browsing: List<Text> = [up, down, down, down, home, end, "\x1b[5~", "\x1b[6~", right, "\t"]

// These lead to each list of a drawn library, in the panels as well as in the dialogs.
const ways_to_lists = openers("r") + more_ways_to_lists

const more_ways_to_lists: List<Text> = [
  "\t",
  "/F",
  "/r\r",
  "/r\r\t",
  "s",
  "h\r",
  "b",
  "/r\rb",
  "ap",
  "/r\rpm",
  "l",
  "h\rh\rl{down}{down}d\r",
]

// The chosen row's text, whichever way it's broken into lines. The figures at the right of its
// first line can come anywhere in the rest, so the characters that figures have are sorted, and put
// last.
fn Driver.chosen_text(self) -> List<Char> {
  in_figures = "0123456789.ms−<%".char_list()
  shown = @selection.replace(" ", "").char_list()
  shown.filter(char => not in_figures.has(char))
    + shown.filter(char => in_figures.has(char)).sorted()
}

test "from 80 by 24 up, the chosen row of any list has all that it has on a huge screen" (
  seed: u64,
) {
  var rng = random.new(seed)
  alphabet = alphabets[rng.below(alphabets.size)].char_list()
  plain = Model.drawn(edit rng).renamed(name => lengthened(name, alphabet, edit rng))
  var user = Driver.new(plain.text(), draw_size(edit rng))

  // These take lines from the panels.
  if rng.chance(0.3) {
    user.app.saving = if rng.chance(0.5) { :differs } else { :failed("no room ".repeat(20)) }
  }

  for step in 0..24 {
    if step % 6 == 3 { user.close_dialogs() }
    keys = if step % 6 == 3 { ways_to_lists } else { browsing }
    user.press(keys[rng.below(keys.size)])
    if rng.chance(0.1) {
      user.session.resize(draw_size(edit rng))
      user.press("")
    }

    var huge = copy user
    huge.session.resize((1000, 24))
    huge.press("")
    expect not user.selection.contains("…") and user.chosen_text() == huge.chosen_text()
  }
}

// Each of these leaves a notice, or else opens a dialog.
const noticed: List<Text> = ["u", "r", "p", "m", "s", "b", "l", "h\r", "/r\rpm", "h\rpu", "h\rld"]

test "whatever has become of the list on disk, each notice is shown as it is when that's saved" (
  seed: u64,
) {
  var rng = random.new(seed)
  alphabet = alphabets[rng.below(alphabets.size)].char_list()
  var plain = Model.drawn(edit rng)
  if rng.chance(0.5) {
    plain = plain.renamed(name => lengthened(name, alphabet, edit rng))
  }

  var user = Driver.new(plain.text(), (80, 24))
  for _ in 0..8 {
    user.close_dialogs()
    user.press(noticed[rng.below(noticed.size)])
    savings: List<Saving> = [:differs, :changed_by_another, :failed(draw_failure(edit rng))]
    for saving in savings {
      var troubled = copy user
      troubled.app.saving = saving
      troubled.press("")

      // Less of a long one may be cut, as there's no count of what's saved beside it.
      expect user.notice.split_text("…").all(part => troubled.notice.contains(part))
      if saving is :failed(_) and user.app.notice is not none {
        expect troubled.shows("Not saved") and troubled.notice != ""
      }
    }
  }
}

test "a failed save is in view on every screen, and leaves the chosen row as it was" (seed: u64) {
  var rng = random.new(seed)
  alphabet = alphabets[rng.below(alphabets.size)].char_list()
  plain = Model.drawn(edit rng).renamed(name => lengthened(name, alphabet, edit rng))
  var user = Driver.new(plain.text(), draw_size(edit rng))
  var failing = copy user
  failing.app.saving = :failed(draw_failure(edit rng))
  for step in 0..16 {
    if step % 4 == 0 {
      user.close_dialogs()
      failing.close_dialogs()
    }

    // A page is shorter beside the message, so those keys would choose another row.
    choices = if step % 4 == 0 {
      ways_to_lists + ["h\rl{end}d"]
    } else {
      browsing.filter(key => not key.ends_with("~"))
    }

    keys = choices[rng.below(choices.size)]
    user.press(keys)
    failing.press(keys)
    expect failing.shows("Not saved") and failing.shows("folder")
    expect failing.chosen_text() == user.chosen_text()
  }
}

test "the widest names, a notice and a failed save still leave the chosen row whole, at 80 by 24" {
  var library = copy sample
  for name in ["Base", "Galois", "Limits", "Polynomials", "zero", "tiny", "small", "roots"] {
    library = library.replace(name, name + "定".repeat(100 - name.size))
  }

  var user = Driver.new(library, (80, 24))
  user.press("/small\rmNew\r\rp/{each("Base", "zero", "small")}\r{each("", "\t{down}", "\t{end}")}")
  user.press(each("", "s", "u", "m", "b"))
  var huge = copy user
  huge.session.resize((1000, 24))
  huge.press("")
  notice = copy user.notice
  folders = "{"x".repeat(50)}/".repeat(each(0, 2, 9))
  user.app.saving = :failed("\"{folders}moves.txt\": no such file or folder")
  user.press("")
  expect user.shows("Not saved") and user.notice == notice
  expect user.chosen_text() == huge.chosen_text()
}
