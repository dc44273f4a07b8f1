import extra/term_ui as ui
import ./driver { Driver, after, down, escape, home, to_small }
import ./samples { maths }

test "a move is previewed with its helpers, its imports and its figures" {
  var user = Driver.new()
  user.press("{to_small}mbase\r")

  // One edit to each result took 63 + 30 + 3 × 62 + 40 seconds, and takes 3 × 63 + 30 + 20 + 40.
  expect user.shows("Carry 1 helper along −13%") and user.shows("Leave the helpers behind refused")
  expect user.shows("Longest chain of waiting 1m03s → 43.0s −32%")
  expect user.shows("tiny from Limits, below zero") and user.shows("small from Limits, below tiny")
  expect user.shows("Drops 1 import") and user.shows("Polynomials imports Limits")
  expect user.app.current.plan.moves.is_empty()
}

test "after a move, the outline follows the result and the figures are compared" {
  var user = Driver.new()
  user.press("{to_small}mbase\r\r")
  expect user.selection == "small 1.0s" and user.shows("▾ Base ◆ 3.0s 3 1m03s")
  expect user.shows("▾ Limits 20.0s 0 20.0s")
  expect user.shows("Longest chain of waiting 1m03s → 43.0s −32%")
  expect user.shows("Moved small and 1 other to Base.")
}

test "a refused move shows its circle, and Enter doesn't make it" {
  var user = Driver.new()
  before = user.app.current
  user.press("{to_small}mbase\r{down}\r")
  expect user.shows("Base → Limits → Base")
  expect user.shows("Base imports Limits, as small uses tiny")
  expect user.shows("Limits imports Base, as tiny uses zero")
  expect user.app.current == before
}

test "a name that no file has makes a new one" {
  var user = Driver.new()
  user.press("{to_small}mLimits.Small")
  expect user.shows("Limits.Small new file")
  user.press("\r\r")
  expect user.shows("▾ Limits.Small ◆ 2.0s 3 1m02s")
}

test "the files that the result's own imports are listed first, and a new file last" {
  user = after(maths, "/discriminant\rmAlgebra")
  expect user.screen.lines()[3..10].map(line => copy line.replace("│", "").trim()) == [
    "Algebra.Ring imported by its file",
    "Algebra.Group",
    "Algebra.Order",
    "LinearAlgebra.Inner",
    "LinearAlgebra.Matrix",
    "Algebra new file",
    "",
  ]
}

test "the result's own file isn't offered, and nor is a name that couldn't be saved" {
  var user = Driver.new()
  user.press("{to_small}m{each("Limits", "two words", "#note")}\r")
  expect user.app.dialog is :picker(_, _)
}

test "Escape goes back a step at a time" {
  var user = Driver.new()
  user.press("{to_small}mbase\r{escape}")
  expect user.shows("Base imported by its file")
  user.press(escape)
  expect user.app.dialog is :closed and user.app.current.plan.moves.is_empty()
}

test "a whole file can't be moved" {
  var user = Driver.new()
  user.press("m")
  expect user.shows("choose a result to move")
  user.press(down)
  expect not user.shows("choose a result to move")
}

fn previewing(library: Str, name: Str, destination: Str, pinned: [Text] = []) -> Driver {
  var user = Driver.new(library)
  for each in pinned { user.press("/{each}\rp") }
  user.press("/{name}\rm{destination}\r")
  user
}

// Goes down the choices, and reads each one's title, with its figures unless it's refused.
fn Driver.choices(self) -> List<Text> {
  var reader = Driver { app: @app, session: ui.Session.new((80, 30)) }, found = List<Text>()
  reader.press("")
  reader.press(home)
  :review(review, _, _) = @app.dialog else panic("no preview is open")
  for _ in review.offers {
    title = reader.selection.trim_suffix(" no change").trim_suffix(" refused")
    figures = if reader.shows("Refused") { "refused" } else { reader.figures() }
    found.push("{if title.ends_with("%") { title.cut_last(' ').0 } else { title }}: {figures}")
    reader.press(down)
  }

  found
}

test "just the helpers that must come are offered too, and are highlighted if that's cheapest" {
  var user = previewing(maths, "heine_borel", "Data.Real")
  expect user.choices() == [
    "Carry 4 helpers along: 5m24s, 5m36s, 7.3",
    "Carry only the 2 helpers that must come: 3m41s, 4m52s, 6.7",
    "Leave the helpers behind: refused",
  ]
  expect user.selection.starts_with("Carry only")
  user.press("\r")
  expect user.read_outline().files["Analysis.Limits"].results == ["mul_self_nonneg", "sq_nonneg"]
}

test "all the helpers are highlighted if that's cheaper than carrying fewer" {
  user = previewing(maths, "strong_induction", "Logic.Basic")
  [all, fewest, alone] = user.choices() else panic("there are three choices")
  expect all.starts_with("Carry 2 helpers along") and all.contains(", 5m30s, ")
  expect fewest.starts_with("Carry only the 1 helper that must come")
    and fewest.contains(", 5m31s, ")
  expect alone == "Leave the helpers behind: refused"
  expect user.selection.starts_with("Carry 2")
}

test "there are two choices if every helper must come" {
  user = previewing(maths, "sq_nonneg", "Algebra.Squares")
  [all, alone] = user.choices() else panic("there are two choices")
  expect all.starts_with("Carry 1 helper along: 3m41s") and alone.ends_with("refused")
}

test "there are two choices if every helper can stay" {
  user = previewing(maths, "merge_sort_stable", "Computing.Sorting")
  [all, alone] = user.choices() else panic("there are two choices")
  expect all.starts_with("Carry 5 helpers along")
  expect alone == "Leave the helpers behind: 5m06s, 5m21s, 7.6"
  expect user.selection.starts_with("Leave")
}

test "there are two choices if no helpers can save the move" {
  expect previewing(maths, "sq_nonneg", "FieldTheory.Galois").choices()
    == ["Carry 1 helper along: refused", "Leave the helpers behind: refused"]
}

const slow_spare = "Base\n a 1\nMid\n h 1 a\n spare 100\nTop\n r 1 h spare"

test "a helper can stay if carrying another ends its file's wait" {
  var user = previewing(slow_spare, "r", "Base")
  expect user.selection.starts_with("Carry only the 1 helper that must come")
  expect user.shows("average 1m17s → 28.0s") and user.shows("h from Mid")
  expect user.shows("Drops 2 imports") and user.shows("Adds 1 import")
  expect ["Mid imports Base", "Top imports Mid", "Base imports Mid"].all(each => user.shows(each))
  user.press(home)
  expect user.shows("average 1m17s → 1m43s")
}

test "a helper has to come if a result that stays keeps its file waiting" {
  user = previewing(slow_spare.replace("Top", " other 1 h\nTop"), "r", "Base")
  [all, alone] = user.choices() else panic("there are two choices")
  expect all.starts_with("Carry 2 helpers along") and alone.ends_with("refused")
}

test "a tie goes to the choice that's listed first" {
  user = previewing("Base\n a 0\nMid\n h 0 a\n spare 0\nTop\n r 0 h spare", "r", "Base")
  expect user.choices().size == 3 and user.selection == "Carry 2 helpers along no change"
}

test "a pinned result isn't carried, nor is what only it leads to, and the preview names it" {
  user = previewing(maths, "heine_borel", "Data.Real", ["sq_nonneg", "em"])
  expect user.choices()
    == ["Carry 2 helpers along: 3m41s, 4m52s, 6.7", "Leave the helpers behind: refused"]
  expect user.shows("Pinned, so not carried: sq_nonneg │")
}

test "a move is refused if a helper that must come is pinned" {
  user = previewing(maths, "heine_borel", "Data.Real", ["limit_unique"])
  expect user.choices() == ["Carry 3 helpers along: refused", "Leave the helpers behind: refused"]
  expect user.shows("Pinned, so not carried: limit_unique │")
}

test "a pinned result is named even if it's only reached through another" {
  user = previewing(maths, "heine_borel", "Data.Real", ["sq_nonneg", "mul_self_nonneg"])
  expect user.shows("Pinned, so not carried: mul_self_nonneg, sq_nonneg")
}
