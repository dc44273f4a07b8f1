import ./driver { Driver, down, end, escape, home, maths }

// The keys that move a result and leave its helpers behind.
fn alone(name: Str, file: Str) -> Text { "/{name}\rm{file}\r{end}\r" }

// The same, with all its helpers.
fn carrying(name: Str, file: Str) -> Text { "/{name}\rm{file}\r{home}\r" }

fn after(keys: Str) -> Driver {
  var user = Driver.new(maths, (80, 24))
  user.press(keys)
  user
}

// Goes down the open list to the first line that begins with this text.
fn Driver.choose(edit self, text: Str) {
  @press(home)
  for _ in @list().lines() {
    if @selection.starts_with(text) { return }
    @press(down)
  }

  panic("no line begins with {text}")
}

fn Driver.preview_strike(edit self, line: Str) {
  @choose(line)
  @press("d")
}

const stable_to_sorting = alone("merge_sort_stable", "Computing.Sorting")
const discriminant_to_inner = alone("discriminant", "LinearAlgebra.Inner")
const binomial_to_polynomial = alone("binomial", "Algebra.Polynomial")
const three_moves = "{discriminant_to_inner}{stable_to_sorting}{binomial_to_polynomial}"

test "d previews striking a move, and Escape goes back to the list and changes nothing" {
  var user = after(three_moves)
  expect user.figures() == "3m03s, 4m11s, 5.6"
  user.press("l")
  expect user.shows("d strike")
  user.choose("move to Computing.Sorting")
  before = copy user
  user.press("d")
  expect user.figures() == "3m21s, 4m16s, 5.7" and user.shows("3m03s → 3m21s")
  expect user.previewed() == ["merge_sort_stable"]
  expect user.shows("merge_sort_stable from Computing.Sorting to Data.List")
  expect user.shows("Drops 0 imports") and user.shows("Adds 0 imports")
  user.press("ur{escape}")
  expect user.screen == before.screen and user.selection == before.selection
  expect user.list() == before.list() and user.app.revision == before.app.revision
}

test "d previews a move from any of its lines, and on other lines only says to choose one" {
  var user = after("{three_moves}/em\rpl")
  var number = 0, is_in_move = false
  for line in user.list().lines() {
    if line.starts_with("move to") { number += 1 }
    if not line.starts_with(" ") { is_in_move = line.starts_with("move to") }
    user.press("d")
    expect user.shows("Choose a move to strike.") == not is_in_move
    expect user.shows("Strike move {number} ") == is_in_move
    expect user.shows("List of moves") == not is_in_move
    user.press(if is_in_move { "{escape}{down}" } else { down })
    expect not user.shows("Choose a move")
  }
}

test "a strike that would make a circle is refused, even if a later move would break it" {
  var user = after(
    alone("mul_self_nonneg", "Algebra.Order")
      + alone("sq_nonneg", "Algebra.Order")
      + each("", alone("sq_nonneg", "Analysis.Limits"))
  )
  user.press("l{down}{down}d")
  expect user.shows("Without it, move 2 (sq_nonneg to Algebra.Order) can't be made.")
  expect user.shows("Refused")
    and user.shows("Algebra.Order imports Analysis.Limits, as sq_nonneg uses")
}

test "a strike that would move a pinned result is refused, and names it" {
  user = after("{carrying("sq_nonneg", "Algebra.Group")}/mul_zero\rpl{down}{down}d")
  expect user.shows("Refused") and user.shows("mul_zero is pinned.")
}
