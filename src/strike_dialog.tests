import random
import extra/term_ui as ui
import ./driver { Driver, after, alone, carrying, down, end, escape, home, left }
import ./fixtures { plan_of }
import ./library_file
import ./model { Model }
import ./moves_file
import ./pins { Pins }
import ./samples { maths }

// Goes down the open list to the first line that begins with this text.
fn Driver.choose(edit self, text: Str) {
  @press(home)
  for _ in @list().lines() {
    if @selection.starts_with(text) { return }
    @press(down)
  }

  panic("no line begins with {text}")
}

fn Driver.preview_strike(edit self, line: Str) {
  @choose(line)
  @press("d")
}

const starting_figures = "5m24s, 5m29s, 7.8"
const stable_to_sorting = alone("merge_sort_stable", "Computing.Sorting")
const discriminant_to_inner = alone("discriminant", "LinearAlgebra.Inner")
const binomial_to_polynomial = alone("binomial", "Algebra.Polynomial")
const three_moves = "{discriminant_to_inner}{stable_to_sorting}{binomial_to_polynomial}"

test "d previews striking a move, and Escape goes back to the list and changes nothing" {
  var user = after(maths, three_moves)
  expect user.figures() == "3m03s, 4m11s, 5.6"
  user.press("l")
  expect user.shows("d strike")
  user.choose("move to Computing.Sorting")
  before = copy user
  user.press("d")
  expect user.figures() == "3m21s, 4m16s, 5.7" and user.shows("3m03s → 3m21s")
  expect user.previewed() == ["merge_sort_stable"]
  expect user.shows("merge_sort_stable from Computing.Sorting to Data.List")
  expect user.shows("Drops 0 imports") and user.shows("Adds 0 imports")
  user.press("ur{escape}")
  expect user.screen == before.screen and user.selection == before.selection
  expect user.list() == before.list() and user.app.change_count == before.app.change_count
}

test "d previews a move from any of its lines, and on other lines only says to choose one" {
  var user = after(maths, "{three_moves}/em\rpl")
  var number = 0, is_in_move = false
  for line in user.list().lines() {
    if line.starts_with("move to") { number += 1 }
    if not line.starts_with(" ") { is_in_move = line.starts_with("move to") }
    user.press("d")
    expect user.shows("Choose a move to strike.") == not is_in_move
    expect user.shows("Strike move {number} ") == is_in_move
    expect user.shows("List of moves") == not is_in_move
    user.press(if is_in_move { "{escape}{down}" } else { down })
    expect not user.shows("Choose a move")
  }
}

fn Driver.expect_enter_to_do_nothing(edit self) {
  before = copy self
  @press("\r")
  expect @screen == before.screen and @app.current == before.app.current
  expect @app.change_count == before.app.change_count
}

test "a strike that would make a circle is refused, even if a later move would break it" {
  var user = after(
    maths,
    alone("mul_self_nonneg", "Algebra.Order")
      + alone("sq_nonneg", "Algebra.Order")
      + each("", alone("sq_nonneg", "Analysis.Limits")),
  )
  user.press("l{down}{down}d")
  expect user.shows("Without it, move 2 (sq_nonneg to Algebra.Order) can't be made.")
  expect user.shows("Refused")
    and user.shows("Algebra.Order imports Analysis.Limits, as sq_nonneg uses")
  user.expect_enter_to_do_nothing()
}

test "a strike that would move a pinned result is refused, and names it" {
  var user = after(maths, "{carrying("sq_nonneg", "Algebra.Group")}/mul_zero\rpl{down}{down}d")
  expect user.shows("Refused") and user.shows("mul_zero is pinned.")
  user.expect_enter_to_do_nothing()
}

test "Enter strikes the move, and goes back to the list at the next one" {
  var user = after(maths, "{three_moves}l")
  user.preview_strike("move to Computing.Sorting")
  user.press("\r")
  expect user.list() == after(maths, "{discriminant_to_inner}{binomial_to_polynomial}").list()
  expect user.shows("Struck the move of merge_sort_stable to Computing.Sorting.")
  expect user.selection == "move to Algebra.Polynomial" and not user.shows("merge_sort_stable from")
  user.press(down)
  expect user.selection.starts_with("binomial from")
  user.press("d\r")
  expect user.selection == "move to LinearAlgebra.Inner"
}

test "after a strike there's nothing to redo, and u undoes the last remaining move" {
  var user = after(maths, "{three_moves}ul")
  user.preview_strike("move to LinearAlgebra.Inner")
  expect user.shows("discriminant from LinearAlgebra.Inner to Algebra.Polynomial")
  expect user.shows("Adds 1 import") and user.shows("Algebra.Polynomial imports Analysis.Limits")
  user.press("\r{escape}r")
  expect user.figures() == "5m06s, 5m21s, 7.6" and user.shows("There's no move to redo.")
  user.press("u")
  expect user.shows("Undid the move of merge_sort_stable") and user.figures() == starting_figures
}

test "a strike that's only previewed leaves what there was to redo" {
  user = after(maths, "{three_moves}ul{end}d{escape}{escape}r")
  expect user.list() == after(maths, three_moves).list()
}

test "a struck move's helpers go back too" {
  var user = after(maths, carrying("sq_nonneg", "Algebra.Group") + stable_to_sorting)
  expect user.figures() == "3m12s, 4m13s, 6.1"
  user.press("l")
  user.preview_strike("# drop:")
  expect user.previewed().size == 6
    and user.shows("Drops 4 imports")
    and user.shows("Adds 7 imports")
  user.press("\r{escape}")
  expect user.app.layout() == after(maths, stable_to_sorting).app.layout()
  expect user.figures() == "5m06s, 5m21s, 7.6" and user.shows("1 move saved")
}

test "the places and imports of the later moves are brought up to date" {
  names = ["merge_sort_stable", "merge_sort_perm", "perm_refl", "merge_sorted"]
  var user = after(maths, names.map(name => alone(name, "Computing.Sorting")).join(""))
  expect user.figures() == "4m43s, 4m57s, 6.9"
  user.press("l")
  expect user.shows("merge_sorted from Data.List # below perm_refl")
  user.preview_strike("perm_refl from")
  expect user.figures() == "4m43s, 5m05s, 7.1"
  user.press("\r")
  expect user.shows("merge_sorted from Data.List # at the top")
  expect not user.shows("# drop") and not user.shows("# add")
}

const through_stable = "{alone("merge_sort_stable", "Data.Stable")}{stable_to_sorting}"

test "a later move takes its result from where it then is, and the struck move's file is gone" {
  var user = after(maths, "{through_stable}l")
  user.preview_strike("move to Data.Stable")
  expect user.shows("No result changes its file") and user.previewed().is_empty()
  expect user.figures() == "5m06s, 5m21s, 7.6" and not user.shows("→")
  user.press("\r")
  expect user.shows("merge_sort_stable from Data.List")
    and user.list() == after(maths, stable_to_sorting).list()
  user.press(escape)
  expect not user.read_outline().files.has("Data.Stable")
}

test "striking a result's last move leaves it where the one before put it" {
  var user = after(maths, "{through_stable}l")
  user.preview_strike("move to Computing.Sorting")
  user.press("\r{escape}")
  expect user.read_outline().files["Data.Stable"].results == ["merge_sort_stable"]
  expect user.figures() == "5m06s, 5m20s, 7.9"
}

test "a remaining move makes the file that the struck one made" {
  var user = after(maths, alone("galois_theorem", "Showcase") + alone("four_squares", "Showcase"))
  expect user.figures() == "5m27s, 5m31s, 8.6"
  user.press("l{down}{down}d\r")
  expect user.shows("move to Showcase # a new file") and user.list().count("move to") == 1
  user.press(escape)
  expect user.figures() == "5m24s, 5m29s, 8.6"
  expect user.read_outline().files["Showcase"].results == ["four_squares"]
  user.press("u")
  expect not user.read_outline().files.has("Showcase")
}

const there_and_back = "{stable_to_sorting}{alone("merge_sort_stable", "Data.List")}"

test "a move with no result left goes too, and a list with nothing to show closes" {
  user = after(maths, "{there_and_back}l{down}{down}d\r")
  expect not user.shows("List of moves") and user.shows("Struck the move")
  expect user.figures() == starting_figures and user.list() == after(maths, "").list()
}

test "a pin that keeps its file doesn't stop a strike, and keeps the list open" {
  user = after(maths, "{there_and_back}pl{down}{down}d\r")
  expect user.shows("List of moves") and user.shows("merge_sort_stable # in Data.List")
  expect not user.shows("move to")
}

test "a result that's already in a later move's destination is left out of it" {
  var user = after(maths, stable_to_sorting + carrying("sort_lower_bound", "Data.List"))
  expect user.figures() == "5m39s, 5m38s, 7.7"
  user.press("l{down}{down}d\r")
  expect user.list().count(" from ") == 1
  expect user.shows("sort_lower_bound from Computing.Sorting # below merge_sort_stable")
  user.press(escape)
  expect user.figures() == "5m39s, 5m38s, 7.7"
}

test "the other new files stay open or closed, and the struck result is selected" {
  var user = Driver.new("A\n a 1\n b 1\n c 1\n d 1", (80, 40))
  user.press("{alone("a", "X")}{alone("b", "Y")}{left}{alone("c", "Z")}{alone("d", "Undone")}u")
  user.press("l{down}{down}d\r{escape}")
  expect user.shows("▸ Y") and user.shows("▾ Z") and not user.shows(" X ")
  expect user.selection == "a 1.0s"
}

test "strike after strike gives what was previewed, and a list to follow, resume and undo" (
  seed: u64,
) {
  var rng = random.new(seed)
  plain = Model.tangled(edit rng)
  start = library_file.parse(plain.text())
  var list = plain.draw_list(edit rng)
  var user = Driver {
    app: App.new(start, plan_of(list, start), Pins.new()),
    session: ui.Session.new((80, 70)),
  }

  for _ in 0..3 {
    if list.is_empty() { break }
    struck = rng.below(list.size)
    wanted = plain.follow_without(list, struck)
    before = copy user.app.layout()
    line = moves_file.list_lines(user.app.current.plan, user.app.pins)
        .find_where(each => each.move == struck)
      else panic("it's listed")
    user.press("l{down.repeat(line)}d")
    expect user.shows("Refused") == (wanted.circle_at is not none)
    (shown, previewed) = (user.figures(), user.previewed())
    user.press("\r")
    user.close_dialogs()
    if wanted.circle_at is none {
      expect previewed.all(name => list[struck].names.has(name)) and user.figures() == shown
      user.expect_homes(wanted.model)
      list = wanted.made
    }

    for id, lemma in start.library.lemmas {
      expect previewed.has(lemma.name) == (user.app.layout().home_name(id) != before.home_name(id))
    }

    expect moves_file.replay(user.list(), start).0 == plan_of(list, start)
    expect user.app.current.plan == plan_of(list, start)
  }

  var by_hand = Driver.new(plain.text()).read_outline()
  by_hand.follow(user.list(), plain)
  expect by_hand == user.read_outline()
  user.press("u".repeat(list.size))
  expect user.app.layout() == start
}
