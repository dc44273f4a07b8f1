import random
import ./driver { Driver, down }
import ./library_file
import ./model { Model, Sketch, Step }
import ./samples { sample }

fn mistake_in(text: Str) -> Text {
  _ = replay(text, library_file.parse(sample)) catch mistake { return "{mistake}" }
  "none"
}

fn rewritten(text: Str) -> Text {
  (plan, pins) = replay(text, library_file.parse(sample))
  write(plan, pins)
}

test "the list says where each result goes, and which imports change" {
  moves = "move to Base\n tiny from Limits\nmove to Small\n small from Limits"
  expect rewritten(moves) == """
    # Make these moves in order. Saving again replaces any comments that you add.

    move to Base
      tiny from Limits  # below zero

    move to Small  # a new file
      small from Limits  # at the top
      # drop: Limits imports Base
      # drop: Polynomials imports Limits
      # add: Limits imports Small
      # add: Polynomials imports Small
      # add: Small imports Base

    """
}

test "the pins come after the moves, each with its file" {
  expect rewritten("pinned\n roots\nmove to Base\n tiny from Limits\npinned\n tiny\n roots") == """
    # Make these moves in order. Saving again replaces any comments that you add.

    move to Base
      tiny from Limits  # below zero

    pinned
      tiny  # in Base
      roots  # in Polynomials

    """
}

test "a pin that doesn't fit the library is refused, and so is a later move of its result" {
  expect mistake_in("pinned") == "line 1: no results are listed below it"
  expect mistake_in("pinned\n tiny small") == "line 2: expected a result's name alone"
  expect mistake_in("pinned\n tiny\n huge") == "line 3: the library has no result named huge"
  expect mistake_in("pinned\n tiny\nmove to Base\n tiny from Limits")
    == "line 4: tiny is pinned above this line"
}

test "a move that doesn't fit the library is refused" {
  expect mistake_in("shopping list") == "line 1: expected `move to FILE`"
  expect mistake_in("move to Base") == "line 1: no results are listed below it"
  expect mistake_in("move to Base\n tiny") == "line 2: expected `RESULT from FILE`"
  expect mistake_in("move to Base\n huge from Limits")
    == "line 2: the library has no result named huge"
  expect mistake_in("move to Base\n zero from Limits") == "line 2: zero is already in Base"
  expect mistake_in("move to Base\n tiny from Galois")
    == "line 2: tiny is in Limits, and not in Galois"
  expect mistake_in("move to Base\n small from Limits") == """
    line 1: files would import each other:
      Base imports Limits, as small uses tiny
      Limits imports Base, as tiny uses zero
    """
}

test "comments are only accepted below the line that says they'll be replaced" {
  moves = "move to Base\n tiny from Limits  # ask Ann first"
  expect mistake_in(moves)
    == "line 2: saving would replace this comment, so remove it or choose another file"
  expect mistake_in("{each("", "\n", "\u{feff}")}{preamble}{each("\n", "\r\n")}{moves}") == "none"
  expect mistake_in("# mine\n{preamble}\n{moves}").starts_with("line 1: saving would replace")
}

test "any saved list gives back the same plan and pins" (
  sketches: List<Sketch>,
  steps: List<Step>,
  name: Text,
  picks: List<u8>,
) {
  plain = Model.of(sketches)
  start = library_file.parse(plain.text())
  var made = Plan.new(start)
  for at, step in steps.first_items(12) {
    destination = if at % 4 == 0 and lines.is_name(name) { name } else { step.destination() }
    id = step.lemma % plain.entries.size

    // The picker never offers a lemma's own file.
    if made.layout.find_file(destination) == made.layout.homes[id] { continue }
    made = made.with_move([id], destination) catch _ { continue }
  }

  var pins = Pins.new()
  for pick in picks { pins.add(pick % plain.entries.size) }
  expect replay(write(made, pins), start) == (made, pins)
}

test "following the list by hand gives the order and the imports that are on the screen" (
  seed: u64,
) {
  var rng = random.new(seed)
  plain = Model.drawn(edit rng)
  var user = Driver.new(plain.text())
  var by_hand = user.read_outline()
  for name, source in by_hand.files { expect source.imports == plain.imports(name) }
  for _ in 0..8 {
    (name, destination) = plain.draw_move(edit rng)
    match rng.below(8) {
      0 => user.press("u")
      1 => user.press("h")
      2 => user.press("/{name}\rm{destination}\r{down}")
      else => user.press("/{name}\rm{destination}\r")
    }

    user.press("\r")
    user.close_dialogs()
  }

  by_hand.follow(user.list(), plain)
  expect by_hand == user.read_outline()
}

test "each line knows its move, even if its words look like another section's" {
  library = library_file.parse("A\n move 1\n pinned 1 move")
  (plan, pins) =
    replay("move to pinned\n pinned from A\nmove to B\n move from A\npinned\n move", library)
  expect list_lines(plan, pins).map(line => line.move else -1)
    == [-1, -1, 0, 0, 0, -1, 1, 1, 1, 1, -1, -1, -1]
}
