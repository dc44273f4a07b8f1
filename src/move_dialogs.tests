import ./driver { Driver, down, escape, to_small }

test "a move is previewed with its helpers, its imports and its figures" {
  var user = Driver.new()
  user.press("{to_small}mbase\r")

  // One edit to each result took 63 + 30 + 3 × 62 + 40 seconds, and takes 3 × 63 + 30 + 20 + 40.
  expect user.shows("Carry 1 helper along −13%") and user.shows("Leave the helpers behind refused")
  expect user.shows("Longest chain of waiting 1m03s → 43.0s −32%")
  expect user.shows("tiny from Limits, below zero") and user.shows("small from Limits, below tiny")
  expect user.shows("Drops 1 import") and user.shows("Polynomials imports Limits")
  expect user.app.current.plan.moves.is_empty()
}

test "after a move, the outline follows the result and the figures are compared" {
  var user = Driver.new()
  user.press("{to_small}mbase\r\r")
  expect user.selection == "small 1.0s" and user.shows("▾ Base ◆ 3.0s 3 1m03s")
  expect user.shows("▾ Limits 20.0s 0 20.0s")
  expect user.shows("Longest chain of waiting 1m03s → 43.0s −32%")
  expect user.shows("Moved small and 1 other to Base.")
}

test "a refused move shows its circle, and Enter doesn't make it" {
  var user = Driver.new()
  before = user.app.current
  user.press("{to_small}mbase\r{down}\r")
  expect user.shows("Base → Limits → Base")
  expect user.shows("Base imports Limits, as small uses tiny")
  expect user.shows("Limits imports Base, as tiny uses zero")
  expect user.app.current == before
}

test "a name that no file has makes a new one" {
  var user = Driver.new()
  user.press("{to_small}mLimits.Small")
  expect user.shows("Limits.Small new file")
  user.press("\r\r")
  expect user.shows("▾ Limits.Small ◆ 2.0s 3 1m02s")
}

test "the result's own file isn't offered, and nor is a name that couldn't be saved" {
  var user = Driver.new()
  user.press("{to_small}m{each("Limits", "two words", "#note")}\r")
  expect user.app.picker is not none and user.app.review is none
}

test "Escape goes back a step at a time" {
  var user = Driver.new()
  user.press("{to_small}mbase\r{escape}")
  expect user.shows("Base imported by its file")
  user.press(escape)
  expect user.app.picker is none and user.app.current.plan.moves.is_empty()
}

test "a whole file can't be moved" {
  var user = Driver.new()
  user.press("m")
  expect user.shows("choose a result to move")
  user.press(down)
  expect not user.shows("choose a result to move")
}
