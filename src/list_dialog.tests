import ./driver { Driver, down, end, escape, to_small, up }

test "the list has the moves so far" {
  var user = Driver.new()
  user.press("{to_small}mBase\r\rl")
  expect user.shows("move to Base") and user.shows("small from Limits # below tiny")
  user.press("{escape}ul")
  expect user.shows("There are no moves yet.")
}

test "the list has the pins, even with no moves" {
  var user = Driver.new()
  user.press("{to_small}pl")
  expect user.shows("pinned") and user.shows("small # in Limits")
}

test "Up and Down choose a line, from the first" {
  var user = Driver.new(size: (80, 24))
  user.press("{to_small}mBase\r\rl")
  expect user.selection.starts_with("# Make these moves in order.")
  user.press("{down}{down}")
  expect user.selection == "move to Base"
  user.press("{end}{up}")
  expect user.selection == "# drop: Polynomials imports Limits"
}
