import ./driver { Driver, escape, to_small }

test "the list has the moves so far" {
  var user = Driver.new()
  user.press("{to_small}mBase\r\rl")
  expect user.shows("move to Base") and user.shows("small from Limits # below tiny")
  user.press("{escape}ul")
  expect user.shows("There are no moves yet.")
}

test "it has the pins, even with no moves" {
  var user = Driver.new()
  user.press("{to_small}pl")
  expect user.shows("pinned") and user.shows("small # in Limits")
}
