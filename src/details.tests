import ./driver { Driver, bounds, down, long_names, of_le, right }

test "a file's details have its imports, their reasons, and its indirect users" {
  var user = Driver.new(size: each((80, 30), (140, 20)))
  user.press("{down}{down}")
  expect user.shows("Imports 1 file") and user.shows("Base only for zero")
  expect user.shows("Imported by 1 file") and user.shows("Polynomials only for small")
  expect user.shows("Affects 1 file indirectly")
}

test "a result's details have what it uses and what uses it" {
  var user = Driver.new()
  user.press("{down}{down}{right}{down}{down}")
  expect user.shows("Uses 1 result") and user.shows("tiny in Limits")
  expect user.shows("Used by 2 results") and user.shows("roots in Polynomials")
}

test "an import that's there for one result leads to that result" {
  var user = Driver.new()
  user.press("{down}{down}{down}\t{down}\r")
  expect user.selection == "small 1.0s" and user.session.focused_name() == "outline"
}

test "long names are read whole in the chosen line, at 80 by 24" {
  var user = Driver.new(long_names, (80, 24))
  user.press("\t{down}{down}")
  expect user.selection == "{bounds} only for {of_le}"
}
