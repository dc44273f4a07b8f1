import ./driver { Driver, down, escape, to_small }
import ./samples { basic, long_names, of_le }

test "the chain shows why each file waits, and leads to the result that's to blame" {
  var user = Driver.new()
  user.press("c")
  expect user.shows("Longest chain: 1m03s, in 4 files") and user.selection == "30.0s Galois"
  user.press("{down}{down}")
  expect user.selection == "22.0s Limits only for small"
  user.press("\r")
  expect user.selection == "small 1.0s"
}

test "the chain is worked out again after a move" {
  var user = Driver.new()
  user.press("{to_small}mBase\r\rc")
  expect user.shows("Longest chain: 43.0s, in 3 files") and user.shows("3.0s Base only for small")
  user.press(escape)
  expect not user.shows("in 3 files")
}

test "long names are read whole in the chosen row, at 80 by 24" {
  var user = Driver.new(long_names, (80, 24))
  user.press("c{down}")
  expect user.selection == "10.0s {basic} only for {of_le}"
}
