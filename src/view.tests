import ./driver { Driver, down, left, right }

test "the outline lists each file with its time, the files that it affects and their time" {
  user = Driver.new()
  expect user.selection == "▸ Base ◆ 1.0s 3 1m03s"
  expect user.shows("▸ Limits ◆ 22.0s 2 1m02s") and not user.shows("squeeze")
}

test "a file opens to show its results, and closes from any of them" {
  var user = Driver.new()
  user.press("{down}{down}{right}{down}{down}")
  expect user.selection == "small 1.0s" and user.shows("squeeze 20.0s")
  user.press(left)
  expect user.selection.starts_with("▸ Limits") and not user.shows("squeeze")
  user.press("\r")
  expect user.shows("squeeze")
}
