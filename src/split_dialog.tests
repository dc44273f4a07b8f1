import ./driver { Driver, down, escape }

test "the heavy file is found, previewed and split" {
  var user = Driver.new()
  user.press("h")
  expect user.shows("Limits: 1 result to Limits.Extra") and user.shows("squeeze from Limits")
  user.press("\r")
  expect user.shows("▾ Limits.Extra 20.0s 0 20.0s") and user.shows("1m03s → 43.0s")
}

test "the new file can have another name" {
  var user = Driver.new()
  user.press("{down}{down}sn{escape}")
  expect user.shows("Suggested splits")
  user.press("n\x15Squeeze\r\r")
  expect user.shows("Moved squeeze to Squeeze.") and not user.shows("Suggested splits")
}

test "a file with one result can't be split" {
  var user = Driver.new()
  user.press("s")
  expect user.shows("No useful split of Base was found.")
}
