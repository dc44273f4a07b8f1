import ./driver { Driver, down, escape }

test "the heavy file is found, previewed and split" {
  var user = Driver.new()
  user.press("h")
  expect user.shows("Limits: 1 result to Limits.Extra") and user.shows("squeeze from Limits")
  user.press("\r")
  expect user.shows("▾ Limits.Extra 20.0s 0 20.0s") and user.shows("1m03s → 43.0s")
}

test "the new file can have another name" {
  var user = Driver.new()
  user.press("{down}{down}sn{escape}")
  expect user.shows("Suggested splits")
  user.press("n\x15Squeeze\r\r")
  expect user.shows("Moved squeeze to Squeeze.") and not user.shows("Suggested splits")
}

test "a file with one result can't be split" {
  var user = Driver.new()
  user.press("s")
  expect user.shows("No useful split of Base was found.")
}

test "a pinned result stays, so the other part moves, unless that has one too" {
  key = each("s", "h")
  var user = Driver.new("Core\n small 1\n big 20 small\nUser\n u 5 small")
  user.press(key)
  expect user.shows("big from Core") and user.shows("to Core.Extra") and user.shows("19.0s → 17.0s")
  user.press(escape)
  user.press("/big\rp{key}")
  expect user.shows("small from Core")
    and user.shows("to Core.Base")
    and user.shows("19.0s → 17.0s")
  user.press(escape)
  user.press("/small\rp{key}")
  expect user.shows("No useful split") and user.app.suggestions is none
}
