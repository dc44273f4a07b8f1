import ./driver { Driver, down, escape }

test "a result is found by part of its name, in any case" {
  var user = Driver.new()
  user.press("/SQUEE")
  expect user.shows("squeeze in Limits")
  user.press("\r")
  expect user.selection == "squeeze 20.0s"
}

test "an exact match comes first, and files are found too" {
  var user = Driver.new()
  user.press("/galois\r")
  expect user.selection == "galois 30.0s"
  user.press("/galois{down}\r")
  expect user.selection.starts_with("▾ Galois")
}

test "Enter does nothing when there's no match" {
  var user = Driver.new()
  user.press("/nothing\r")
  expect user.app.dialog is :find(_)
  user.press(escape)
  expect user.selection.starts_with("▸ Base")
}

test "the outline has the keys afterward, even if the details had them before" {
  var user = Driver.new()
  user.press("\t/tiny\r{down}")
  expect user.selection == "small 1.0s"
}
