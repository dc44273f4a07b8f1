import ./driver { Driver, after, alone, down, escape }
import ./fixtures { id_of }
import ./samples { basic, long_names, maths, of_lt }

test "the heavy file is found, previewed and split" {
  var user = Driver.new()
  user.press("h")
  expect user.shows("Limits: 1 result to Limits.Extra") and user.shows("squeeze from Limits")
  user.press("\r")
  expect user.shows("▾ Limits.Extra 20.0s 0 20.0s") and user.shows("1m03s → 43.0s")
}

test "h has a row for each of the six heaviest files, the heaviest first" {
  library = [1, 2, 3, 4, 5, 6, 7].map(at => "F{at}\n a{at} {at}0\n b{at} {at}0 a{at}\n")
  user = after(library.join(""), "h")
  expect user.screen.lines()
      .filter(line => line.contains(": 1 result"))
      .map(line => line.cut(':').0)
    == ["│ F7", "│ F6", "│ F5", "│ F4", "│ F3", "│ F2"]
  expect user.shows("Moves 1 result to F7.Extra") and user.previewed() == ["b7"]
  expect user.shows("average 1m20s → 1m15s")
}

test "the new file can have another name" {
  var user = Driver.new()
  user.press("{down}{down}sn{escape}")
  expect user.shows("Suggested splits")
  user.press("n\x15Squeeze\r\r")
  expect user.shows("Moved squeeze to Squeeze.") and not user.shows("Suggested splits")
}

test "a file with one result can't be split" {
  var user = Driver.new()
  user.press("s")
  expect user.shows("No useful split of Base was found.")
}

test "a pinned result stays, so the other part moves, unless that has one too" {
  key = each("s", "h")
  var user = Driver.new("Core\n small 1\n big 20 small\nUser\n u 5 small")
  user.press(key)
  expect user.shows("big from Core") and user.shows("to Core.Extra") and user.shows("19.0s → 17.0s")
  user.press(escape)
  user.press("/big\rp{key}")
  expect user.shows("small from Core")
    and user.shows("to Core.Base")
    and user.shows("19.0s → 17.0s")
  user.press(escape)
  user.press("/small\rp{key}")
  expect user.shows("No useful split") and user.app.dialog is :closed
}

test "a result that's between two pinned ones can be split off" {
  var user = after("F\n a 100\n b 1\n c 1\n d 1\n e 1", "/a\rp/e\rp{each("s", "h")}")
  expect user.shows("1m44s → 1m23s") and user.shows("some may have been missed")
  user.press("\r")
  expect ["a", "e"].all(name => user.app.layout().home_name(id_of(name, user.app.layout())) == "F")
}

test "a result that's between another and its user can be split off" {
  user = after("F\n a 0.1\n b 0.1\n c 30 a", each("s", "h"))
  expect user.previewed() == ["b"] and user.shows("30.2s → 20.1s")
}

test "with both ends of Data.List pinned, sum_append is split off, until that's pinned too" {
  var user = after(maths, "/list_induction\rp/merge_sort_stable\rps")
  expect user.app.dialog is :splits(list) and list.splits.size == 1
  expect user.previewed() == ["sum_append"]
  expect user.shows("1 result to Data.List.Extra") and user.shows("5m29s → 5m28s")
  user.press("{escape}/sum_append\rps")
  expect user.shows("No useful split of Data.List was found.")
  expect user.shows("some may have been missed")
}

test "the notice says that some may have been missed, even beside a long name and a saved move" {
  user = after(long_names, "{alone(of_lt, "New")}/{basic}\rs")
  expect user.shows("No useful split of") and user.shows("1 move saved")
  expect user.shows("some may have been missed")
}
