import ./driver { after, alone }
import ./samples { basic, long_names, maths, of_lt }

test "a long notice is cut beside the count of what's saved, unless anything is pinned" {
  move = alone(of_lt, "Somewhere.Else")
  unpinned = after(long_names, move)
  expect unpinned.notice.ends_with("…") and unpinned.shows("1 move saved")
  pinned = after(long_names, "/{basic}\rp{move}")
  expect pinned.notice == "Moved {of_lt} to Somewhere.Else." and not pinned.shows("move saved")
}

test "the reason for a failed save loses its start, and has just one row beside a tall notice" {
  (keys, kept) = each(("", 160), ("u", 160), ("/Computing.Sorting\rs", 68))
  var user = after(maths, keys)
  user.app.saving = :failed("{"x".repeat(160)}!")
  user.press("")
  expect user.lines.join("").replace(" ", "").contains("Notsaved:…{"x".repeat(kept - 1)}!")
}
