import system { FakeDisk }
import tasks

with Fs, Disk, FileInfo, FileControl = FakeDisk.new()

fn contents() -> Text {
  io.read_text("moves.txt") catch e { panic("{e}") }
}

test "a saver replaces what it read or wrote, and makes a file that's gone" {
  io.save("moves.txt", "first")
  (opened, text) = Saver.open("moves.txt")
  var saver = opened
  saver.save("second")
  saver.save("third")
  expect text == "first" and contents() == "third"
  io.remove("moves.txt")
  saver.save("fourth")
  expect contents() == "fourth"
}

test "a saver leaves alone what somebody else has written since it saved" {
  var saver = Saver.open("moves.txt").0
  saver.save("mine")
  io.save("moves.txt", "theirs")
  expect saver.save("mine again") fails ChangedByAnother {}
  expect contents() == "theirs"
}

test "of two sessions that save at once, one succeeds and the other is told" {
  savers = [Saver.open("moves.txt").0, Saver.open("moves.txt").0]
  saved = simulate(only: [], () => tasks.map([0, 1], at => {
    var saver = copy savers[at]
    saver.save("session {at}") catch _ { return false }
    true
  }))

  expect saved.count(is_saved => is_saved) == 1
  expect contents() == "session {saved.find(true) else panic("one succeeded")}"
}

test "after a failing disk, the list is whole and the next save works" {
  io.save("moves.txt", "0")
  var saver = Saver.open("moves.txt").0
  simulate(
    () => for text in ["1", "2"] {
      saver.save(text) catch _ {}
    }
  )
  expect contents() is "0" | "1" | "2"
  saver.save("3")
  expect contents() == "3"
}

test "after a power cut, the list is whole, and a save that succeeded is kept" {
  io.save("moves.txt", "old")
  var saver = Saver.open("moves.txt").0, is_saved = true
  Disk.power_loss_after = each(0..20)
  saver.save("new") catch _ { is_saved = false }
  Disk.restart(each(0..4))
  if is_saved { expect contents() == "new" } else { expect contents() is "old" | "new" }
}
