import random
import ./driver { Driver, down, end, to_small }
import ./model { Model }
import ./samples { maths, sample }

test "p pins a result, which marks it and its file, and p again unpins it" {
  var user = Driver.new()
  before = copy user.screen
  expect user.shows("p pin") and not before.contains("⚑")
  user.press("{to_small}p")
  expect user.flagged() == ["Limits", "small"] and user.shows("Pinned small.")
  user.press("p")
  expect not user.shows("⚑") and user.shows("Unpinned small.")
}

test "p on a file pins all its results, unless all are pinned" {
  var user = Driver.new()
  user.press("{to_small}p/Limits\rp")
  expect user.flagged() == ["Limits", "tiny", "small", "squeeze"]
  user.press("p")
  expect user.flagged().is_empty()
}

test "p on an empty file isn't a change" {
  var user = Driver.new("A\n a 1\nEmpty")
  user.press("{down}p")
  expect user.shows("This file has no results to pin.") and user.app.is_only_looking()
}

test "a file with pins receives a result, which isn't pinned" {
  var user = Driver.new()
  user.press("p/tiny\rmBase\r\r")
  expect user.shows("Moved tiny to Base.") and user.flagged() == ["Base", "zero"]
}

test "m on a pinned result only says that it's pinned" {
  var user = Driver.new()
  user.press("{to_small}pm")
  expect user.shows("small is pinned.") and user.app.dialog is :closed
}

test "undo and redo won't move a pinned result, and name it" {
  var user = Driver.new(maths)
  user.press("/discriminant\rmLinearAlgebra.Inner\r{end}\rp")
  moved = user.app.current
  user.press("u")
  expect user.shows("Can't undo: discriminant is pinned.") and user.app.current == moved
  user.press("pu")
  expect user.figures() == "5m24s, 5m29s, 7.8"
  user.press("pr")
  expect user.shows("Can't redo: discriminant is pinned.") and user.figures() == "5m24s, 5m29s, 7.8"
  user.press("pr")
  expect user.app.current == moved
}

test "undo won't move a pinned result that was a helper, and shows its name whole" {
  name = "tiny".pad_end(100, 'x')
  var user = Driver.new(sample.replace("tiny", name), (80, 24))
  user.press("{to_small}mBase\r\r/tiny\rp/small\ru")
  expect user.screen.replace("\n", "").contains("{name} is pinned.")
  expect user.app.current.plan.moves.size == 1
}

test "undo and redo leave other pins alone" {
  var user = Driver.new()
  user.press("{to_small}mBase\r\r/squeeze\rpu")
  expect user.shows("Undid") and user.flagged() == ["Limits", "squeeze"]
  user.press("r")
  expect user.shows("Moved") and user.flagged() == ["Limits", "squeeze"]
}

// Each result's file, by its name.
fn Driver.files(self) -> Map<Text, Text> {
  layout = @app.layout()
  Map.of(
    layout.contents.flat_map(ids => copy ids),
    id => (layout.lemma(id).name, layout.home_name(id)),
  )
}

// Each of these ends by accepting whatever it has opened. The last gives a split another file.
const attempts: List<Text> = [
  "u",
  "u",
  "r",
  "a\r",
  "b\r",
  "s\r",
  "h\r",
  "m\r\r",
  "mNew\r\r",
  "l{down}{down}d\r",
  "sn\x15F0\r\r",
]

test "whatever is tried, a pinned result stays in its file, and only p changes the pins" (
  seed: u64,
) {
  var rng = random.new(seed)
  plain = Model.drawn(edit rng)
  var user = Driver.new(plain.text()), pinned = Set<Text>()
  for _ in 0..20 {
    name = plain.entries[rng.below(plain.entries.size)].name
    user.press("/{name}\r")
    before = user.files()
    if rng.chance(0.3) {
      user.press("p")
      if not pinned.add(name) { _ = pinned.swap_remove(name) }
    } else {
      user.press(attempts[rng.below(attempts.size)])
      user.close_dialogs()
    }

    after = user.files()
    expect pinned.all(each => after[each] == before[each])
    expect Set.of(user.app.pins.list().map(id => user.app.layout().lemma(id).name)) == pinned
  }
}
