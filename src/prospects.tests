import ./fixtures { id_of, loaded, pins_of }
import ./library_file

// Left only waits on Heavy for `tiny` and its helper, and Heavy only waits on Base for them.
const sample = """
  Base
    zero 1
  Other
    one 1
    two 1
  Heavy
    helper 2 zero
    big 60 one
    tiny 1 helper
  Left
    left 5 tiny helper
  Right
    right 7 tiny big
  """

fn prospect_of(name: Str, pins: Pins = Pins.new()) -> Prospect {
  current = loaded(sample)
  id = id_of(name, current.plan.layout)
  found = of_file(
    current.plan.layout.homes[id],
    Forecaster.of(current),
    Scale.of(current.costs.times),
    pins,
  )
  found.first_where(each => each.lemma == id) else panic("each lemma has a prospect")
}

test "a lemma is credited with the waits that it and its helpers cause together" {
  tiny = prospect_of("tiny")
  expect (tiny.group_time, tiny.needed, tiny.shed, tiny.waiting, tiny.freed)
    == (3e6, 1.0, 1.0, 12e6, 5e6)
  big = prospect_of("big")
  expect (big.group_time, big.needed, big.shed, big.waiting, big.freed)
    == (60e6, 2.0, 2.0, 7e6, 0.0)
}

test "if a lemma is used in its own file, that whole file waits for it" {
  expect prospect_of("helper").waiting == 75e6
}

test "a pinned helper isn't in its group" {
  expect prospect_of("tiny", pins_of(["helper"], library_file.parse(sample))).freed == 0.0
}
