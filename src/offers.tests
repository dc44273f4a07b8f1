import random
import ./fixtures { id_of, loaded, pins_of }
import ./model { Model, Sketch, Small }
import ./samples { sample }

fn MeasuredPlan.offers_for(self, name: Str, destination: Str, pinned: [Text] = []) -> List<Offer> {
  @offers([id_of(name, @plan.layout)], destination, pins_of(pinned, @plan.layout))
}

// Describes each offer by its helpers and its outcome.
fn offered(name: Str, destination: Str) -> List<Text> {
  start = loaded(sample)
  start.offers_for(name, destination).map(offer => {
    helpers = offer.helpers.map(id => start.plan.layout.lemma(id).name)
    (helpers + [if offer.outcome is :allowed(_) { "allowed" } else { "refused" }]).join(" ")
  })
}

test "helpers in the same file are offered" {
  expect offered("small", "Base") == ["tiny allowed", "refused"]
}

test "helpers in the files between are offered, as they would otherwise make a circle" {
  expect offered("galois", "Base") == ["tiny small roots allowed", "refused"]
}

test "what the destination has or can import isn't carried" {
  expect offered("tiny", "Base") == ["allowed"]
  expect offered("roots", "New") == ["allowed"]
}

test "helpers can't save a move away from a result's users" {
  expect offered("small", "Galois") == ["tiny refused", "refused"]
}

test "the best offer is the cheapest that's allowed" {
  start = loaded(sample)
  expect best(start.offers_for("small", "Base")) == 0
  expect best(start.offers_for("squeeze", "Galois")) == 1
}

test "with its helpers, a lemma can go to any file that doesn't wait for its own" (
  sketches: List<Sketch>,
  pick: u8,
  file: Small,
) {
  plain = Model.of(sketches)
  entry = plain.entries[pick % plain.entries.size]
  destination = "F{file}"
  if destination == entry.file or plain.upstream(destination).has(entry.file) { return }
  :allowed(after) =
    loaded(plain.text()).offers_for(entry.name, destination)[0].outcome else panic("it was refused")

  // Nor does the destination then wait for the file that the lemma left.
  moved = after.plan.moves[0].lemmas().map(id => after.plan.layout.lemma(id).name)
  expect not plain.with_moved(moved, destination).upstream(destination).has(entry.file)
}

fn MeasuredPlan.carried_by(self, found: [Offer]) -> List<List<Text>> {
  found.map(offer => offer.helpers.map(id => @plan.layout.lemma(id).name).sorted())
}

// `results` has what the model makes of each offer.
fn expect_outcomes(found: [Offer], results: [Model]) {
  expect found.map(offer => offer.outcome is :refused(_)) == results.map(each => each.has_circle())
  totals = results.map(each => {
    if each.has_circle() { Int.max_value() } else { each.total_recheck_seconds() }
  })

  expect totals.find(totals.min() else panic("there's always an offer")) == best(found)
}

test "the helpers that are offered are just the needed ones, and the cheapest offer is first" (
  seed: u64,
) {
  var rng = random.new(seed)
  plain = Model.drawn(edit rng)
  (name, destination) = plain.draw_move(edit rng)
  start = loaded(plain.text())
  found = start.offers_for(name, destination)
  carried = start.carried_by(found)
  needed = plain.helpers([name], destination)

  // These libraries can have too many helpers to try every set, so the next test has the middle.
  ends: List<List<Text>> = if needed.is_empty() { [[]] } else { [needed, []] }
  expect ends == if carried is [first, _, last] { [first, last] } else { carried }
  expect_outcomes(found, carried.map(helpers => plain.with_moved(helpers + [name], destination)))
}

test "the fewest helpers that make no circle are offered, unless that's none or all" (seed: u64) {
  var rng = random.new(seed)
  plain = Model.tangled(edit rng)
  start = loaded(plain.text())
  for (name, destination) in plain.all_moves() {
    found = start.offers_for(name, destination)
    choices = plain.choices([name], destination)
    expect start.carried_by(found) == choices
    expect_outcomes(found, choices.map(helpers => plain.with_moved(helpers + [name], destination)))
  }
}

test "with pins, the choices are made from the helpers that remain" (seed: u64) {
  var rng = random.new(seed)
  unpinned = Model.tangled(edit rng)
  plain = unpinned.with_drawn_pins(edit rng)
  start = loaded(plain.text())
  layout = start.plan.layout
  for (name, destination) in plain.all_moves() {
    found = start.offers_for(name, destination, plain.pinned())
    choices = plain.choices([name], destination)
    expect start.carried_by(found) == choices
    expect_outcomes(found, choices.map(helpers => plain.with_moved(helpers + [name], destination)))
    named =
      start.pinned_helpers([id_of(name, layout)], destination, pins_of(plain.pinned(), layout))
    expect named.map(id => layout.lemma(id).name).sorted()
      == unpinned.helpers([name], destination).filter(each => plain.entry(each).is_pinned)
  }
}

// This doesn't use the rule for helpers. It asks what would happen without each of them.
test "no helper could stay, without a circle or a wait for the file that's left" (seed: u64) {
  var rng = random.new(seed)
  plain = Model.drawn(edit rng)
  (name, destination) = plain.draw_move(edit rng)
  start = loaded(plain.text())
  helpers =
    start.offers_for(name, destination)[0].helpers.map(id => start.plan.layout.lemma(id).name)
  for helper in helpers {
    after = plain.with_moved(helpers.filter(other => other != helper) + [name], destination)
    home = plain.entry(helper).file
    has_stopped_waiting =
      plain.upstream(home).has(destination) and not after.upstream(home).has(destination)
    if has_stopped_waiting { continue }  // as in the next test
    expect after.has_circle() or after.imports(destination).has(plain.entry(name).file)
  }
}

// `spare` can stay, since Middle only waits on Base for `link`.
test "a file's helpers are offered if it waits on the destination before the move" {
  start = loaded("Base\n zero 1\nMiddle\n link 1 zero\n spare 1\nTop\n top 1 link spare")
  expect start.carried_by(start.offers_for("top", "Base")) == [["link", "spare"], ["link"], []]
}
