import ./driver { sample }
import ./library_file
import ./model { Model, Sketch, Small }

fn loaded(text: Str) -> MeasuredPlan { MeasuredPlan.of(Plan.new(library_file.parse(text))) }

fn MeasuredPlan.offers_for(self, name: Str, destination: Str) -> List<Offer> {
  id = @plan.layout.library.lemmas.find_where(lemma => lemma.name == name) else panic("no {name}")
  @offers([id], destination)
}

// Describes each offer by its helpers and its outcome.
fn offered(name: Str, destination: Str) -> List<Text> {
  start = loaded(sample)
  start.offers_for(name, destination).map(offer => {
    helpers = offer.helpers.map(id => start.plan.layout.lemma(id).name)
    (helpers + [if offer.outcome is :allowed(_) { "allowed" } else { "refused" }]).join(" ")
  })
}

test "helpers in the same file are offered" {
  expect offered("small", "Base") == ["tiny allowed", "refused"]
}

test "so are helpers in the files between, which would otherwise make a circle" {
  expect offered("galois", "Base") == ["tiny small roots allowed", "refused"]
}

test "what the destination has or can import isn't carried" {
  expect offered("tiny", "Base") == ["allowed"]
  expect offered("roots", "New") == ["allowed"]
}

test "helpers can't save a move away from a result's users" {
  expect offered("small", "Galois") == ["tiny refused", "refused"]
}

test "the best offer is the cheapest that's allowed" {
  start = loaded(sample)
  expect best(start.offers_for("small", "Base")) == 0
  expect best(start.offers_for("squeeze", "Galois")) == 1
}

test "with its helpers, a lemma can go to any file that doesn't wait for its own" (
  sketches: List<Sketch>,
  pick: u8,
  file: Small,
) {
  plain = Model.of(sketches)
  entry = plain.entries[pick % plain.entries.size]
  destination = "F{file}"
  if destination == entry.file or plain.upstream(destination).has(entry.file) { return }
  :allowed(after) =
    loaded(plain.text()).offers_for(entry.name, destination)[0].outcome else panic("it was refused")

  // Nor does the destination then wait for the file that the lemma left.
  moved = after.plan.moves[0].lemmas().map(id => after.plan.layout.lemma(id).name)
  expect not plain.with_moved(moved, destination).upstream(destination).has(entry.file)
}
