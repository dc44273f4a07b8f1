import random
import ./fixtures { pins_of, plan_of }
import ./library_file
import ./model { Listed, Model }
import ./plan { expect_real, expect_same }
import ./samples { sample }

fn imports_of(plain: Model) -> Set<Text> {
  Set.of(plain.files().flat_map(file => plain.imports(file).map(other => "{file} imports {other}")))
}

fn names_of(ids: [LemmaId], layout: Layout) -> List<Text> {
  ids.map(id => layout.lemma(id).name).sorted()
}

test "a strike has the model's changes, or is refused for its circle or its pins" (seed: u64) {
  var rng = random.new(seed)
  plain = Model.tangled(edit rng)
  list = plain.draw_list(edit rng)
  current = plan_of(list, library_file.parse(plain.text()))
  var now = plain.with_drawn_pins(edit rng)
  for move in list { now = now.with_moved(move.names, move.file) }
  for struck in 0..list.size {
    wanted = plain.follow_without(list, struck)
    moved = now.entries.filter(entry => wanted.model.entry(entry.name).file != entry.file)
    pinned = moved.filter(entry => entry.is_pinned).map(entry => entry.name).sorted()
    match try_strike(current, struck, pins_of(now.pinned(), current.layout)) {
      :circle(later) => { expect later.position == wanted.circle_at }
      :pinned(ids) => {
        expect wanted.circle_at is none and not pinned.is_empty()
        expect names_of(ids, current.layout) == pinned
      }
      :allowed(effect) => {
        expect wanted.circle_at is none and pinned.is_empty()
        expect names_of(effect.moved, current.layout) == moved.map(entry => entry.name).sorted()
        (before, after) = (imports_of(now), imports_of(wanted.model))
        expect effect.dropped_imports.map(each => each.describe(current.layout)).sorted()
          == before.difference(after).keys().sorted()
        expect effect.added_imports.map(each => each.describe(effect.after.plan.layout)).sorted()
          == after.difference(before).keys().sorted()
      }
    }
  }
}

test "without a move, a plan is the one that the model's shorter list gives" (seed: u64) {
  var rng = random.new(seed)
  plain = Model.tangled(edit rng)
  start = library_file.parse(plain.text())
  list = plain.draw_list(edit rng)
  whole = plan_of(list, start)
  for struck in 0..list.size {
    wanted = plain.follow_without(list, struck)
    shorter = without_move(whole, struck) catch later {
      expect later.position == wanted.circle_at
      expect_real(later.circle, wanted.model)
      expect later.circle.links.size == wanted.model.shortest_circle()
      continue
    }

    expect wanted.circle_at is none and shorter == plan_of(wanted.made, start)
    expect_same(shorter.layout, wanted.model)
  }
}

test "a move can't be left out if a later one needs it, even for a while" {
  list: List<Listed> = [
    Listed { names: ["tiny"], file: "Base" },
    Listed { names: ["small"], file: "Base" },
    Listed { names: ["small"], file: "Limits" },
  ]
  whole = plan_of(list[..each(2, 3)], library_file.parse(sample))
  expect without_move(whole, 0) fails LaterCircle { position: 1, .. }
}
