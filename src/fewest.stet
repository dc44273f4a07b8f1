// Finds the fewest helpers that a move can be made with.
//
// The moved lemmas use every helper, directly or not, so the destination waits for any that stays.
// That's a circle if the helper waits for the destination in turn, and so those are the ones that
// must come. Carrying a helper can end its file's wait, so the imports from before the move don't
// say which they are.
import bitset { BitSet }
import ./layout { Layout }
import ./library { LemmaId }

// What can't be checked before the destination, whichever helpers are carried.
data Waiting { lemmas: BitSet = BitSet.new(), files: BitSet = BitSet.new() }

fn Waiting.has(self, id: LemmaId, layout: Layout) -> Bool {
  @lemmas.has(id) or @files.has(layout.homes[id])
}

// Returns the helpers that must come with the lemmas. If the move makes a circle with just these,
// it makes one with any of its helpers.
pub fn of(
  helpers: [LemmaId],
  layout: Layout,
  lemmas: [LemmaId],
  destination: Str,
) -> List<LemmaId> {
  waiting = find_waiting(helpers, layout, lemmas, destination)
  helpers.filter(id => waiting.has(id, layout))
}

fn find_waiting(
  helpers: [LemmaId],
  layout: Layout,
  lemmas: [LemmaId],
  destination: Str,
) -> Waiting {
  moved = BitSet.of(lemmas)
  movable = BitSet.of(helpers + lemmas)
  var waiting = Waiting {}
  if layout.find_file(destination) is some(target) { waiting.files.add(target) }

  // This meets each lemma after all that it uses, so one pass finds them all.
  for file in layout.imports.order {
    for id in layout.contents[file] {
      if waiting.files.has(file) { break }
      if moved.has(id) or layout.lemma(id).needs.any(used => waiting.has(used, layout)) {
        waiting.lemmas.add(id)

        // A helper takes its wait away with it, but a lemma that stays holds up its whole file.
        if not movable.has(id) { waiting.files.add(file) }
      }
    }
  }

  waiting
}
