// Finds the fewest helpers that a move can be made with.
//
// The moved lemmas use every helper, directly or not, so the destination waits for any that stays.
// That's a circle if the helper waits for the destination in turn, and so those are the ones that
// must come. Carrying a helper can end its file's wait, so the imports from before the move don't
// say which they are.
import bitset { BitSet }
import ./imports { Circle }
import ./layout { Layout }
import ./library { LemmaId }

part proofs/fewest

// A move of `lemmas`, before it's been decided which of their helpers go with them.
pub data Request { layout: read Layout, lemmas: [LemmaId], helpers: [LemmaId], destination: Str }

// Whether `after` is one way to make the move, with any of the helpers, or with all or none of
// them. Like every layout, it has no circle.
pub spec fn Request.is_met_by(self, after: Layout) -> Bool {
  after.library == @layout.library
    and after.file_names.has(@destination)
    and every id, home in after.homes {
      if after.file_names[home] == @destination {
        @lemmas.has(id) or @helpers.has(id) or @layout.file_names[@layout.homes[id]] == @destination
      } else {
        not @lemmas.has(id) and after.file_names[home] == @layout.file_names[@layout.homes[id]]
      }
    }
}

// So the claims about ways to make a move cover each move that succeeds.
pub proof fn any_move_meets_it(request: Request, carried: [LemmaId], after: Layout) {
  require every id in carried { request.helpers.has(id) }
  require after.library == request.layout.library and after.file_names.has(request.destination)
  require after.home_names()
    == request.layout.home_names_after(carried + request.lemmas, request.destination)
  claim request.is_met_by(after)
}

// Whether each helper is a lemma that's used by something else that may move.
pub spec fn Request.uses_its_helpers(self) -> Bool {
  every id in @helpers {
    any user, lemma in @layout.library.lemmas {
      (@lemmas.has(user) or @helpers.has(user)) and lemma.needs.has(id)
    }
  }
}

// Returns the helpers that must come with the lemmas.
pub fn Request.fewest_helpers(self) -> List<LemmaId> {
  proved require @uses_its_helpers()
  claim every id in result { @helpers.has(id) }
  claim result.size < @helpers.size or result == @helpers

  // There's no way to make the move that leaves one of them behind.
  claim every after: Layout {
    if @is_met_by(after) {
      every id in result { after.home_names()[id] == @destination }
    }
  } by {
    waiting_helpers_come(self, @find_waiting(), after)
  }

  // If there's any way to make it, then these are enough.
  claim every after: Layout {
    every circle: Circle {
      if @is_met_by(after) {
        not circle.is_real(
          @layout.library.lemmas,
          @layout.home_names_after(result + @lemmas, @destination),
        )
      }
    }
  } by {
    waiting_helpers_are_enough(self, @find_waiting(), after, result + @lemmas, circle)
  }

  waiting = @find_waiting()
  @helpers.filter(id => waiting.has(id, @layout))
}

// What can't be checked before the destination, whichever helpers are carried.
data Waiting { lemmas: BitSet = BitSet.new(), files: BitSet = BitSet.new() }

fn Waiting.has(self, id: LemmaId, layout: Layout) -> Bool {
  @lemmas.has(id) or @files.has(layout.homes[id])
}

fn Request.find_waiting(self) -> Waiting {
  claim result.is_found_for(self)

  moved = BitSet.of(@lemmas)
  helpers = BitSet.of(@helpers)
  var waiting = Waiting {}
  if @layout.find_file(@destination) is some(target) { waiting.files.add(target) }
  proof all_uses_come_first(@layout)

  // This meets each lemma after all that it uses, so one pass finds them all.
  for rank, file in @layout.imports.order {
    invariant waiting.is_justified(self)
    invariant every each, name in @layout.file_names {
      if name == @destination { waiting.files.has(each) }
    }

    invariant every id, home in @layout.homes {
      if @layout.imports.ranks[home] < rank {
        waiting.has_judged(id, self)
      } else {
        not waiting.lemmas.has(id)
      }
    }

    ids = @layout.contents[file]
    for at, id in ids {
      invariant waiting.is_justified(self)
      invariant every each, name in @layout.file_names {
        if name == @destination { waiting.files.has(each) }
      }

      invariant every each, home in @layout.homes {
        if @layout.imports.ranks[home] < rank or ids[..at].has(each) {
          waiting.has_judged(each, self)
        } else {
          not waiting.lemmas.has(each)
        }
      }

      if waiting.files.has(file) { break }
      if moved.has(id) or @layout.lemma(id).needs.any(used => waiting.has(used, @layout)) {
        waiting.lemmas.add(id)

        // A lemma that moves takes its wait away with it, but one that stays holds up its whole
        // file.
        if not moved.has(id) and not helpers.has(id) { waiting.files.add(file) }
      }
    }
  }

  waiting
}
