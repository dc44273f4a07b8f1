// What would come of striking one move from the list.
import ./layout { Layout }
import ./library { LemmaId }
import ./offers { MeasuredPlan }
import ./pins { Pins }
import ./plan { Import, LaterCircle, Plan }

pub data Effect {
  after: Frozen<MeasuredPlan>,
  // The lemmas that would end in another file.
  moved: List<LemmaId>,
  // A strike can renumber the files that moves made. So the dropped imports go by the current
  // layout's ids, and the added ones by those of `after`.
  dropped_imports: List<Import>,
  added_imports: List<Import>,
}

pub type Outcome = allowed(Effect) | circle(LaterCircle) | pinned(List<LemmaId>)

pub fn try_strike(current: Plan, struck: Size, pins: Pins) -> Outcome {
  require struck < current.moves.size

  shorter = current.without_move(struck) catch later { return :circle(later) }
  (before, after) = (current.layout, shorter.layout)
  moved =
    current.moves[struck].value.lemmas().filter(id => after.home_name(id) != before.home_name(id))
  if pins.has_any(moved) { return :pinned(pins.among(moved)) }
  dropped_imports = named_imports_only_in(before, after)
  added_imports = named_imports_only_in(after, before)
  :allowed(Effect {
    after: Frozen.of(MeasuredPlan.of(shorter)),
    moved,
    dropped_imports,
    added_imports,
  })
}

// Returns the imports that `this` has and `other` doesn't, going by the names of their files.
fn named_imports_only_in(this: Layout, other: Layout) -> List<Import> {
  other_ids = List.filled_by(this.file_names.size, file => other.same_file(file, this))
  var found = List<Import>()
  for importer, files in this.imports.edges {
    shared = if other_ids[importer] is some(same) {
      Set.of(other.imports.edges[same])
    } else {
      Set<Size>()
    }

    for imported in files {
      if not (other_ids[imported] is some(same) and shared.has(same)) {
        found.push(Import { importer, imported })
      }
    }
  }

  found
}
