// What would come of striking one move from the list.
import ./layout { Layout }
import ./library { LemmaId }
import ./offers { MeasuredPlan }
import ./pins { Pins }
import ./plan { Import, LaterCircle, Plan }

pub data Effect {
  after: Frozen<MeasuredPlan>,
  // The lemmas that would end in another file.
  moved: List<LemmaId>,
  // A strike can renumber the files that moves made. So the dropped imports go by the current
  // layout's ids, and the added ones by those of `after`.
  dropped_imports: List<Import>,
  added_imports: List<Import>,
}

pub type Outcome = allowed(Effect) | circle(LaterCircle) | pinned(List<LemmaId>)

// Whether this is what comes of striking the move at `struck`.
pub spec fn Outcome.is_of(self, current: Plan, struck: Int, pins: Pins) -> Bool {
  match self {
    :allowed(effect) =>
      effect.is_of(current, struck) and pins.are_kept(current.layout, effect.after.plan.layout)
    :circle(later) => later.is_real(current, struck)
    :pinned(ids) => not ids.is_empty() and every id: LemmaId {
      ids.has(id) == (pins.has(id) and ends_elsewhere(id, current, struck))
    }
  }
}

pub spec fn Effect.is_of(self, current: Plan, struck: Int) -> Bool {
  after = @after.plan.layout
  after.library == current.layout.library
    and after.home_names() == current.home_names_without(struck, current.moves.size)
    and (every id: LemmaId { @moved.has(id) == ends_elsewhere(id, current, struck) })
    and are_only_in(@dropped_imports, current.layout, after)
    and are_only_in(@added_imports, after, current.layout)
}

pub spec fn ends_elsewhere(id: Int, current: Plan, struck: Int) -> Bool {
  current.home_names_without(struck, current.moves.size).get(id)
    != current.layout.home_names().get(id)
}

// Whether these are just the imports that `this` has and `other` doesn't, going by their names.
pub spec fn are_only_in(listed: [Import], this: Layout, other: Layout) -> Bool {
  every each: Import { listed.has(each) == is_only_in(each, this, other) }
}

pub spec fn is_only_in(each: Import, this: Layout, other: Layout) -> Bool {
  each.is_in(this) and not any importer, files in other.imports.edges {
    other.file_names.get(importer) == this.file_names.get(each.importer) and any imported in files {
      other.file_names.get(imported) == this.file_names.get(each.imported)
    }
  }
}

pub fn try_strike(current: Plan, struck: Size, pins: Pins) -> Outcome {
  require struck < current.moves.size
  claim result.is_of(current, struck, pins)

  shorter = current.without_move(struck) catch later { return :circle(later) }
  (before, after) = (current.layout, shorter.layout)
  moved =
    current.moves[struck].value.lemmas().filter(id => after.home_name(id) != before.home_name(id))
  if pins.has_any(moved) { return :pinned(pins.among(moved)) }
  dropped_imports = named_imports_only_in(before, after)
  added_imports = named_imports_only_in(after, before)
  :allowed(Effect {
    after: Frozen.of(MeasuredPlan.of(shorter)),
    moved,
    dropped_imports,
    added_imports,
  })
}

fn named_imports_only_in(this: Layout, other: Layout) -> List<Import> {
  claim are_only_in(result, this, other)

  other_ids = List.filled_by(this.file_names.size, file => other.same_file(file, this))
  var found = List<Import>()
  for importer, files in this.imports.edges {
    shared = if other_ids[importer] is some(same) {
      Set.of(other.imports.edges[same])
    } else {
      Set<Size>()
    }

    for at, imported in files {
      invariant every each: Import {
        found.has(each)
          == ((each.importer < importer
              or (each.importer == importer and files[..at].has(each.imported)))
            and is_only_in(each, this, other))
      }

      if not (other_ids[imported] is some(same) and shared.has(same)) {
        found.push(Import { importer, imported })
      }
    }
  }

  found
}
