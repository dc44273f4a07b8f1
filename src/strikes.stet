// What would come of striking one move from the list.
import ./imports { Circle }
import ./layout { Layout }
import ./library { LemmaId }
import ./offers { MeasuredPlan }
import ./pins { Pins }
import ./plan { Import, Plan }

part proofs/strikes

pub data Effect {
  after: Frozen<MeasuredPlan>,
  // The lemmas that would end in another file.
  moved: List<LemmaId>,
  // A strike can renumber the files that moves made. So the dropped imports go by the current
  // layout's ids, and the added ones by those of `after`.
  dropped_imports: List<Import>,
  added_imports: List<Import>,
}

// The move at this position would make a circle, if an earlier one were struck.
pub data LaterCircle { position: Size, circle: Circle }

pub spec fn LaterCircle.is_real(self, current: Plan, struck: Int) -> Bool {
  struck < @position < current.moves.size
    and @circle.is_real(
      current.layout.library.lemmas,
      home_names_without(current, struck, @position + 1),
    )
}

pub type Outcome = allowed(Effect) | circle(LaterCircle) | pinned(List<LemmaId>)

// Whether this is what comes of striking the move at `struck`.
pub spec fn Outcome.is_of(self, current: Plan, struck: Int, pins: Pins) -> Bool {
  match self {
    :allowed(effect) =>
      effect.is_of(current, struck) and pins.are_kept(current.layout, effect.after.plan.layout)
    :circle(later) => later.is_real(current, struck)
    :pinned(ids) => not ids.is_empty() and every id: LemmaId {
      ids.has(id) == (pins.has(id) and ends_elsewhere(id, current, struck))
    }
  }
}

pub spec fn Effect.is_of(self, current: Plan, struck: Int) -> Bool {
  after = @after.plan.layout
  after.library == current.layout.library
    and after.home_names() == home_names_without(current, struck, current.moves.size)
    and (every id: LemmaId { @moved.has(id) == ends_elsewhere(id, current, struck) })
    and are_only_in_by_name(@dropped_imports, current.layout, after)
    and are_only_in_by_name(@added_imports, after, current.layout)
}

pub spec fn ends_elsewhere(id: Int, current: Plan, struck: Int) -> Bool {
  home_names_without(current, struck, current.moves.size).get(id)
    != current.layout.home_names().get(id)
}

// The name of each lemma's file after `count` moves, had the one at `struck` never been made. Each
// is where it really was then, unless that was the last move to list it.
pub spec fn home_names_without(current: Plan, struck: Int, count: Int) -> [Text] {
  range_list(0, current.layout.homes.size).map(id => {
    layout = current.layout_after(
      if was_last_to_list(current, struck, id, count) { struck } else { count }
    )
    layout.home_names().get(id) else ""
  })
}

// Whether, of the first `count` moves, the one at `position` is the last that lists this lemma.
pub spec fn was_last_to_list(current: Plan, position: Int, id: Int, count: Int) -> Bool {
  current.moves.get(position) is some(move)
    and move.value.lists(id)
    and every at, later in current.moves {
      if position < at < count { not later.value.lists(id) }
    }
}

// Whether these are just the imports that `this` has and `other` doesn't, going by their names.
pub spec fn are_only_in_by_name(listed: [Import], this: Layout, other: Layout) -> Bool {
  every each: Import { listed.has(each) == is_only_in_by_name(each, this, other) }
}

pub spec fn is_only_in_by_name(each: Import, this: Layout, other: Layout) -> Bool {
  each.is_in(this) and not any importer, files in other.imports.edges {
    other.file_names.get(importer) == this.file_names.get(each.importer) and any imported in files {
      other.file_names.get(imported) == this.file_names.get(each.imported)
    }
  }
}

pub fn try_strike(current: Plan, struck: Size, pins: Pins) -> Outcome {
  require struck < current.moves.size
  claim result.is_of(current, struck, pins)

  shorter = without_move(current, struck) catch later { return :circle(later) }
  (before, after) = (current.layout, shorter.layout)
  moved =
    current.moves[struck].value.lemmas().filter(id => after.home_name(id) != before.home_name(id))
  if pins.has_any(moved) { return :pinned(pins.among(moved)) }
  dropped_imports = imports_only_in_by_name(before, after)
  added_imports = imports_only_in_by_name(after, before)
  :allowed(Effect {
    after: Frozen.of(MeasuredPlan.of(shorter)),
    moved,
    dropped_imports,
    added_imports,
  })
}

// Returns the plan as if the move at `struck` had never been made. It fails with a LaterCircle if
// one of the others then can't be, even if a move after that would break the circle again.
fn without_move(current: Plan, struck: Size) -> Plan {
  require struck < current.moves.size
  claim if succeeds {
    result.layout.library == current.layout.library
      and result.layout.home_names() == home_names_without(current, struck, current.moves.size)
  }

  claim if succeeds {
    current.moves[..struck].is_prefix_of(result.moves) and result.moves.size < current.moves.size
  }

  claim if fails LaterCircle(later) { later.is_real(current, struck) }

  var replayed = current.first_moves(struck)
  proof a_struck_move_does_nothing(current, struck)
  for position in struck + 1..current.moves.size {
    invariant replayed.layout.library == current.layout.library
    invariant replayed.layout.home_names() == home_names_without(current, struck, position)
    invariant current.moves[..struck].is_prefix_of(replayed.moves)
      and replayed.moves.size < position

    move = current.moves[position].value
    target = replayed.layout.find_file(move.destination)
    lemmas = move.lemmas().filter(id => replayed.layout.homes[id] != target)
    proof a_later_move_does_the_same(current, struck, position, replayed.layout, lemmas)
    if lemmas.is_empty() { continue }
    replayed = replayed.with_move(lemmas, move.destination) catch circle {
      fail LaterCircle { position, circle }
    }
  }

  replayed
}

fn imports_only_in_by_name(this: Layout, other: Layout) -> List<Import> {
  claim are_only_in_by_name(result, this, other)

  other_ids = List.filled_by(this.file_names.size, file => other.same_file(file, this))
  var found = List<Import>()
  for importer, files in this.imports.edges {
    shared = if other_ids[importer] is some(same) {
      Set.of(other.imports.edges[same])
    } else {
      Set<Size>()
    }

    for at, imported in files {
      invariant every each: Import {
        found.has(each)
          == ((each.importer < importer
              or (each.importer == importer and files[..at].has(each.imported)))
            and is_only_in_by_name(each, this, other))
      }

      if not (other_ids[imported] is some(same) and shared.has(same)) {
        found.push(Import { importer, imported })
      }
    }
  }

  found
}
