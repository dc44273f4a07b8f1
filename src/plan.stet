// The moves that have been made so far, and the layout that they lead to.
import ./imports { Circle, FileId }
import ./layout { Layout }
import ./library { LemmaId }

part proofs/plan

// Where a moved lemma came from, and the lemma that's now just above it, if there is one.
pub data Placement { lemma: LemmaId, from: FileId, below: LemmaId? }

pub fn Placement.position(self, layout: Layout) -> Text {
  if @below is some(above) { "below {layout.lemma(above).name}" } else { "at the top" }
}

pub data Import { importer: FileId, imported: FileId }

pub fn Import.describe(self, layout: Layout) -> Text {
  "{layout.file_names[@importer]} imports {layout.file_names[@imported]}"
}

pub data Move {
  destination: Text,
  makes_file: Bool,
  // From the top of the destination to the bottom.
  placements: List<Placement>,
  added_imports: List<Import>,
  dropped_imports: List<Import>,
}

pub fn Move.lemmas(self) -> List<LemmaId> { @placements.map(placement => placement.lemma) }

pub spec fn Move.lists(self, id: Int) -> Bool {
  any placement in @placements { placement.lemma == id }
}

// Whether this move is all that happened between two layouts, and says what to do to get there.
pub spec fn Move.leads(self, before: Layout, after: Layout) -> Bool {
  after.library == before.library
    and @makes_file == not before.file_names.has(@destination)
    and after.file_names
      == (if @makes_file { before.file_names + [@destination] } else { before.file_names })
    and @has_placements(before, after)
    and are_only_in_by_id(@added_imports, after, before)
    and are_only_in_by_id(@dropped_imports, before, after)
}

// Whether it places just the lemmas whose file changed, once each and from the top down.
pub spec fn Move.has_placements(self, before: Layout, after: Layout) -> Bool {
  (every id, home in after.homes {
    before.homes.get(id) == home or any placement in @placements { placement.lemma == id }
  })
    and (every placement in @placements { placement.is_right(before, after, @destination) })
    and every later, placement in @placements {
      every at in 0..later { @placements[at].lemma < placement.lemma }
    }
}

pub spec fn Placement.is_right(self, before: Layout, after: Layout, destination: Text) -> Bool {
  before.homes.get(@lemma) == @from
    and after.homes.get(@lemma) is some(home)
    and home != @from
    and after.file_names[home] == destination
    and any at, id in after.contents[home] {
      id == @lemma and @below == after.contents[home].get(at - 1)
    }
}

// Whether these are just the imports that `this` has and `other` doesn't, going by their files'
// ids. A move never changes those.
pub spec fn are_only_in_by_id(listed: [Import], this: Layout, other: Layout) -> Bool {
  every each: Import {
    listed.has(each) == (each.is_in(this) and not each.is_in(other))
  }
}

pub spec fn Import.is_in(self, layout: Layout) -> Bool {
  layout.imports.edges.get(@importer) is some(files) and files.has(@imported)
}

pub type Plan {
  pub readonly layout: Layout,
  pub readonly moves: List<Frozen<Move>>,
  // The layout before each move.
  earlier: ProofOnly<List<Layout>>,
}
  claim @earlier.size == @moves.size
  claim every before in @earlier { before.library == @layout.library }
  // So following the moves from the first layout leads to this one.
  claim every at, move in @moves {
    move.value.leads(@earlier[at], @earlier.get(at + 1) else @layout)
  }
  claim every at, move in @moves {
    move.value == describe(@earlier[at], @earlier.get(at + 1) else @layout, move.destination)
  }

// `earlier` isn't there when the program runs, and follows from the other two.
pub Plan is Equal {
  fn equals(self, other: Plan) -> Bool { @layout == other.layout and @moves == other.moves }
}

pub fn Plan.new(take start: Layout) -> Plan {
  claim result.layout == old start and result.moves.is_empty()

  Plan { layout: start, moves: [], earlier: proof_only([]) }
}

// Whether this plan is `before` with one more move.
pub spec fn Plan.follows(self, before: Plan) -> Bool {
  @earlier == before.earlier + [before.layout] and before.moves.is_prefix_of(@moves)
}

// Whether that move put just these lemmas in `destination`.
pub spec fn Plan.follows_by(self, before: Plan, lemmas: [LemmaId], destination: Text) -> Bool {
  @follows(before)
    and @moves[before.moves.size].destination == destination
    and @layout.home_names() == before.layout.home_names_after(lemmas, destination)
}

pub fn Plan.last_move(self) -> read Move {
  require not @moves.is_empty()

  @moves[@moves.size - 1].value
}

// Returns the plan with one more move. It fails with a Circle if files would import each other.
pub fn Plan.with_move(self, lemmas: [LemmaId], destination: Str) -> Plan {
  claim if succeeds { result.layout.library == @layout.library }
  claim if fails Circle(circle) {
    circle.is_real(@layout.library.lemmas, @layout.home_names_after(lemmas, destination))
  }

  claim if succeeds { result.follows_by(self, lemmas, destination) }

  moved = @layout.with_moved(lemmas, destination)
  Plan {
    layout: moved,
    moves: copy @moves + [Frozen.of(describe(@layout, moved, destination))],
    earlier: proof_only(@earlier + [@layout]),
  }
}

fn describe(before: Layout, after: Layout, destination: Str) -> Move {
  proved require is_move_to(destination, before, after)
  claim result.destination == destination and result.leads(before, after)

  target = after.find_file(destination) else panic("a move makes its destination")
  Move {
    destination,
    makes_file: before.find_file(destination) is none,
    placements: arrivals(before, after, target),
    added_imports: imports_only_in_by_id(after, before),
    dropped_imports: imports_only_in_by_id(before, after),
  }
}

spec fn is_move_to(destination: Text, before: Layout, after: Layout) -> Bool {
  after.library == before.library
    and after.file_names
      == (if before.file_names.has(destination) {
        before.file_names
      } else {
        before.file_names + [destination]
      })
    and every id, home in after.homes {
      before.homes.get(id) == home or after.file_names[home] == destination
    }
}

// The lemmas that have come to `target` from other files.
fn arrivals(before: Layout, after: Layout, target: FileId) -> List<Placement> {
  claim every id in after.contents[target] {
    before.homes.get(id) == target or any placement in result { placement.lemma == id }
  }

  claim every placement in result { placement.is_right(before, after, after.file_names[target]) }
  claim every later, placement in result {
    every at in 0..later { result[at].lemma < placement.lemma }
  }

  ids = after.contents[target]
  var placements = List<Placement>()
  for at, lemma in ids {
    invariant every placement in placements { ids[..at].has(placement.lemma) }

    from = before.homes[lemma]
    if from != target {
      placements.push(Placement { lemma, from, below: ids.get(at - 1) })
    }
  }

  placements
}

fn imports_only_in_by_id(this: Layout, other: Layout) -> List<Import> {
  claim are_only_in_by_id(result, this, other)

  var found = List<Import>()
  for importer, files in this.imports.edges {
    // A file that the other layout doesn't have imports nothing there.
    others = other.imports.edges.get(importer) else []
    if files == others { continue }
    shared = Set.of(others)
    for at, imported in files {
      invariant every each: Import {
        found.has(each)
          == ((each.importer < importer
              or (each.importer == importer and files[..at].has(each.imported)))
            and each.is_in(this)
            and not each.is_in(other))
      }

      if not shared.has(imported) { found.push(Import { importer, imported }) }
    }
  }

  found
}

// Returns the plan as it was before its last move.
pub fn Plan.without_last_move(self) -> Plan {
  require not @moves.is_empty()
  claim @follows(result)

  @first_moves(@moves.size - 1)
}

// The layout that the first `count` moves led to.
pub spec fn Plan.layout_after(self, count: Int) -> Layout { @earlier.get(count) else @layout }

// Returns the plan as it was after `count` moves. It derives the imports just once.
pub fn Plan.first_moves(self, count: Size) -> Plan {
  require count < @moves.size
  claim result.layout == @layout_after(count)
  claim result.moves == @moves[..count] and result.earlier == @earlier[..count]

  var file_names = @layout.file_names, homes = @layout.homes
  for at in reverse count..@moves.size {
    // It goes back through the earlier layouts, but builds none of them.
    invariant homes == @layout_after(at).homes and file_names == @layout_after(at).file_names

    @moves[at].value.take_back(
      edit file_names,
      edit homes,
      proof_only(@earlier[at]),
      proof_only(@layout_after(at + 1)),
    )
  }

  restored = Layout.new(@layout.library, file_names, homes) catch circle {
    // This shows that the panic can't be reached.
    prove false by { layout.no_layout_has_a_circle(@earlier[count], circle) }
    panic("an earlier layout has no circle")
  }

  Plan { layout: restored, moves: @moves[..count], earlier: proof_only(@earlier[..count]) }
}

// Turns the files and homes that this move led to into those that it began with.
fn Move.take_back(
  self,
  edit file_names: List<Text>,
  edit homes: List<FileId>,
  before: ProofOnly<Layout>,
  after: ProofOnly<Layout>,
) {
  proved require @leads(before, after) and file_names == after.file_names and homes == after.homes
  claim file_names == before.file_names and homes == before.homes

  for at, placement in @placements {
    invariant homes.size == before.homes.size and every id, home in homes {
      home == before.homes[id] or any waiting in @placements[at..] { waiting.lemma == id }
    }

    homes[placement.lemma] = placement.from
  }

  if @makes_file { _ = file_names.pop() }
}
