// The moves that have been made so far, and the layout that they lead to.
import ./imports { Circle, FileId }
import ./layout { Layout }
import ./library { LemmaId }

// Where a moved lemma came from, and the lemma that's now just above it, if there is one.
pub data Placement { lemma: LemmaId, from: FileId, below: LemmaId? }

pub fn Placement.position(self, layout: Layout) -> Text {
  if @below is some(above) { "below {layout.lemma(above).name}" } else { "at the top" }
}

pub data Import { importer: FileId, imported: FileId }

pub fn Import.describe(self, layout: Layout) -> Text {
  "{layout.file_names[@importer]} imports {layout.file_names[@imported]}"
}

pub data Move {
  destination: Text,
  makes_file: Bool,
  // From the top of the destination to the bottom.
  placements: List<Placement>,
  added_imports: List<Import>,
  dropped_imports: List<Import>,
}

pub fn Move.lemmas(self) -> List<LemmaId> { @placements.map(placement => placement.lemma) }

pub type Plan { pub readonly layout: Layout, pub readonly moves: List<Frozen<Move>> }

pub fn Plan.new(take start: Layout) -> Plan { Plan { layout: start, moves: [] } }

pub fn Plan.last_move(self) -> read Move {
  require not @moves.is_empty()

  @moves[@moves.size - 1].value
}

// Returns the plan with one more move. It fails with a Circle if files would import each other.
pub fn Plan.with_move(self, lemmas: [LemmaId], destination: Str) -> Plan {
  claim if succeeds { result.layout.library == @layout.library }
  claim if succeeds {
    every id, home in result.layout.homes {
      result.layout.file_names[home]
        == if lemmas.has(id) { destination } else { @layout.file_names[@layout.homes[id]] }
    }
  }

  claim if fails Circle(circle) {
    circle.is_real(@layout.library.lemmas, @layout.home_names_after(lemmas, destination))
  }

  moved = @layout.with_moved(lemmas, destination)
  Plan { layout: moved, moves: copy @moves + [Frozen.of(describe(@layout, moved, destination))] }
}

fn describe(before: Layout, after: Layout, destination: Str) -> Move {
  target = after.find_file(destination) else panic("a move makes its destination")
  ids = after.contents[target]
  var placements = List<Placement>()
  for at, lemma in ids {
    from = before.homes[lemma]
    if from != target {
      placements.push(Placement { lemma, from, below: ids.get(at - 1) })
    }
  }

  Move {
    destination,
    makes_file: before.find_file(destination) is none,
    placements,
    added_imports: imports_only_in(after, before),
    dropped_imports: imports_only_in(before, after),
  }
}

fn imports_only_in(this: Layout, other: Layout) -> List<Import> {
  var found = List<Import>()
  for importer, files in this.imports.edges {
    // A file that the other layout doesn't have imports nothing there.
    others = other.imports.edges.get(importer) else []
    if files == others { continue }
    shared = Set.of(others)
    for imported in files {
      if not shared.has(imported) { found.push(Import { importer, imported }) }
    }
  }

  found
}

// Returns the plan as it was before its last move.
pub fn Plan.without_last_move(self) -> Plan {
  require not @moves.is_empty()

  last = @last_move()
  var file_names = @layout.file_names, homes = @layout.homes
  for placement in last.placements { homes[placement.lemma] = placement.from }
  if last.makes_file { _ = file_names.pop() }
  earlier = Layout.new(@layout.library, file_names, homes) catch _ {
    panic("an earlier layout has no circle")
  }

  Plan { layout: earlier, moves: @moves[..@moves.size - 1] }
}
