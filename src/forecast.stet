// Works out the exact average recheck that a move would give, without making the move.
//
// Making and measuring one reads the whole library. A forecast only reads the uses of what moves,
// and the files whose waiting changes, so a search can afford thousands of them.
import bitset { BitSet }
import ./costs { Costs }
import ./imports { FileId }
import ./layout { Layout }
import ./library { LemmaId }
import ./offers { MeasuredPlan }
import ./plan { Import }
import ./scale { Scale }

// How many uses lead from or to one file.
pub data Tally { file: FileId, uses: Int }

pub type Forecaster {
  pub readonly layout: read Layout,
  pub readonly costs: read Costs,
  // For each lemma, the files that use it, which may include its own.
  pub readonly users: List<List<Tally>>,
  // For each file, what it imports, with the last to be checked first, and what imports it.
  imported: List<List<Tally>>,
  importers: List<List<FileId>>,
  // For each file, itself and those that it waits for.
  pub readonly self_and_upstream: List<BitSet>,
  // Weighs files by how many lemmas they have.
  pub readonly sizes: Scale,
  // For each file, how many lemmas it's rechecked for an edit to.
  pub readonly edit_counts: List<Int>,
}

// The work that has been done, in steps of about a nanosecond. It's counted and not timed, so that
// a search which it limits finds the same on any machine.
pub data Effort { steps: Int = 0 }

// The steps that it takes to follow one use of a lemma, and to work out one file's new waiting.
pub const use_steps = 40
const file_steps = 700

pub fn Forecaster.of(current: MeasuredPlan) -> Forecaster {
  layout = current.plan.layout
  var users = List.filled(layout.homes.size, List<Tally>()), imported = List<List<Tally>>()
  for file, ids in layout.contents {
    var uses = List.filled(layout.contents.size, 0)
    for id in ids {
      for used in layout.lemma(id).needs {
        uses[layout.homes[used]] += 1
        if users[used].last()?.file != file { users[used].push(Tally { file, uses: 0 }) }
        if edit users[used].last() is some(tally) { tally.uses += 1 }
      }
    }

    var tallies = layout.imports.edges[file].map(other => Tally { file: other, uses: uses[other] })
    tallies.sort_by_int(tally => -layout.imports.ranks[tally.file])
    imported.push(tallies)
  }

  var self_and_upstream = List.filled(imported.size, BitSet.new())
  for file in layout.imports.order {
    var files = BitSet.of([file])
    for tally in imported[file] {
      if not files.has(tally.file) { files.add_all(self_and_upstream[tally.file]) }
    }

    self_and_upstream[file] = files
  }

  sizes = Scale.of(layout.contents.map(ids => ids.size))
  edit_counts = self_and_upstream.map(files => sizes.weigh(files))
  importers = layout.imports.reversed().edges
  Forecaster {
    layout,
    costs: current.costs,
    users,
    imported,
    importers,
    self_and_upstream,
    sizes,
    edit_counts,
  }
}

// Returns the average recheck with these lemmas in `destination`, which has none of them now, or
// none if that would make a circle.
pub fn Forecaster.average_after(
  self,
  moved: [LemmaId],
  destination: FileId,
  edit effort: Effort,
) -> F64? {
  (added, dropped) = @changed_imports(moved, destination, edit effort)
  var changed = @upstream_without(dropped, edit effort)
  if not @add_imports(edit changed, added, destination, edit effort) { return none }

  var times = copy @costs.times, growth = Map<FileId, Int>()
  for id in moved {
    times[@layout.homes[id]] -= @layout.lemma(id).time
    times[destination] += @layout.lemma(id).time
    growth.get_or_insert(@layout.homes[id], 0) -= 1
    growth.get_or_insert(destination, 0) += 1
  }

  // Each file is rechecked once for each lemma that's in it or in a file that it waits for.
  var total: i128 = 0
  for file, time in times {
    if time == 0 { continue }
    var edits = @edit_counts[file]
    if changed.get(file) is some(after) {
      before = @self_and_upstream[file]
      edits += @sizes.weigh_outside(after, before) - @sizes.weigh_outside(before, after)
    }

    files = changed.get(file) else @self_and_upstream[file]
    for other, count in growth {
      if files.has(other) { edits += count }
    }

    total += i128(time) * edits
  }

  effort.steps += times.size * (10 + 2 * growth.size)
  F64(total) / F64(@layout.homes.size)
}

// Returns the imports that the move adds, each of which is from or to `destination`, and those that
// it drops.
fn Forecaster.changed_imports(
  self,
  moved: [LemmaId],
  destination: FileId,
  edit effort: Effort,
) -> (List<Import>, Set<Import>) {
  is_moved = BitSet.of(moved)
  var changes = Map<Import, Int>()
  for id in moved {
    home = @layout.homes[id]

    // First each use of it is led to the destination, and then each of its own is led from there.
    for user in @users[id] {
      changes.get_or_insert(Import { importer: user.file, imported: home }, 0) -= user.uses
      changes.get_or_insert(Import { importer: user.file, imported: destination }, 0) += user.uses
    }

    for used in @layout.lemma(id).needs {
      imported = if is_moved.has(used) { destination } else { @layout.homes[used] }
      changes.get_or_insert(Import { importer: home, imported }, 0) -= 1
      changes.get_or_insert(Import { importer: destination, imported }, 0) += 1
    }

    effort.steps += 2 * use_steps * (@users[id].size + @layout.lemma(id).needs.size)
  }

  var added = List<Import>(), dropped = Set<Import>()
  for each, change in changes {
    if change == 0 or each.importer == each.imported { continue }
    before = @uses_behind(each)
    if before == 0 { added.push(each) }
    if before + change == 0 { dropped.add(each) }
  }

  effort.steps += 2 * use_steps * changes.size
  (added, dropped)
}

fn Forecaster.uses_behind(self, each: Import) -> Int {
  ranks = @layout.imports.ranks
  tallies = @imported[each.importer]
  at = tallies.partition_point(tally => ranks[tally.file] > ranks[each.imported])
  if tallies.get(at) is some(tally) and tally.file == each.imported { tally.uses } else { 0 }
}

// Returns the new `self_and_upstream` of each file that would wait for less without these imports.
fn Forecaster.upstream_without(
  self,
  dropped: Set<Import>,
  edit effort: Effort,
) -> Map<FileId, BitSet> {
  ranks = @layout.imports.ranks
  var changed = Map<FileId, BitSet>(), due_ranks = BitSet.new()
  for each in dropped { due_ranks.add(ranks[each.importer]) }
  while due_ranks.first_from(0) is some(rank) {
    due_ranks.remove(rank)
    file = @layout.imports.order[rank]
    var files = BitSet.of([file])
    for tally in @imported[file] {
      if files.has(tally.file) or dropped.has(Import { importer: file, imported: tally.file }) {
        continue
      }

      files.add_all(changed.get(tally.file) else @self_and_upstream[tally.file])
      effort.steps += 2 * use_steps
    }

    effort.steps += file_steps + 2 * @imported[file].size
    if files == @self_and_upstream[file] { continue }
    changed[file] = files
    for importer in @importers[file] { due_ranks.add(ranks[importer]) }
    effort.steps += 2 * @importers[file].size
  }

  changed
}

// Brings `changed` up to date with imports from or to `destination`. Returns false if they'd make a
// circle.
fn Forecaster.add_imports(
  self,
  edit changed: Map<FileId, BitSet>,
  added: [Import],
  destination: FileId,
  edit effort: Effort,
) -> Bool {
  var awaited = copy (changed.get(destination) else @self_and_upstream[destination])
  var waiting = BitSet.new()
  for each in added {
    if each.importer == destination {
      files = changed.get(each.imported) else @self_and_upstream[each.imported]
      if files.has(destination) { return false }
      if not awaited.has(each.imported) {
        awaited.add_all(files)
        waiting.add(destination)
      }
    } else {
      files = changed.get(each.importer) else @self_and_upstream[each.importer]
      if not files.has(destination) { waiting.add(each.importer) }
    }
  }

  if waiting.iter().any(file => file != destination and awaited.has(file)) { return false }

  // Whatever waits for one of those now waits for all that the destination does.
  if waiting.is_empty() { return true }
  for file, before in @self_and_upstream {
    files = changed.get(file) else before
    if files.has_any(waiting) and not files.has_all(awaited) {
      changed.get_or_insert(file, before).add_all(awaited)
      effort.steps += file_steps
    }
  }

  effort.steps += use_steps * @self_and_upstream.size
  true
}
