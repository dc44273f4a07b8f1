// Finds a few promising ways to cut a file in two, without making any move.
//
// There are too many ways to try them all. So a file's lemmas are put in a few orders, in each of
// which they come after what they use. Any cut in such an order leaves a lower part that doesn't
// need the upper one, so it can't make a circle. A quick estimate picks the best cut in each.
import bitset { BitSet }
import ./costs { Costs }
import ./dag { Weight }
import ./imports { FileId }
import ./layout { Layout }
import ./library { LemmaId, Micros }
import ./offers { MeasuredPlan }
import ./pins { Pins }

pub data Cut { file: FileId, lower: List<LemmaId>, upper: List<LemmaId> }

// `saving` is about how much time the cut would save, over one edit to each lemma.
pub data Estimate { cut: Cut, saving: i128 }

// What the estimates need to know about the whole library.
pub type Survey {
  layout: read Layout,
  costs: read Costs,
  pins: read Pins,
  // For each lemma, the other files that it uses, and those that use it.
  used_files: List<List<FileId>>,
  using_files: List<List<FileId>>,
  // For each file, the others that it waits for, when its check can end, and its count of lemmas.
  upstream: List<BitSet>,
  finish_times: List<Micros>,
  sizes: List<Weight>,
}

// Returns the smaller of the parts that have no pins, with the suffix of its new file's name.
pub fn Cut.moving_part(self, pins: Pins) -> (List<LemmaId>, Str)? {
  claim if result is some((moved, _)) {
    every id in moved { not pins.has(id) }
  }

  match (pins.has_any(@lower), pins.has_any(@upper)) {
    (true, true) => none
    (false, true) => (@lower, "Base")
    (true, false) => (@upper, "Extra")
    (false, false) => if @lower.size < @upper.size { (@lower, "Base") } else { (@upper, "Extra") }
  }
}

pub fn Survey.of(current: MeasuredPlan, pins: Pins) -> Survey {
  layout = current.plan.layout
  var used_files = List.filled(layout.homes.size, List<FileId>())
  var using_files = List.filled(layout.homes.size, List<FileId>())
  for id, lemma in layout.library.lemmas {
    for used in lemma.needs {
      if layout.homes[used] == layout.homes[id] { continue }
      used_files[id].push(layout.homes[used])
      using_files[used].push(layout.homes[id])
    }
  }

  Survey {
    layout,
    costs: current.costs,
    pins,
    used_files,
    using_files,
    upstream: layout.imports.reachable(),
    finish_times: layout.imports.heaviest_from_each(current.costs.times),
    sizes: layout.contents.map(ids => Weight(ids.size)),
  }
}

// Returns the best cut in each order, without repeats or those that have pins on both sides.
pub fn Survey.estimates(self, file: FileId) -> List<Estimate> {
  ids = @layout.contents[file]
  if ids.size < 2 { return [] }
  var found = List<Estimate>()
  for order in [ids, @by_demand(ids), @by_readiness(ids)] {
    best = @best_cut(file, order)
    if best.cut.moving_part(@pins) is none { continue }
    if not found.any(
      other => other.cut.lower == best.cut.lower or other.cut.lower == best.cut.upper
    ) {
      found.push(best)
    }
  }

  found
}

pub fn Survey.likeliest_cuts(self, file: FileId) -> List<Cut> {
  @estimates(file).map(estimate => estimate.cut)
}

// Returns a cut for each lemma that can leave alone. One that's used in its file can't if it also
// uses something there, as the two files would import each other.
pub fn Survey.single_cuts(self, file: FileId) -> List<Cut> {
  ids = @layout.contents[file]
  used_here = Set.of(ids.flat_map(id => copy @layout.lemma(id).needs))
  var cuts = List<Cut>()
  for id in ids {
    rest = ids.filter(other => other != id)
    if @pins.has(id) or rest.is_empty() { continue }
    if not used_here.has(id) {
      cuts.push(Cut { file, lower: rest, upper: [id] })
    } else if @layout.lemma(id).needs.all(used => @layout.homes[used] != file) {
      cuts.push(Cut { file, lower: [id], upper: rest })
    }
  }

  cuts
}

// Puts first the lemmas that the costliest files need, so that those needn't wait for the rest.
fn Survey.by_demand(self, ids: [LemmaId]) -> List<LemmaId> {
  var demand = Map.of(ids, id => {
    (id, @using_files[id].map(file => @costs.impacts[file].recheck_time).max() else 0)
  })

  for id in reverse ids {
    passed_on = demand[id]
    for used in @layout.lemma(id).needs {
      if edit demand.get(used) is some(helper) { helper = max(helper, passed_on) }
    }
  }

  ids.sorted_by(id => -demand[id])
}

// Puts first the lemmas whose imports are ready soonest, so that they needn't wait for the rest's.
fn Survey.by_readiness(self, ids: [LemmaId]) -> List<LemmaId> {
  var ready = Map<LemmaId, Micros>()
  for id in ids {
    ready[id] = @layout.lemma(id).needs
        .map(used => ready.get(used) else @finish_times[@layout.homes[used]])
        .max()
      else 0
  }

  ids.sorted_by(id => ready[id])
}

// After a cut, an edit to the upper part, or to a file that only it waits for, no longer rechecks
// the lower part, or the files that wait only for that.
fn Survey.best_cut(self, file: FileId, order: [LemmaId]) -> Estimate {
  count = order.size
  edits_below = weights_reached(order, @used_files, @upstream, @sizes)
  times_above = weights_reached(order.reversed(), @using_files, @costs.affected, @costs.times)
  var lower_time = 0, best_at = 1, best_saving: i128 = 0
  for at in 1..count {
    lower_time += @layout.lemma(order[at - 1]).time
    edits = count - at + edits_below[count] - edits_below[at]
    spared_time = lower_time + (times_above[count] - times_above[count - at])
    saving = i128(edits) * spared_time
    if saving > best_saving { (best_at, best_saving) = (at, saving) }
  }

  cut = Cut { file, lower: order[..best_at].sorted(), upper: order[best_at..].sorted() }
  Estimate { cut, saving: best_saving }
}

// Item n of the result is the weight of all the files that the first n lemmas lead to. `direct` has
// the files that each lemma leads to, and `onward` all those that each file leads to.
fn weights_reached(
  order: [LemmaId],
  direct: [List<FileId>],
  onward: [BitSet],
  weights: [Weight],
) -> List<Int> {
  var reached = BitSet.new(), total = 0, totals: List<Int> = [0]
  for id in order {
    for file in direct[id] {
      if reached.has(file) { continue }
      var fresh = copy onward[file]
      fresh.add(file)
      fresh.remove_all(reached)
      for each in fresh.iter() { total += weights[each] }
      reached.add_all(fresh)
    }

    totals.push(total)
  }

  totals
}
