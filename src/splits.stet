// Suggests where to split a file in two.
//
// There are too many ways to try them all. So a file's lemmas are put in a few orders, in each of
// which they come after what they use. Any cut in such an order leaves a lower part that doesn't
// need the upper one, so it can't make a circle. The cuts are ranked by a quick estimate, and the
// best are then measured like any other move. In a small library each lemma is also tried alone,
// and the cuts are ranked by what they really save.
import bitset { BitSet }
import ./costs { Costs }
import ./dag { Weight }
import ./imports { FileId }
import ./layout { Layout }
import ./library { LemmaId, Micros }
import ./offers { MeasuredPlan }
import ./pins { Pins }
import ./plan { Plan }

// Each suggestion costs a measurement of the whole library.
const heavy_file_count = 6

pub const caveat = "Not every split is tried, so some may have been missed."

pub data Split { file: FileId, after: Frozen<MeasuredPlan> }

// `saving` is the time that's saved by the cut, over one edit to each lemma, or an estimate of it.
data Cut { file: FileId, lower: List<LemmaId>, upper: List<LemmaId>, saving: i128 = 0 }

// What the estimates need to know about the whole library.
data Survey {
  layout: read Layout,
  costs: read Costs,
  pins: read Pins,
  // For each lemma, the other files that it uses, and those that use it.
  used_files: List<List<FileId>>,
  using_files: List<List<FileId>>,
  // For each file, those that it waits for, when its check can end, and how many lemmas it has.
  upstream: List<BitSet>,
  finish_times: List<Micros>,
  sizes: List<Weight>,
}

// Whether each split is one move from `plan`, which leaves the pinned lemmas where they are.
pub spec fn all_follow(splits: [Split], plan: Plan, pins: Pins) -> Bool {
  every split in splits {
    split.after.plan.follows(plan) and pins.are_kept(plan.layout, split.after.plan.layout)
  }
}

// Returns a few ways to split one file, the best first.
pub fn of_file(current: MeasuredPlan, file: FileId, pins: Pins) -> List<Split> {
  claim all_follow(result, current.plan, pins)
  claim every split in result {
    split.after.costs.summary.average_recheck_time < current.costs.summary.average_recheck_time
  }

  measure(current, candidates(current, Survey.of(current, pins), file), pins)
}

// Returns a way to split each of the files for which that would save the most, the best first.
pub fn of_heavy_files(current: MeasuredPlan, pins: Pins) -> List<Split> {
  claim all_follow(result, current.plan, pins)
  claim every split in result {
    split.after.costs.summary.average_recheck_time < current.costs.summary.average_recheck_time
  }

  survey = Survey.of(current, pins)
  var cuts = List<Cut>()
  for file in 0..survey.sizes.size {
    if candidates(current, survey, file).max_by(cut => cut.saving) is some(best) { cuts.push(best) }
  }

  cuts.sort_by(cut => -cut.saving)
  measure(current, cuts.first_items(heavy_file_count), pins)
}

// Returns the estimate's cuts. In a small library their savings are exact, and the best cut of one
// lemma is added if it beats them all.
fn candidates(current: MeasuredPlan, survey: Survey, file: FileId) -> List<Cut> {
  if not survey.layout.library.is_small() { return survey.cuts(file) }
  var cuts = survey.cuts(file).map(cut => cut.with_exact_saving(current, survey.pins))
  singles = survey.single_cuts(file).map(cut => cut.with_exact_saving(current, survey.pins))
  if singles.max_by(cut => cut.saving) is some(best) and cuts.all(cut => cut.saving < best.saving) {
    cuts.push(best)
  }

  cuts
}

fn Cut.with_exact_saving(self, current: MeasuredPlan, pins: Pins) -> Cut {
  [split] = measure(current, [self], pins) else return Cut { ..self, saving: 0 }
  Cut { ..self, saving: total_recheck_time(current) - total_recheck_time(split.after.value) }
}

fn total_recheck_time(measured: MeasuredPlan) -> i128 {
  var total: i128 = 0
  for home in measured.plan.layout.homes { total += measured.costs.impacts[home].recheck_time }
  total
}

// Moves a part of each cut to a new file, and keeps the splits that save something.
fn measure(current: MeasuredPlan, cuts: [Cut], pins: Pins) -> List<Split> {
  claim all_follow(result, current.plan, pins)
  claim every split in result {
    split.after.costs.summary.average_recheck_time < current.costs.summary.average_recheck_time
  }

  var splits = List<Split>()
  for cut in cuts {
    invariant all_follow(splits, current.plan, pins)

    (moved, suffix) = cut.moving_part(pins) else panic("each cut has a part with no pins")
    name = free_name(current.plan.layout, "{current.plan.layout.file_names[cut.file]}.{suffix}")
    :allowed(after) =
      current.try_move(moved, name) else panic("a lower part doesn't need the upper")
    prove pins.are_kept(current.plan.layout, after.plan.layout)
    if after.costs.summary.average_recheck_time < current.costs.summary.average_recheck_time {
      splits.push(Split { file: cut.file, after })
    }
  }

  splits.sorted_by(split => split.after.costs.summary.average_recheck_time)
}

// Returns the smaller of the parts that have no pins, with the suffix of its new file's name.
fn Cut.moving_part(self, pins: Pins) -> (List<LemmaId>, Str)? {
  claim if result is some((moved, _)) {
    every id in moved { not pins.has(id) }
  }

  match (pins.has_any(@lower), pins.has_any(@upper)) {
    (true, true) => none
    (false, true) => (@lower, "Base")
    (true, false) => (@upper, "Extra")
    (false, false) => if @lower.size < @upper.size { (@lower, "Base") } else { (@upper, "Extra") }
  }
}

fn free_name(layout: Layout, wanted: Str) -> Text {
  var name: Text = wanted, number = 1
  while layout.find_file(name) is not none {
    number += 1
    name = "{wanted}{number}"
  }

  name
}

fn Survey.of(current: MeasuredPlan, pins: Pins) -> Survey {
  layout = current.plan.layout
  var used_files = List.filled(layout.homes.size, List<FileId>())
  var using_files = List.filled(layout.homes.size, List<FileId>())
  for id, lemma in layout.library.lemmas {
    for used in lemma.needs {
      if layout.homes[used] == layout.homes[id] { continue }
      used_files[id].push(layout.homes[used])
      using_files[used].push(layout.homes[id])
    }
  }

  Survey {
    layout,
    costs: current.costs,
    pins,
    used_files,
    using_files,
    upstream: layout.imports.reachable(),
    finish_times: layout.imports.heaviest_from_each(current.costs.times),
    sizes: layout.contents.map(ids => Weight(ids.size)),
  }
}

// Returns the best cut in each order, without repeats or those that have pins on both sides.
fn Survey.cuts(self, file: FileId) -> List<Cut> {
  ids = @layout.contents[file]
  if ids.size < 2 { return [] }
  var cuts = List<Cut>()
  for order in [ids, @by_demand(ids), @by_readiness(ids)] {
    cut = @best_cut(file, order)
    if cut.moving_part(@pins) is none { continue }
    if not cuts.any(other => other.lower == cut.lower or other.lower == cut.upper) {
      cuts.push(cut)
    }
  }

  cuts
}

// Returns a cut for each lemma that can leave alone. One that's used in its file can't if it also
// uses something there, as the two files would import each other.
fn Survey.single_cuts(self, file: FileId) -> List<Cut> {
  ids = @layout.contents[file]
  used_here = Set.of(ids.flat_map(id => copy @layout.lemma(id).needs))
  var cuts = List<Cut>()
  for id in ids {
    rest = ids.filter(other => other != id)
    if @pins.has(id) or rest.is_empty() { continue }
    if not used_here.has(id) {
      cuts.push(Cut { file, lower: rest, upper: [id] })
    } else if @layout.lemma(id).needs.all(used => @layout.homes[used] != file) {
      cuts.push(Cut { file, lower: [id], upper: rest })
    }
  }

  cuts
}

// Puts first the lemmas that the costliest files need, so that those needn't wait for the rest.
fn Survey.by_demand(self, ids: [LemmaId]) -> List<LemmaId> {
  var demand = Map.of(ids, id => {
    (id, @using_files[id].map(file => @costs.impacts[file].recheck_time).max() else 0)
  })

  for id in reverse ids {
    passed_on = demand[id]
    for used in @layout.lemma(id).needs {
      if edit demand.get(used) is some(helper) { helper = max(helper, passed_on) }
    }
  }

  ids.sorted_by(id => -demand[id])
}

// Puts first the lemmas whose imports are ready soonest, so that they needn't wait for the rest's.
fn Survey.by_readiness(self, ids: [LemmaId]) -> List<LemmaId> {
  var ready = Map<LemmaId, Micros>()
  for id in ids {
    ready[id] = @layout.lemma(id).needs
        .map(used => ready.get(used) else @finish_times[@layout.homes[used]])
        .max()
      else 0
  }

  ids.sorted_by(id => ready[id])
}

// After a cut, an edit to the upper part, or to a file that only it waits for, no longer rechecks
// the lower part, or the files that wait only for that.
fn Survey.best_cut(self, file: FileId, order: [LemmaId]) -> Cut {
  count = order.size
  edits_below = weights_reached(order, @used_files, @upstream, @sizes)
  times_above = weights_reached(order.reversed(), @using_files, @costs.affected, @costs.times)
  var lower_time = 0, best_at = 1, best_saving: i128 = 0
  for at in 1..count {
    lower_time += @layout.lemma(order[at - 1]).time
    edits = count - at + edits_below[count] - edits_below[at]
    spared_time = lower_time + (times_above[count] - times_above[count - at])
    saving = i128(edits) * spared_time
    if saving > best_saving { (best_at, best_saving) = (at, saving) }
  }

  Cut {
    file,
    lower: order[..best_at].sorted(),
    upper: order[best_at..].sorted(),
    saving: best_saving,
  }
}

// Item n of the result is the weight of all the files that the first n lemmas lead to. `direct` has
// the files that each lemma leads to, and `onward` all those that each file leads to.
fn weights_reached(
  order: [LemmaId],
  direct: [List<FileId>],
  onward: [BitSet],
  weights: [Weight],
) -> List<Int> {
  var reached = BitSet.new(), total = 0, totals: List<Int> = [0]
  for id in order {
    for file in direct[id] {
      if reached.has(file) { continue }
      var fresh = copy onward[file]
      fresh.add(file)
      fresh.remove_all(reached)
      for each in fresh.iter() { total += weights[each] }
      reached.add_all(fresh)
    }

    totals.push(total)
  }

  totals
}
