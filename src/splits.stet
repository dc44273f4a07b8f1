// Suggests where to split a file in two.
//
// cuts proposes the places, and each is then measured like any other move. That reads the whole
// library, so in a large one an estimate picks the few to measure. In a small one they all are, and
// so is each lemma alone.
import ./cuts { Cut, Estimate, Survey }
import ./imports { FileId }
import ./layout { Layout }
import ./offers { MeasuredPlan }
import ./pins { Pins }

const heavy_file_count = 6

pub const caveat = "Not every split is tried, so some may have been missed."

pub data Split { file: FileId, after: Frozen<MeasuredPlan> }

// Whether each split is one move from `current`, lowers the average recheck, and leaves the pinned
// lemmas where they are.
pub spec fn are_useful(splits: [Split], current: MeasuredPlan, pins: Pins) -> Bool {
  every split in splits {
    split.after.plan.follows(current.plan)
      and split.after.costs.summary.average_recheck_time
        < current.costs.summary.average_recheck_time
      and pins.are_kept(current.plan.layout, split.after.plan.layout)
  }
}

// Returns a few ways to split one file, the best first.
pub fn of_file(current: MeasuredPlan, file: FileId, pins: Pins) -> List<Split> {
  claim are_useful(result, current, pins)

  survey = Survey.of(current, pins)
  if current.plan.layout.library.is_small() {
    of_file_with_singles(current, survey, file, pins)
  } else {
    measure(current, survey.likeliest_cuts(file), pins)
  }
}

// Returns a way to split each of the files for which that would save the most, the best first.
pub fn of_heavy_files(current: MeasuredPlan, pins: Pins) -> List<Split> {
  claim are_useful(result, current, pins)

  survey = Survey.of(current, pins)
  if current.plan.layout.library.is_small() {
    heaviest_by_measure(current, survey, pins)
  } else {
    heaviest_by_estimate(current, survey, pins)
  }
}

// Returns the likeliest splits, and the best split of one lemma if that beats them all.
fn of_file_with_singles(
  current: MeasuredPlan,
  survey: Survey,
  file: FileId,
  pins: Pins,
) -> List<Split> {
  claim are_useful(result, current, pins)

  var found = measure(current, survey.likeliest_cuts(file), pins)
  likeliest_count = found.size

  // Each split holds a whole layout, so only the best so far is kept.
  for cut in survey.single_cuts(file) {
    [single] = measure(current, [cut], pins) else continue
    if found.all(split => single.total_time() < split.total_time()) {
      found.truncate(likeliest_count)
      found.push(single)
    }
  }

  best_first(found)
}

fn heaviest_by_measure(current: MeasuredPlan, survey: Survey, pins: Pins) -> List<Split> {
  claim are_useful(result, current, pins)

  var heaviest = List<Split>()
  for file in 0..current.plan.layout.file_names.size {
    found = of_file_with_singles(current, survey, file, pins)
    heaviest.push(found.min_by(split => split.total_time()) else continue)
    heaviest.sort_by(split => split.total_time())
    heaviest.truncate(heavy_file_count)
  }

  heaviest
}

fn heaviest_by_estimate(current: MeasuredPlan, survey: Survey, pins: Pins) -> List<Split> {
  claim are_useful(result, current, pins)

  var heaviest = List<Estimate>()
  for file in 0..current.plan.layout.file_names.size {
    if survey.estimates(file).max_by(each => each.saving) is some(best) { heaviest.push(best) }
  }

  heaviest.sort_by(each => -each.saving)
  measure(current, heaviest.first_items(heavy_file_count).map(each => each.cut), pins)
}

// Moves a part of each cut to a new file, and returns the splits that save something, the best
// first.
fn measure(current: MeasuredPlan, proposed: [Cut], pins: Pins) -> List<Split> {
  claim are_useful(result, current, pins)

  var splits = List<Split>()
  for cut in proposed {
    invariant are_useful(splits, current, pins)

    (moved, suffix) = cut.moving_part(pins) else panic("each cut has a part with no pins")
    name = free_name(current.plan.layout, "{current.plan.layout.file_names[cut.file]}.{suffix}")
    :allowed(after) =
      current.try_move(moved, name) else panic("a lower part doesn't need the upper")
    prove pins.are_kept(current.plan.layout, after.plan.layout)
    if after.costs.summary.average_recheck_time < current.costs.summary.average_recheck_time {
      splits.push(Split { file: cut.file, after })
    }
  }

  best_first(splits)
}

fn best_first(splits: [Split]) -> List<Split> {
  splits.sorted_by(split => split.after.costs.summary.average_recheck_time)
}

// This is exact, so it tells apart two splits whose averages round to the same.
fn Split.total_time(self) -> i128 { @after.costs.total_recheck_time }

fn free_name(layout: Layout, wanted: Str) -> Text {
  var name: Text = wanted, number = 1
  while layout.find_file(name) is not none {
    number += 1
    name = "{wanted}{number}"
  }

  name
}
