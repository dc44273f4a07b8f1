// Suggests moves between the files that are already there.
//
// Forecasts find the best, and those are then made and measured like any other move.
import ./forecast { Effort, Forecaster }
import ./imports { FileId }
import ./layout { Layout }
import ./library { LemmaId }
import ./offers { MeasuredPlan }
import ./outline { Row }
import ./pins { Pins }
import ./prospects { Prospect }
import ./scale { Scale }
import ./trials { Trial }

const max_rows = 10

// In a small library every nearby file is tried, however long that takes. In any other, the trials
// stop after about a second's work.
const usual_steps = 1_000_000_000

// The first round of trials is a quick one, so that no lemma can use up all the work. It has this
// many files for each, and puts off the moves that have more helpers than this.
const quick_file_count = 4
const quick_helper_count = 200

// For steps, files or helpers, of which there are never this many.
const no_limit = Int.max_value()

// All the homes of one lemma, or the best of each lemma in a file or in the whole library.
pub type Scope = row(Row) | library

pub data Proposal { lemma: LemmaId, file: FileId, helpers: List<LemmaId> }

pub data Home { move: Proposal, after: Frozen<MeasuredPlan> }

// Whether the home comes of just its move from `current`, lowers the average recheck, and leaves
// the pinned lemmas where they are.
pub spec fn Home.is_better(self, current: MeasuredPlan, pins: Pins) -> Bool {
  current.plan.layout.file_names.get(@move.file) is some(destination)
    and @after.plan.follows_by(current.plan, @move.helpers + [@move.lemma], destination)
    and @after.costs.summary.average_recheck_time < current.costs.summary.average_recheck_time
    and pins.are_kept(current.plan.layout, @after.plan.layout)
}

// The best home is first. `is_complete` says whether every nearby file was tried.
pub data Findings { homes: List<Home>, is_complete: Bool }

pub fn find(current: MeasuredPlan, pins: Pins, scope: Scope, steps: Int = usual_steps) -> Findings {
  claim every home in result.homes { home.is_better(current, pins) }

  is_small = current.plan.layout.library.is_small()
  (moves, is_complete) = propose(current, pins, scope, if is_small { no_limit } else { steps })
  Findings { homes: moves.map(move => measure(current, move, pins)), is_complete }
}

// Returns the best moves that are found within these steps, and whether all were tried.
fn propose(current: MeasuredPlan, pins: Pins, scope: Scope, steps: Int) -> (List<Proposal>, Bool) {
  forecaster = Forecaster.of(current)
  ranked = rank(forecaster, pins, scope)
  var search = Search { forecaster, pins, is_one_each: scope is not :row(:lemma(_)) }
  _ = search.try_round(ranked, quick_file_count, quick_helper_count, steps / 3 * 2)
  is_complete =
    search.try_round(ranked, file_count: no_limit, helper_count: no_limit, max_steps: steps)
  (search.best.map(found => found.move), is_complete)
}

// Returns the scope's lemmas that could move, the most promising first.
fn rank(forecaster: Forecaster, pins: Pins, scope: Scope) -> List<Prospect> {
  layout = forecaster.layout
  times = Scale.of(forecaster.costs.times)
  var ranked = List<(F64, Prospect)>()
  for file in 0..layout.contents.size {
    if scope is :row(row) and row.home(layout) != file { continue }
    for prospect in prospects.of_file(file, forecaster, times, pins) {
      if pins.has(prospect.lemma) or (scope is :row(:lemma(id)) and id != prospect.lemma) {
        continue
      }

      savings =
        nearby_files(forecaster, prospect.lemma).map(each => prospect.saving(each, forecaster))
      if savings.max_by(saving => saving) is some(most) { ranked.push((most, prospect)) }
    }
  }

  ranked.sort_by(each => -each.0)
  ranked.map(each => each.1)
}

pub fn Scope.describe(self, layout: Layout) -> Text {
  match self {
    :row(:lemma(id)) => layout.lemma(id).name
    :row(:file(file)) => "any result of {layout.file_names[file]}"
    :library => "any result"
  }
}

fn nearby_files(forecaster: Forecaster, lemma: LemmaId) -> List<FileId> {
  layout = forecaster.layout
  var files = layout.lemma(lemma).needs.map(used => layout.homes[used])
    + forecaster.users[lemma].map(user => user.file)
  files.retain(file => file != layout.homes[lemma])
  files.sort()
  files.dedup()
  files
}

// The search isn't proved, so this checks what it has proposed.
fn measure(current: MeasuredPlan, move: Proposal, pins: Pins) -> Home {
  claim result.is_better(current, pins)

  moved = copy move.helpers + [move.lemma]
  if pins.has_any(moved) { panic("the search passes over what's pinned") }
  destination = current.plan.layout.file_names[move.file]
  :allowed(after) = current.try_move(moved, destination) else panic("its forecast found no circle")
  if not after.costs.summary.average_recheck_time < current.costs.summary.average_recheck_time {
    panic("its forecast was lower")
  }

  Home { move, after }
}

// A better home, with the average recheck that's forecast for it.
data Found { move: Proposal, average: F64 }

data Search {
  forecaster: read Forecaster,
  pins: read Pins,
  // Whether only the best home of each lemma is kept.
  is_one_each: Bool,
  best: List<Found> = [],
  tried: Set<(LemmaId, FileId)> = Set(),
  effort: Effort = Effort {},
}

// Tries each lemma's most promising files. Returns false if it stopped at `max_steps` with some
// left.
fn Search.try_round(
  edit self,
  ranked: [Prospect],
  file_count: Int,
  helper_count: Int,
  max_steps: Int,
) -> Bool {
  for prospect in ranked {
    files = nearby_files(@forecaster, prospect.lemma)
      .sorted_by(file => -prospect.saving(file, @forecaster))
    for file in files.first_items(file_count) {
      if @tried.has((prospect.lemma, file)) { continue }
      if @effort.steps >= max_steps { return false }
      @try_home(prospect.lemma, file, helper_count)
    }
  }

  true
}

// It isn't tried if it has more than `helper_count` helpers.
fn Search.try_home(edit self, lemma: LemmaId, file: FileId, helper_count: Int) {
  trial = Trial { forecaster: @forecaster, lemma, file }
  helpers = trial.helpers(@pins, helper_count, edit @effort) else return
  @tried.add((lemma, file))
  choice = trial.best_choice(helpers, edit @effort) else return
  if choice.average < @forecaster.costs.summary.average_recheck_time {
    @keep(Found {
      move: Proposal { lemma, file, helpers: choice.helpers },
      average: choice.average,
    })
  }
}

fn Search.keep(edit self, take found: Found) {
  layout = @forecaster.layout
  @best.push(found)
  @best.sort_by(
    each => (
      each.average,
      each.move.helpers.size,
      layout.lemma(each.move.lemma).name[..],
      layout.file_names[each.move.file][..],
    )
  )

  if @is_one_each {
    var listed = Set<LemmaId>()
    @best.retain(each => listed.add(each.move.lemma))
  }

  @best.truncate(max_rows)
}
