// Suggests moves between the files that are already there.
//
// Forecasts find the best, and those are then made and measured like any other move.
import ./forecast { Effort, Forecaster }
import ./imports { FileId }
import ./layout { Layout }
import ./library { LemmaId }
import ./offers { MeasuredPlan }
import ./outline { Row }
import ./pins { Pins }
import ./trials { Trial }

const max_rows = 10

// All the homes of one lemma, or the best of each lemma in a file or in the whole library.
pub type Scope = row(Row) | library

pub data Suggestion { lemma: LemmaId, file: FileId, helpers: List<LemmaId> }

pub data Home { move: Suggestion, after: Frozen<MeasuredPlan> }

// Returns the better homes, the best first.
pub fn find(current: MeasuredPlan, pins: Pins, scope: Scope) -> List<Home> {
  forecaster = Forecaster.of(current)
  var search = Search { forecaster, pins, is_one_each: scope is not :row(:lemma(_)) }
  for lemma in scope.lemmas(current.plan.layout) {
    if pins.has(lemma) { continue }
    for file in nearby_files(forecaster, lemma) { search.try_home(lemma, file) }
  }

  search.best.map(found => measure(current, found.move))
}

pub fn Scope.describe(self, layout: Layout) -> Text {
  match self {
    :row(:lemma(id)) => layout.lemma(id).name
    :row(:file(file)) => "any result of {layout.file_names[file]}"
    :library => "any result"
  }
}

fn Scope.lemmas(self, layout: Layout) -> List<LemmaId> {
  match self {
    :row(row) => row.lemmas(layout)
    :library => List.filled_by(layout.homes.size, id => LemmaId(id))
  }
}

fn nearby_files(forecaster: Forecaster, lemma: LemmaId) -> List<FileId> {
  layout = forecaster.layout
  var files = layout.lemma(lemma).needs.map(used => layout.homes[used])
    + forecaster.users[lemma].map(user => user.file)
  files.retain(file => file != layout.homes[lemma])
  files.sort()
  files.dedup()
  files
}

fn measure(current: MeasuredPlan, move: Suggestion) -> Home {
  destination = current.plan.layout.file_names[move.file]
  :allowed(after) = current.try_move(move.helpers + [move.lemma], destination)
    else panic("its forecast found no circle")
  if not after.costs.summary.average_recheck_time < current.costs.summary.average_recheck_time {
    panic("its forecast was lower")
  }

  Home { move, after }
}

// A better home, with the average recheck that's forecast for it.
data Found { move: Suggestion, average: F64 }

data Search {
  forecaster: read Forecaster,
  pins: read Pins,
  // Whether only the best home of each lemma is kept.
  is_one_each: Bool,
  best: List<Found> = [],
  effort: Effort = Effort {},
}

fn Search.try_home(edit self, lemma: LemmaId, file: FileId) {
  trial = Trial { forecaster: @forecaster, lemma, file }
  helpers = trial.helpers(@pins, @forecaster.layout.homes.size, edit @effort) else return
  choice = trial.best_choice(helpers, edit @effort) else return
  if choice.average < @forecaster.costs.summary.average_recheck_time {
    @keep(Found {
      move: Suggestion { lemma, file, helpers: choice.helpers },
      average: choice.average,
    })
  }
}

fn Search.keep(edit self, take found: Found) {
  layout = @forecaster.layout
  @best.push(found)
  @best.sort_by(
    each => (
      each.average,
      each.move.helpers.size,
      layout.lemma(each.move.lemma).name[..],
      layout.file_names[each.move.file][..],
    )
  )

  if @is_one_each {
    var listed = Set<LemmaId>()
    @best.retain(each => listed.add(each.move.lemma))
  }

  @best.truncate(max_rows)
}
