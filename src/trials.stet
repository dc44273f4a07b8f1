// Finds the choice that a preview would highlight, by forecasts alone.
//
// offers and fewest say what the choices are, and are proved, but each reads the whole library.
// This follows the same rules from one lemma outward, and its tests compare the two.
import bitset { BitSet }
import ./forecast { Effort, Forecaster, use_steps }
import ./imports { FileId }
import ./library { LemmaId }
import ./pins { Pins }

// A move of `lemma` to `file`, before it's been decided which of its helpers go with it.
pub data Trial { forecaster: read Forecaster, lemma: LemmaId, file: FileId }

// The helpers that go with it, and the average recheck that they'd leave.
pub data Choice { helpers: List<LemmaId>, average: F64 }

// Returns all the helpers, or none if there are more than `max_count`.
pub fn Trial.helpers(self, pins: Pins, max_count: Int, edit effort: Effort) -> List<LemmaId>? {
  layout = @forecaster.layout
  waiting_files = @forecaster.costs.affected[@file]
  var found = BitSet.new(), count = 0, due: List<LemmaId> = [@lemma]
  while due.pop() is some(user) {
    for used in layout.lemma(user).needs {
      home = layout.homes[used]
      if home != layout.homes[@lemma] and not waiting_files.has(home) { continue }
      if pins.has(used) or not found.add(used) { continue }
      count += 1
      if count > max_count { return none }
      due.push(used)
    }

    effort.steps += use_steps * layout.lemma(user).needs.size
  }

  found.list()
}

// Returns the first of the allowed choices that leave the least to recheck, if any is allowed.
pub fn Trial.best_choice(self, helpers: [LemmaId], edit effort: Effort) -> Choice? {
  alone = @choice([], edit effort)
  if helpers.is_empty() { return alone }
  var choices: List<Choice?> = [@choice(helpers, edit effort)]
  if alone is none {
    must_come = @fewest_helpers(helpers, edit effort)
    if 0 < must_come.size < helpers.size { choices.push(@choice(must_come, edit effort)) }
  }

  choices.push(alone)
  choices.filter_map(choice => copy choice).min_by(choice => choice.average)
}

fn Trial.choice(self, helpers: [LemmaId], edit effort: Effort) -> Choice? {
  Choice { helpers, average: try @forecaster.average_after(helpers + [@lemma], @file, edit effort) }
}

// Returns the helpers that would wait for the destination if they stayed. Only the files from there
// up to the lemma's own can make one wait.
fn Trial.fewest_helpers(self, helpers: [LemmaId], edit effort: Effort) -> List<LemmaId> {
  layout = @forecaster.layout
  source = layout.homes[@lemma]
  var between = copy @forecaster.self_and_upstream[source]
  between.retain_all(@forecaster.costs.affected[@file])
  between.add(source)
  may_move = BitSet.of(helpers + [@lemma])
  var waiting = BitSet.of([@lemma]), waiting_files = BitSet.of([@file])
  for file in between.list().sorted_by(each => layout.imports.ranks[each]) {
    for id in layout.contents[file] {
      needs = layout.lemma(id).needs
      effort.steps += use_steps + 4 * needs.size
      if not needs.any(used => waiting.has(used) or waiting_files.has(layout.homes[used])) {
        continue
      }

      waiting.add(id)
      if not may_move.has(id) {
        waiting_files.add(file)
        break
      }
    }
  }

  helpers.filter(id => waiting.has(id) or waiting_files.has(layout.homes[id]))
}
