import random
import ./fixtures { loaded, pins_of }
import ./model { Model }
import ./offers { MeasuredPlan }

fn highlighted(current: MeasuredPlan, lemma: LemmaId, name: Str, pins: Pins) -> Choice? {
  found = current.offers([lemma], name, pins)
  offer = found[offers.best(found)]
  :allowed(after) = offer.outcome else return none
  Choice { helpers: offer.helpers, average: after.costs.summary.average_recheck_time }
}

test "a trial chooses what a preview highlights, wherever the lemma goes" (seed: u64) {
  var rng = random.new(seed)
  drawn = if rng.chance(0.3) { Model.drawn(edit rng) } else { Model.tangled(edit rng) }
  plain = drawn.with_drawn_pins(edit rng)
  current = loaded(plain.text())
  layout = current.plan.layout
  pins = pins_of(plain.pinned(), layout)
  forecaster = Forecaster.of(current)
  var effort = Effort {}
  for lemma, home in layout.homes {
    for file, name in layout.file_names {
      if file == home or pins.has(lemma) { continue }
      trial = Trial { forecaster, lemma, file }
      helpers = trial.helpers(pins, layout.homes.size, edit effort) else panic("there's no limit")
      expect trial.best_choice(helpers, edit effort) == highlighted(current, lemma, name, pins)
    }
  }
}

test "the search for helpers gives up just if there are too many" {
  current = loaded("A\n a 1\nB\n b 1 a\n c 1 b\n d 1 b c")
  forecaster = Forecaster.of(current)
  trial = Trial { forecaster, lemma: 3, file: 0 }
  var effort = Effort {}
  expect trial.helpers(Pins.new(), 2, edit effort) == [1, 2]
  expect trial.helpers(Pins.new(), 1, edit effort) is none
}
