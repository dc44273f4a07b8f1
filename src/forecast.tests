import random { Rng }
import ./fixtures { loaded }
import ./model { Model }

// Compares a few dozen forecasts with what comes of really making each move.
fn expect_forecasts_to_hold(library: Str, edit rng: Rng) {
  current = loaded(library)
  layout = current.plan.layout
  forecaster = Forecaster.of(current)
  var effort = Effort {}
  for _ in 0..30 {
    first = rng.below(layout.homes.size)
    near = layout.homes[(first + rng.between(-8, 8)).floor_mod(layout.homes.size)]
    destination = if rng.chance(0.7) { near } else { rng.below(layout.file_names.size) }
    moved = List
      .filled_by(min(rng.between(1, 5), first + 1), back => LemmaId(first - back))
      .filter(id => layout.homes[id] != destination)
    measured: F64? = match current.try_move(moved, layout.file_names[destination]) {
      :allowed(after) => after.costs.summary.average_recheck_time
      :refused(_) => none
    }

    expect forecaster.average_after(moved, destination, edit effort) == measured
  }
}

test "a forecast is just what's measured after the move, or none if that's refused" (seed: u64) {
  var rng = random.new(seed)
  plain = if rng.chance(0.5) { Model.drawn(edit rng) } else { Model.tangled(edit rng) }
  expect_forecasts_to_hold(plain.text() + "Empty\n", edit rng)
}

test "a forecast is exact with more files than a word has bits, and totals that don't fit an Int" (
  seed: u64,
) {
  var rng = random.new(seed)
  var plain = Model.large(150, 2, edit rng)
  for edit entry in plain.entries { entry.seconds *= 9_000_000_001 }
  expect_forecasts_to_hold(plain.text(), edit rng)
}
