import random

test "a set weighs what its files do" (seed: u64, count: u8) {
  var rng = random.new(seed)
  weights = List.filled_by(count, _ => Weight(rng.below(1000)))
  every_file = List.filled_by(count, file => Size(file))
  files = every_file.filter(_ => rng.chance(0.5))
  others = every_file.first_items(rng.below(256)).filter(_ => rng.chance(0.8))
  scale = Scale.of(weights)
  expect scale.weigh(BitSet.of(files)) == files.sum(file => weights[file])
  expect scale.weigh_outside(BitSet.of(files), BitSet.of(others))
    == files.filter(file => not others.has(file)).sum(file => weights[file])
}
