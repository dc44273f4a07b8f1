// Adds up the weights of a set of files, eight files at a time.
import bitset { BitSet }
import ./dag { Weight }

// For each run of eight files, `sums` has the weight of each of its 256 subsets.
pub type Scale { sums: List<[Int; 256]> }

// `weights` has an item for each file.
pub fn Scale.of(weights: [Weight]) -> Scale {
  var sums = List.filled(weights.size.round_up(64) / 8, [0; 256])
  for file, weight in weights {
    bit = 1 << (file % 8)
    edit run = sums[file / 8]
    for earlier in 0..bit { run[bit + earlier] = run[earlier] + weight }
  }

  Scale { sums }
}

// The weight of the files that aren't in `others`. It's quickest if those are few.
pub fn Scale.weigh_outside(self, files: BitSet, others: BitSet) -> Int {
  other_words = others.key()
  var total = 0
  for at, word in files.key() {
    // A set's words end at its last file.
    outside = word & ~(other_words.get(at) else 0)
    if outside == 0 { continue }
    runs = @sums[8 * at..8 * at + 8]
    for run, byte in outside.le_bytes() { total += runs[run][byte] }
  }

  total
}

pub fn Scale.weigh(self, files: BitSet) -> Int { @weigh_outside(files, BitSet.new()) }
