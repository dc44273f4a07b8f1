import random
import ./fixtures { loaded, pins_of }
import ./model { Model, Sketch }
import ./samples

const no_pins = Pins.new()

fn Split.moved_names(self) -> List<Text> {
  @after.plan.last_move().lemmas().map(id => @after.plan.layout.lemma(id).name)
}

fn Split.summary(self) -> Text {
  "{@moved_names().join(" ")} to {@after.plan.last_move().destination}"
}

test "what many files need is parted from what they don't, wherever it is in the file" {
  library = loaded("Lists\n a 9\n b 9 a\n basic 1\n c 9 b\n d 9 c\nUser\n user 100 basic")
  expect of_file(library, 0, no_pins)[0].summary() == "basic to Lists.Base"
}

test "what needs a large import is parted from what doesn't" {
  library = loaded("Big\n p 1\n q 1\n r 1\n s 1\nMixed\n late 1 p\n a 50\n b 50 a")
  expect of_file(library, 1, no_pins)[0].summary() == "late to Mixed.Extra"
}

test "the new file's name isn't one that's taken" {
  library = loaded("A\n a 1\n b 1 a\nA.Extra\nA.Extra2")
  expect of_file(library, 0, no_pins).map(split => split.summary()) == ["b to A.Extra3"]
}

test "nothing is suggested where nothing would be saved" {
  expect of_heavy_files(loaded("One\n a 5\nEmpty\nInstant\n b 0\n c 0 b"), no_pins).is_empty()
}

test "the file whose split saves most comes first" {
  library = loaded("Light\n a 1\n b 1 a\nHeavy\n c 50\n d 50 c")
  expect of_heavy_files(library, no_pins).map(split => split.summary())
    == ["d to Heavy.Extra", "b to Light.Extra"]
}

test "by the model, a split saves rechecking and doesn't lengthen the chain" (
  sketches: List<Sketch>,
  pick: u8,
) {
  plain = Model.of(sketches)
  library = loaded(plain.text())
  for split in of_heavy_files(library, no_pins)
      + of_file(library, pick % plain.files().size, no_pins) {
    source = library.plan.layout.file_names[split.file]
    after = plain.with_moved(split.moved_names(), split.after.plan.last_move().destination)
    expect split.moved_names().all(name => plain.entry(name).file == source)
    expect after.files().size == plain.files().size + 1 and not after.has_circle()
    expect after.total_recheck_seconds() < plain.total_recheck_seconds()
    expect after.chain_seconds() <= plain.chain_seconds()
  }
}

test "files that pins hold together don't crowd out a lighter one" {
  heavy = List.filled_by(heavy_file_count, at => "Heavy{at}\n a{at} 50\n b{at} 50 a{at}\n")
  library = loaded("Light\n c 1\n d 1 c\n" + heavy.join(""))
  pinned = List.filled_by(heavy_file_count, at => "a{at}")
    + List.filled_by(heavy_file_count, at => "b{at}")
  expect of_heavy_files(library, pins_of(pinned, library.plan.layout)).map(split => split.summary())
    == ["d to Light.Extra"]
}

// The splits that the estimate finds, which are all that a large library has.
fn estimated(library: MeasuredPlan, file: FileId, pins: Pins) -> List<Split> {
  measure(library, Survey.of(library, pins).likeliest_cuts(file), pins)
}

test "with pins, the estimate moves its usual part, or else the other, or else neither" (
  seed: u64,
) {
  var rng = random.new(seed)
  plain = Model.drawn(edit rng).with_drawn_pins(edit rng)
  library = loaded(plain.text())
  layout = library.plan.layout
  pinned = plain.pinned()
  for file, source in layout.file_names {
    var wanted = List<Text>()
    for split in estimated(library, file, no_pins) {
      usual = split.moved_names()
      other =
        layout.contents[file].map(id => layout.lemma(id).name).filter(name => not usual.has(name))
      suffix = if split.summary().ends_with(".Base") { "Extra" } else { "Base" }
      if not usual.any(name => pinned.has(name)) {
        wanted.push(split.summary())
      } else if not other.any(name => pinned.has(name)) {
        wanted.push("{other.join(" ")} to {source}.{suffix}")
      }
    }

    pins = pins_of(pinned, layout)
    expect estimated(library, file, pins).map(split => split.summary()) == wanted

    // All of those are suggested, below at most one split of a single result that saves more.
    found = of_file(library, file, pins)
    expect found.last_items(wanted.size).map(split => split.summary()) == wanted
    if found.size > wanted.size {
      expect found.size == wanted.size + 1 and found[0].moved_names().size == 1
      expect first_average(found) < first_average(found[1..])
    }
  }
}

// The time to recheck after one edit to each result, once the first of these splits is made.
fn Model.seconds_after_first(self, splits: [Split]) -> Int {
  first = splits.first() else return @total_recheck_seconds()
  @with_moved(first.moved_names(), "New").total_recheck_seconds()
}

test "by the model, s saves as much as any one result could, and h as much as any s" (seed: u64) {
  var rng = random.new(seed)
  plain = Model.tangled(edit rng).with_drawn_pins(edit rng)
  library = loaded(plain.text())
  pins = pins_of(plain.pinned(), library.plan.layout)
  after_h = plain.seconds_after_first(of_heavy_files(library, pins))
  for file, source in library.plan.layout.file_names {
    after_s = plain.seconds_after_first(of_file(library, file, pins))
    expect after_h <= after_s
    for entry in plain.entries.filter(each => each.file == source and not each.is_pinned) {
      alone = plain.with_moved([entry.name], "New")
      expect alone.has_circle() or after_s <= alone.total_recheck_seconds()
    }
  }
}

fn first_average(splits: [Split]) -> F64 {
  splits.first()?.after.costs.summary.average_recheck_time else F64.infinity()
}

test "h saves as much as any s, with more files than it has rows" (seed: u64) {
  var rng = random.new(seed)
  plain = Model.large(80, 3, edit rng).with_drawn_pins(edit rng)
  library = loaded(plain.text())
  pins = pins_of(plain.pinned(), library.plan.layout)
  after_h = first_average(of_heavy_files(library, pins))
  for file in 0..plain.files().size {
    expect after_h <= first_average(of_file(library, file, pins))
  }
}

test "a single result goes to .Base if its file uses it, and otherwise to .Extra" {
  (uses, wanted) = each(("b", "b to F.Base"), ("", "b to F.Extra"))
  library = loaded("F\n a 9\n b 1\n c 9 {uses}")
  expect of_file(library, 0, pins_of(["a", "c"], library.plan.layout)).map(split => split.summary())
    == [copy wanted]
}

test "each result is still tried alone with 300 results and 3,000 uses" {
  others = samples.counted(297, 2999, per_file: 297, seconds: 0)
  library = loaded("F\n a 0.1\n b 0.1\n c 30 a\n{others}")
  expect of_heavy_files(library, no_pins)[0].summary() == "b to F.Extra"
}
