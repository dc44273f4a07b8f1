import ./library_file
import ./model { Model, Sketch }

fn loaded(text: Str) -> MeasuredPlan { MeasuredPlan.of(Plan.new(library_file.parse(text))) }

fn Split.moved_names(self) -> List<Text> {
  @after.plan.last_move().lemmas().map(id => @after.plan.layout.lemma(id).name)
}

fn Split.summary(self) -> Text {
  "{@moved_names().join(" ")} to {@after.plan.last_move().destination}"
}

test "what many files need is parted from what they don't, wherever it is in the file" {
  library = loaded("Lists\n a 9\n b 9 a\n basic 1\n c 9 b\n d 9 c\nUser\n user 100 basic")
  expect of_file(library, 0)[0].summary() == "basic to Lists.Base"
}

test "what needs a large import is parted from what doesn't" {
  library = loaded("Big\n p 1\n q 1\n r 1\n s 1\nMixed\n late 1 p\n a 50\n b 50 a")
  expect of_file(library, 1)[0].summary() == "late to Mixed.Extra"
}

test "the new file's name isn't one that's taken" {
  library = loaded("A\n a 1\n b 1 a\nA.Extra\nA.Extra2")
  expect of_file(library, 0).map(split => split.summary()) == ["b to A.Extra3"]
}

test "nothing is suggested where nothing would be saved" {
  expect of_heavy_files(loaded("One\n a 5\nEmpty\nInstant\n b 0\n c 0 b")).is_empty()
}

test "the file whose split saves most comes first" {
  library = loaded("Light\n a 1\n b 1 a\nHeavy\n c 50\n d 50 c")
  expect of_heavy_files(library).map(split => split.summary())
    == ["d to Heavy.Extra", "b to Light.Extra"]
}

test "by the model, a split saves rechecking and doesn't lengthen the chain" (
  sketches: List<Sketch>,
  pick: u8,
) {
  plain = Model.of(sketches)
  library = loaded(plain.text())
  for split in of_heavy_files(library) + of_file(library, pick % plain.files().size) {
    source = library.plan.layout.file_names[split.file]
    after = plain.with_moved(split.moved_names(), split.after.plan.last_move().destination)
    expect split.moved_names().all(name => plain.entry(name).file == source)
    expect after.files().size == plain.files().size + 1 and not after.has_circle()
    expect after.total_recheck_seconds() < plain.total_recheck_seconds()
    expect after.chain_seconds() <= plain.chain_seconds()
  }
}
