import random
import ./fixtures { ids_of }
import ./library_file
import ./model { Model }

// Returns the names of the helpers that must come, by the program's rule.
fn found_in(plain: Model, names: [Text], destination: Str) -> List<Text> {
  layout = library_file.parse(plain.text())
  helpers = ids_of(plain.helpers(names, destination), layout)
  Request { layout, lemmas: ids_of(names, layout), helpers, destination }.fewest_helpers()
    .map(id => layout.lemma(id).name)
}

test "the helpers that must come are in every set that makes no circle, and are such a set" (
  seed: u64,
) {
  var rng = random.new(seed)
  plain = Model.tangled(edit rng)
  for (name, destination) in plain.all_moves() {
    // A split that's given another destination moves several lemmas of one file.
    siblings = plain.entries.filter(each => each.file == plain.entry(name).file)
    names = siblings.filter(each => each.name == name or rng.chance(0.2)).map(each => each.name)
    found = found_in(plain, names, destination)
    allowed = plain.allowed_helper_sets(names, destination)
    expect allowed.all(helpers => found.all(each => helpers.has(each)))
    expect allowed.is_empty() or allowed.has(found)
  }
}
