import random
import ./fixtures { id_of, loaded, pins_of }
import ./model { BetterHome, Entry, Model }
import ./samples

// Reads what each move really did from its plan, as the model would put it.
fn as_in_model(found: Findings) -> List<BetterHome> {
  found.homes.map(home => {
    layout = home.after.plan.layout
    move = home.after.plan.last_move()
    expect move.lemmas() == home.move.helpers + [home.move.lemma]
    expect move.destination == layout.file_names[home.move.file]
    BetterHome {
      total_seconds: layout.homes.sum(file => home.after.costs.impacts[file].recheck_time)
        / 1_000_000,
      name: layout.lemma(home.move.lemma).name,
      file: move.destination,
      helpers: home.move.helpers.map(id => layout.lemma(id).name).sorted(),
    }
  })
}

test "each list is the model's, whatever is pinned" (seed: u64) {
  var rng = random.new(seed)
  plain = Model.tangled(edit rng).with_drawn_pins(edit rng)
  current = loaded(plain.text())
  layout = current.plan.layout
  pins = pins_of(plain.pinned(), layout)
  var all_best = List<BetterHome>()
  for file, ids in layout.contents {
    var best = List<BetterHome>()
    for id in ids {
      wanted = plain.better_homes(layout.lemma(id).name)
      expect as_in_model(find(current, pins, :row(:lemma(id)))) == model.best_ten(wanted)
      best.extend(model.best_ten(wanted).first_items(1))
    }

    expect as_in_model(find(current, pins, :row(:file(file)))) == model.best_ten(best)
    all_best.append(best)
  }

  expect as_in_model(find(current, pins, :library)) == model.best_ten(all_best)
}

fn listed(library: Str, scope: Scope) -> List<Text> {
  as_in_model(find(loaded(library), Pins.new(), scope)).map(home => "{home.name} {home.file}")
}

test "a result has ten homes at most, and ties go by the file's name" {
  users = List.filled_by(12, at => "U{12 - at}\n u{at} 1 tiny\n").join("")
  expect listed("Heavy\n tiny 1\n big 100\n{users}", :row(:lemma(0)))
    == [1, 10, 11, 12, 2, 3, 4, 5, 6, 7].map(at => "tiny U{at}")
}

test "ties go to fewer helpers, and then by the result's name" {
  // Each move takes as long a wait off as many results.
  library = "A\n h 0\n a 0 h\n a_big 9\nUserA\n ua 0 a\n ua2 0\n ua3 0\n"
    + "C\n c 0\n c_big 18\nUserC\n uc 0 c\nB\n b 0\n b_big 18\nUserB\n ub 0 b"
  expect listed(library, :library) == ["b UserB", "c UserC", "a UserA"]
}

test "a move that saves nothing isn't a better home" {
  expect listed("A\n a 0\n other 0\nB\n b 0 a", :library).is_empty()
}

test "up to 300 results and 3,000 uses, every nearby file is tried, whatever the work allowed" {
  (count, use_count, is_small) = each((300, 3000, true), (301, 3000, false), (300, 3001, false))
  library = loaded(samples.counted(count, use_count, per_file: 2, seconds: 1))
  found = find(library, Pins.new(), :library, steps: 0)
  expect found.is_complete == is_small
}

// `tiny` and its helper make a chain of files wait for the whole of a drawn library.
fn with_misplaced_tiny(plain: Model) -> Model {
  last = plain.entries[plain.entries.size - 1]
  var entries = plain.entries + [
    Entry { name: "helper", file: last.file, seconds: 1, needs: ["r0"] },
    Entry { name: "tiny", file: last.file, seconds: 1, needs: ["helper"] },
  ]
  for at in 0..30 {
    needs: List<Text> = ["tiny", if at == 0 { "helper" } else { "u{at - 1}" }]
    entries.push(Entry { name: "u{at}", file: "U{at}", seconds: 50, needs })
  }

  Model { entries }
}

test "with little work allowed, the estimate finds a misplaced result, and says it's incomplete" (
  seed: u64,
) {
  var rng = random.new(seed)
  current = loaded(with_misplaced_tiny(Model.large(320, 3, edit rng)).text())
  (hasty, whole) =
    (find(current, Pins.new(), :library, steps: 2_000_000), find(current, Pins.new(), :library))
  expect whole.is_complete and not hasty.is_complete
  expect as_in_model(hasty).any(home => home.name == "tiny")
}

test "a move with many helpers is only put off, and a complete search has it" {
  count = 2 * quick_helper_count
  helpers = List.filled_by(count, at => " h{at + 1} 1 h{at}\n").join("")
  library = loaded("Base\n h0 1\nHeavy\n big 9000\n{helpers} goal 1 h0 h{count}\nUser\n u 5 goal")
  found = find(library, Pins.new(), :row(:lemma(id_of("goal", library.plan.layout))))
  expect found.is_complete
  expect as_in_model(found).any(home => home.file == "Base" and home.helpers.size == count)
}
