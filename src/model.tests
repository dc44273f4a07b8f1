// A slow, plain version of the spec's rules, and small generated libraries to try them on. It calls
// none of the program's code.
import random { Rng }

pub type Small = Int where 0 <= it < 6

// Libraries are made from these. `needs` says how far back each lemma that it uses is.
pub data Sketch { starts_file: Bool, seconds: Small, needs: List<Small> }

pub data Entry { name: Text, file: Text, seconds: Int, needs: List<Text>, is_pinned: Bool = false }

pub data Model { entries: List<Entry> }

const max_entries = 14

// Later files use earlier ones, so the library has no circle. It has at least one lemma.
pub fn Model.of(sketches: [Sketch]) -> Model {
  var entries: List<Entry> = [Entry { name: "r0", file: "F0", seconds: 1, needs: [] }], file = 0
  for sketch in sketches.first_items(max_entries - 1) {
    if sketch.starts_file { file += 1 }
    id = entries.size
    needs = sketch.needs.first_items(3).map(back => "r{id - 1 - back % id}")
    entries.push(Entry { name: "r{id}", file: "F{file}", seconds: sketch.seconds, needs })
  }

  Model { entries }
}

// A larger library than sketches give, of up to 40 lemmas in 12 files, which are in no order. Each
// lemma uses a few that are just before it, so that chains of imports, and circles, can be long.
pub fn Model.drawn(edit rng: Rng) -> Model {
  var entries = List<Entry>(), file = 0
  for id in 0..rng.between(1, 40) {
    if file < 11 and rng.chance(0.3) { file += 1 }
    var needs = List<Text>()
    for _ in 0..min(id, rng.below(3)) { needs.push("r{id - rng.between(1, min(id, 6))}") }
    entries.push(Entry { name: "r{id}", file: "F{file}", seconds: rng.below(6), needs })
  }

  rng.shuffle(edit entries)
  Model { entries }
}

// One lemma, and another file for it, which may be new.
pub fn Model.draw_move(self, edit rng: Rng) -> (Text, Text) {
  entry = @entries[rng.below(@entries.size)]
  others = List.filled_by(14, file => "F{file}").filter(file => file != entry.file)
  (entry.name, others[rng.below(others.size)])
}

// A library of up to 14 lemmas, whose uses reach anywhere below them. Its moves often have helpers
// of which only some must come, and never too many to try every set.
pub fn Model.tangled(edit rng: Rng) -> Model {
  var entries = List<Entry>(), file = 0
  for id in 0..rng.between(6, max_entries) {
    if id > 0 and rng.chance(0.35) { file += 1 }
    var needs = List<Text>()
    for _ in 0..min(id, rng.below(2 + id / 3)) { needs.push("r{rng.below(id)}") }
    entries.push(Entry { name: "r{id}", file: "F{file}", seconds: rng.below(6), needs })
  }

  Model { entries }
}

// A library that's too large for the rest of this model. Each lemma has up to `max_uses` uses, most
// of which are of lemmas just before it.
pub fn Model.large(count: Int, max_uses: Int, edit rng: Rng) -> Model {
  var entries = List<Entry>(), file = 0
  for id in 0..count {
    if rng.chance(0.5) { file += 1 }
    var needs = List<Text>()
    for _ in 0..min(id, rng.between(1, max_uses)) {
      needs.push("r{id - rng.between(1, if rng.chance(0.7) { min(id, 8) } else { id })}")
    }

    entries.push(Entry { name: "r{id}", file: "F{file}", seconds: rng.below(6), needs })
  }

  Model { entries }
}

// The same library with other names. `new_name` is called once for each file and each lemma.
pub fn Model.renamed(self, new_name: fn(Str) -> Text) -> Model {
  names = Map.of(@files() + @entries.map(entry => entry.name), name => (name, new_name(name)))
  Model {
    entries: @entries.map(entry => Entry {
      ..entry,
      name: names[entry.name],
      file: names[entry.file],
      needs: entry.needs.map(used => names[used]),
    }),
  }
}

// The same library with a drawn share of its lemmas pinned, which is often none.
pub fn Model.with_drawn_pins(self, edit rng: Rng) -> Model {
  share = [0.0, 0.15, 0.4][rng.below(3)]
  Model { entries: @entries.map(entry => Entry { ..entry, is_pinned: rng.chance(share) }) }
}

pub fn Model.pinned(self) -> List<Text> {
  @entries.filter(entry => entry.is_pinned).map(entry => entry.name)
}

// Every move of one lemma that isn't pinned to another file, or to a new one.
pub fn Model.all_moves(self) -> List<(Text, Text)> {
  @entries.filter(entry => not entry.is_pinned).flat_map(entry => {
    (@files() + ["New"]).filter(file => file != entry.file).map(file => (entry.name, file))
  })
}

// The library's file. Everything is listed backward, so the reader has to put it in order.
pub fn Model.text(self) -> Text {
  var text = ""
  for file in @files().reversed() {
    text.add("{file}\n")
    for entry in @entries.filter(each => each.file == file).reversed() {
      text.add("  {entry.name} {entry.seconds} {entry.needs.join(" ")}\n")
    }
  }

  text
}

pub fn Model.files(self) -> List<Text> { Set.of(@entries.map(entry => entry.file)).keys() }

pub fn Model.entry(self, name: Str) -> Entry {
  @entries.first_where(entry => entry.name == name) else panic("no entry is named {name}")
}

pub fn Model.with_moved(self, names: [Text], file: Str) -> Model {
  Model {
    entries: @entries.map(entry => if names.has(entry.name) {
      Entry { ..entry, file }
    } else {
      entry
    }),
  }
}

pub fn Model.imports(self, file: Str) -> Set<Text> {
  var imported = Set<Text>()
  for entry in @entries.filter(each => each.file == file) {
    imported.extend(entry.needs.map(used => @entry(used).file).filter(other => other != file))
  }

  imported
}

// The files that `file` imports, directly or not.
pub fn Model.upstream(self, file: Str) -> Set<Text> {
  var found = @imports(file), done = 0
  while done < found.size {
    found.add_all(@imports(found.keys()[done]))
    done += 1
  }

  found
}

pub fn Model.has_circle(self) -> Bool { @files().any(file => @upstream(file).has(file)) }

// The fewest imports that lead from a file back to itself, if any do.
pub fn Model.shortest_circle(self) -> Int? {
  files = @files()
  var ends = files.map(file => Set.of([file]))
  for length in 1..=files.size {
    ends = ends.map(set => Set.of(set.keys().flat_map(file => @imports(file).keys())))
    for at, file in files {
      if ends[at].has(file) { return length }
    }
  }

  none
}

pub fn Model.affected(self, file: Str) -> List<Text> {
  @files().filter(other => @upstream(other).has(file))
}

// What the lemmas use, directly or through other helpers, that's in the file that they leave or in
// one that waits on their destination, and isn't pinned.
pub fn Model.helpers(self, names: [Text], destination: Str) -> List<Text> {
  behind = names.map(name => @entry(name).file) + @affected(destination)
  var carried = copy names, done = 0
  while done < carried.size {
    for used in @entry(carried[done]).needs {
      if behind.has(@entry(used).file) and not @entry(used).is_pinned { carried.push_unique(used) }
    }

    done += 1
  }

  carried[names.size..].sorted()
}

// Tries every set of the helpers, and returns those with which the move makes no circle.
pub fn Model.allowed_helper_sets(self, names: [Text], destination: Str) -> List<List<Text>> {
  var sets: List<List<Text>> = [[]]
  for helper in @helpers(names, destination) { sets += sets.map(set => set + [helper]) }
  sets.filter(set => not @with_moved(set + names, destination).has_circle())
}

// The helpers that each choice of a preview carries, in the order that they're listed.
pub fn Model.choices(self, names: [Text], destination: Str) -> List<List<Text>> {
  all = @helpers(names, destination)
  if all.is_empty() { return [[]] }
  smallest = @allowed_helper_sets(names, destination).min_by(set => set.size) else []
  if smallest.is_empty() or smallest == all { [all, []] } else { [all, smallest, []] }
}

pub fn Model.seconds(self, file: Str) -> Int {
  @entries.filter(entry => entry.file == file).sum(entry => entry.seconds)
}

pub fn Model.recheck_seconds(self, file: Str) -> Int {
  @seconds(file) + @affected(file).sum(other => @seconds(other))
}

// The time to recheck after one edit to each lemma.
pub fn Model.total_recheck_seconds(self) -> Int {
  @entries.sum(entry => @recheck_seconds(entry.file))
}

fn Model.finish_seconds(self, file: Str) -> Int {
  @seconds(file) + (@imports(file).keys().map(other => @finish_seconds(other)).max() else 0)
}

pub fn Model.chain_seconds(self) -> Int { @files().map(file => @finish_seconds(file)).max() else 0 }

pub data BetterHome { total_seconds: Int, name: Text, file: Text, helpers: List<Text> }

// The other files that hold something that it uses directly, or that uses it directly.
fn Model.nearby(self, name: Str) -> List<Text> {
  own = @entry(name)
  @files().filter(
    file => file != own.file and @entries.any(other => {
      other.file == file and (own.needs.has(other.name) or other.needs.has(name))
    })
  )
}

pub fn Model.better_homes(self, name: Str) -> List<BetterHome> {
  if @entry(name).is_pinned { return [] }
  now = @total_recheck_seconds()
  var homes = List<BetterHome>()
  for file in @nearby(name) {
    var highlighted: BetterHome? = none
    for helpers in @choices([name], file) {
      after = @with_moved(helpers + [name], file)
      if after.has_circle() { continue }
      total_seconds = after.total_recheck_seconds()
      if highlighted is some(earlier) and earlier.total_seconds <= total_seconds { continue }
      highlighted = BetterHome { total_seconds, name, file, helpers }
    }

    if highlighted is some(home) and home.total_seconds < now { homes.push(home) }
  }

  homes
}

pub fn best_ten(homes: [BetterHome]) -> List<BetterHome> {
  homes
    .sorted_by(home => (home.total_seconds, home.helpers.size, home.name[..], home.file[..]))
    .first_items(10)
}

// A move of one or two lemmas, to a file that may be new.
pub data Step { lemma: u8, companion: u8?, file: Small }

pub fn Step.names(self, model: Model) -> List<Text> {
  var picked: List<u8> = [@lemma]
  if @companion is some(companion) { picked.push(companion) }
  Set.of(picked.map(pick => model.entries[pick % model.entries.size].name)).keys()
}

pub fn Step.destination(self) -> Text { "F{@file}" }

// One move of a list: some results, and the file that they go to.
pub data Listed { names: List<Text>, file: Text }

// What comes of following a list. It stops at a move that makes a circle, which is `circle_at`.
pub data Followed { model: Model, made: List<Listed>, circle_at: Int? = none }

// Follows the list from this library, as if the move at `struck` weren't in it.
pub fn Model.follow_without(self, list: [Listed], struck: Int) -> Followed {
  var model = copy self, made = List<Listed>()
  for at, move in list {
    names = move.names.filter(name => model.entry(name).file != move.file)
    if at == struck or names.is_empty() { continue }
    model = model.with_moved(names, move.file)
    if model.has_circle() { return Followed { model, made, circle_at: at } }
    made.push(Listed { names, file: move.file })
  }

  Followed { model, made }
}

// Up to 8 moves that can be made in order, with or without their helpers. They often move a result
// again, to a file that it has been in or to one of a few new ones.
pub fn Model.draw_list(self, edit rng: Rng) -> List<Listed> {
  var model = copy self, list = List<Listed>()
  files = @files() + ["New1", "New2", "New3"]
  for _ in 0..16 {
    moved = list.flat_map(move => copy move.names)
    names = if not moved.is_empty() and rng.chance(0.5) {
      moved
    } else {
      @entries.map(each => each.name)
    }

    name = names[rng.below(names.size)]
    file = if rng.chance(0.3) { @entry(name).file } else { files[rng.below(files.size)] }
    if list.size == 8 or model.entry(name).file == file { continue }
    helpers = if rng.chance(0.5) { model.helpers([name], file) } else { List<Text>() }
    after = model.with_moved(helpers + [name], file)
    if after.has_circle() { continue }
    list.push(Listed { names: helpers + [name], file })
    model = after
  }

  list
}
