// A slow, plain version of the spec's rules, and small generated libraries to try them on. It calls
// none of the program's code.

pub type Small = Int where 0 <= it < 6

// Libraries are made from these. `needs` says how far back each lemma that it uses is.
pub data Sketch { starts_file: Bool, seconds: Small, needs: List<Small> }

pub data Entry { name: Text, file: Text, seconds: Int, needs: List<Text> }

pub data Model { entries: List<Entry> }

const max_entries = 14

// Later files use earlier ones, so the library has no circle. It has at least one lemma.
pub fn Model.of(sketches: [Sketch]) -> Model {
  var entries: List<Entry> = [Entry { name: "r0", file: "F0", seconds: 1, needs: [] }], file = 0
  for sketch in sketches.first_items(max_entries - 1) {
    if sketch.starts_file { file += 1 }
    id = entries.size
    needs = sketch.needs.first_items(3).map(back => "r{id - 1 - back % id}")
    entries.push(Entry { name: "r{id}", file: "F{file}", seconds: sketch.seconds, needs })
  }

  Model { entries }
}

// The library's file. Everything is listed backward, so the reader has to put it in order.
pub fn Model.text(self) -> Text {
  var text = ""
  for file in @files().reversed() {
    text.add("{file}\n")
    for entry in @entries.filter(each => each.file == file).reversed() {
      text.add("  {entry.name} {entry.seconds} {entry.needs.join(" ")}\n")
    }
  }

  text
}

pub fn Model.files(self) -> List<Text> { Set.of(@entries.map(entry => entry.file)).keys() }

pub fn Model.entry(self, name: Str) -> Entry {
  @entries.first_where(entry => entry.name == name) else panic("no entry is named {name}")
}

pub fn Model.with_moved(self, names: [Text], file: Str) -> Model {
  Model {
    entries: @entries.map(entry => if names.has(entry.name) {
      Entry { ..entry, file }
    } else {
      entry
    }),
  }
}

pub fn Model.imports(self, file: Str) -> Set<Text> {
  var imported = Set<Text>()
  for entry in @entries.filter(each => each.file == file) {
    imported.extend(entry.needs.map(used => @entry(used).file).filter(other => other != file))
  }

  imported
}

// The files that `file` imports, directly or not.
pub fn Model.upstream(self, file: Str) -> Set<Text> {
  var found = @imports(file), done = 0
  while done < found.size {
    found.add_all(@imports(found.keys()[done]))
    done += 1
  }

  found
}

pub fn Model.has_circle(self) -> Bool { @files().any(file => @upstream(file).has(file)) }

pub fn Model.affected(self, file: Str) -> List<Text> {
  @files().filter(other => @upstream(other).has(file))
}

pub fn Model.seconds(self, file: Str) -> Int {
  @entries.filter(entry => entry.file == file).sum(entry => entry.seconds)
}

pub fn Model.recheck_seconds(self, file: Str) -> Int {
  @seconds(file) + @affected(file).sum(other => @seconds(other))
}

// The time to recheck after one edit to each lemma.
pub fn Model.total_recheck_seconds(self) -> Int {
  @entries.sum(entry => @recheck_seconds(entry.file))
}

fn Model.finish_seconds(self, file: Str) -> Int {
  @seconds(file) + (@imports(file).keys().map(other => @finish_seconds(other)).max() else 0)
}

pub fn Model.chain_seconds(self) -> Int { @files().map(file => @finish_seconds(file)).max() else 0 }

// A move of one or two lemmas, to a file that may be new.
pub data Step { lemma: u8, companion: u8?, file: Small }

pub fn Step.names(self, model: Model) -> List<Text> {
  var picked: List<u8> = [@lemma]
  if @companion is some(companion) { picked.push(companion) }
  Set.of(picked.map(pick => model.entries[pick % model.entries.size].name)).keys()
}

pub fn Step.destination(self) -> Text { "F{@file}" }
