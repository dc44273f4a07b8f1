// The rows of the outline: the files by name, and below each open one, its lemmas.
import ./imports { FileId }
import ./layout { Layout }
import ./library { LemmaId }

pub type Row = file(FileId) | lemma(LemmaId)

pub fn Row.home(self, layout: Layout) -> FileId {
  match self {
    :file(file) => file
    :lemma(id) => layout.homes[id]
  }
}

pub fn Row.lemmas(self, layout: Layout) -> List<LemmaId> {
  match self {
    :file(file) => layout.contents[file]
    :lemma(id) => [id]
  }
}

pub fn Row.name(self, layout: Layout) -> Str {
  match self {
    :file(file) => layout.file_names[file]
    :lemma(id) => layout.lemma(id).name
  }
}

// `rows` is frozen because the screen's state is copied for every key.
pub type Outline {
  open_files: Set<FileId> = Set(),
  pub readonly rows: Frozen<List<Row>> = Frozen.of([]),
  pub position: Size = 0,
}

pub fn Outline.new(layout: Layout) -> Outline {
  var outline = Outline {}
  outline.list_rows(layout)
  outline
}

pub fn Outline.selected(self) -> Row { @rows.value[@position] }

pub fn Outline.is_open(self, file: FileId) -> Bool { @open_files.has(file) }

// Selects a row, and opens its file if it's a lemma's. Call it whenever the layout has changed.
pub fn Outline.go_to(edit self, layout: Layout, row: Row) {
  if row is :lemma(id) { @open_files.add(layout.homes[id]) }
  @list_rows(layout)
  @position = @rows.value.find(row) else panic("every file has a row, and so has an open lemma")
}

// Keeps the same files open when their ids change. Call `go_to` next.
pub fn Outline.renumber_files(edit self, before: Layout, after: Layout) {
  // An undo leaves the id of the file that it removes.
  existing = @open_files.keys().filter(file => file < before.file_names.size)
  @open_files = Set.of(existing.filter_map(file => after.same_file(file, before)))
}

pub fn Outline.open(edit self, layout: Layout) {
  @open_files.add(@selected().home(layout))
  @go_to(layout, @selected())
}

pub fn Outline.close(edit self, layout: Layout) {
  file = @selected().home(layout)
  _ = @open_files.swap_remove(file)
  @go_to(layout, :file(file))
}

pub fn Outline.toggle(edit self, layout: Layout) {
  if @is_open(@selected().home(layout)) { @close(layout) } else { @open(layout) }
}

fn Outline.list_rows(edit self, layout: Layout) {
  var rows = List<Row>()
  for file in layout.files_by_name() {
    rows.push(:file(file))
    if @is_open(file) { rows.append(layout.contents[file].map(id => Row.lemma(id))) }
  }

  @rows = Frozen.of(rows)
}
