// Which file each lemma lives in, and the imports that follow from that.
import ./dag { Dag }
import ./imports { Circle, FileId, calls_for_import, home_names }
import ./library { Lemma, LemmaId, Library }

pub type Layout {
  pub readonly library: Frozen<Library>,
  pub readonly file_names: List<Text>,
  // Each lemma's file.
  pub readonly homes: List<FileId>,
  // Each file's lemmas, from top to bottom.
  pub readonly contents: List<List<LemmaId>>,
  // An edge leads from a file to one that it imports.
  pub readonly imports: Dag,
}
  // So a claim that speaks of a file by its name speaks of just one.
  claim @file_names.all_distinct(name => name)
  claim @homes.size == @library.lemmas.size
  claim @contents.size == @file_names.size and @imports.edges.size == @file_names.size
  claim are_contents(@contents, @homes, @homes.size)
  claim every importer, imported in @imports.edges {
    every file: FileId {
      imported.has(file) == calls_for_import(@library.lemmas, @homes, @homes.size, importer, file)
    }
  }
  // So two layouts are equal if they have the same library, files and homes.
  claim @contents == group_by_home(@homes, @file_names.size)
  claim @imports == imports.derive(@library.lemmas, @homes, @file_names)

// Whether each of the first `count` lemmas is listed in its home and nowhere else, in order of id.
pub spec fn are_contents(contents: [List<LemmaId>], homes: [FileId], count: Int) -> Bool {
  count <= homes.size
    and (every id in 0..count { homes[id] < contents.size and contents[homes[id]].has(id) })
    and every file, ids in contents {
      (every id in ids { id < count and homes[id] == file }) and every later in 0..ids.size {
        every at in 0..later { ids[at] < ids[later] }
      }
    }
}

// Fails with a Circle if the files would import each other.
pub fn Layout.new(
  take library: Frozen<Library>,
  take file_names: List<Text>,
  take homes: List<FileId>,
) -> Layout {
  require homes.size == library.lemmas.size
  proved require file_names.all_distinct(name => name)
  claim if succeeds {
    result.homes == old homes and result.file_names == old file_names
  }

  claim if succeeds { result.library == old library }
  claim if fails Circle(circle) {
    circle.is_real(old library.lemmas, home_names(old homes, old file_names))
  }

  derived = imports.derive(library.lemmas, homes, file_names)
  contents = group_by_home(homes, file_names.size)
  Layout { library, file_names, homes, contents, imports: derived }
}

pub fn group_by_home(homes: [FileId], file_count: Size) -> List<List<LemmaId>> {
  claim result.size == file_count and are_contents(result, homes, homes.size)

  var contents = List.filled(file_count, List<LemmaId>())
  for id, home in homes { contents[home].push(id) }

  contents
}

pub fn Layout.lemma(self, id: LemmaId) -> read Lemma { @library.lemmas[id] }

// Names some lemmas by the last of them, which is the one that the others help.
pub fn Layout.describe(self, ids: [LemmaId]) -> Text {
  name = @lemma(ids[ids.size - 1]).name
  if ids.size == 1 { name } else { "{name} and {(ids.size - 1).with_noun("other", "others")}" }
}

pub fn Layout.find_file(self, name: Str) -> FileId? { @file_names.find_where(each => each == name) }

// Returns the file whose name `file` has in `other`. Most have the same id in both.
pub fn Layout.same_file(self, file: FileId, other: Layout) -> FileId? {
  claim every id, name in @file_names { (result == id) == (name == other.file_names[file]) }

  name = other.file_names[file]
  if @file_names.get(file) == name { file } else { @find_file(name) }
}

pub fn Layout.home_name(self, id: LemmaId) -> Str { @file_names[@homes[id]] }

pub fn Layout.files_by_name(self) -> List<FileId> {
  List.filled_by(@file_names.size, file => FileId(file)).sorted_by(file => @file_names[file][..])
}

// Returns the lemmas of `imported` that `importer` uses, from top to bottom.
pub fn Layout.used_from(self, importer: FileId, imported: FileId) -> List<LemmaId> {
  var found = Set<LemmaId>()
  for id in @contents[importer] {
    found.extend(@lemma(id).needs.filter(used => @homes[used] == imported))
  }

  found.keys().sorted()
}

// The name of each lemma's file.
pub spec fn Layout.home_names(self) -> [Text] { home_names(@homes, @file_names) }

// What those names would be with these lemmas in `destination`.
pub spec fn Layout.home_names_after(self, moved: [LemmaId], destination: Text) -> [Text] {
  range_list(0, @homes.size)
    .map(id => if moved.has(id) { destination } else { @file_names[@homes[id]] })
}

// Returns the layout with these lemmas in `destination`, which is a new file if none has that name.
// It fails with a Circle if the files would import each other.
pub fn Layout.with_moved(self, moved: [LemmaId], destination: Str) -> Layout {
  claim if succeeds { result.library == @library }
  claim if succeeds {
    every id, home in result.homes {
      result.file_names[home] == if moved.has(id) { destination } else { @file_names[@homes[id]] }
    }
  }

  // No file is lost or renamed, even if it's left empty.
  claim if succeeds {
    result.file_names
      == if @file_names.has(destination) { @file_names } else { @file_names + [destination] }
  }

  claim if fails Circle(circle) {
    circle.is_real(@library.lemmas, @home_names_after(moved, destination))
  }

  var file_names = copy @file_names, homes = copy @homes
  target = @find_file(destination) else file_names.size
  if target == file_names.size { file_names.push(destination) }
  for id in moved { homes[id] = target }
  prove home_names(homes, file_names) == @home_names_after(moved, destination)
  Layout.new(@library, file_names, homes)
}

// Whatever a lemma uses has been checked by then: it's higher up in the same file, or in a file
// that this one imports.
pub proof fn uses_are_in_scope(layout: Layout, file: FileId, at: Size, used: LemmaId) {
  require file < layout.contents.size and at < layout.contents[file].size
  require layout.library.lemmas[layout.contents[file][at]].needs.has(used)
  claim if layout.homes[used] == file {
    layout.contents[file][..at].has(used)
  } else {
    layout.imports.edges[file].has(layout.homes[used])
  }
}

// A real circle rules out every layout with those homes. So a move that's refused couldn't have
// been made in any way, and one that succeeds has no circle.
pub proof fn no_layout_has_a_circle(layout: Layout, circle: Circle) {
  claim not circle.is_real(layout.library.lemmas, layout.home_names())

  if circle.is_real(layout.library.lemmas, layout.home_names()) {
    // The file that's checked first would have to import one that's checked before it.
    if circle.links.find_min_by(link => layout.rank_of(link.importer)) is some(first) {
      imports_come_first(layout, circle.links[first])
      prove circle.links[first].imported
        == circle.links[imports.next_around(first, circle.links.size)].importer
    }
  }
}

pub spec fn Layout.rank_of(self, name: Text) -> Int {
  file = @file_names.find_where(each => each == name) else return 0
  @imports.ranks[file]
}

proof fn imports_come_first(layout: Layout, link: imports.Link) {
  require link.is_real(layout.library.lemmas, layout.home_names())
  claim layout.rank_of(link.imported) < layout.rank_of(link.importer)

  prove every user, lemma in layout.library.lemmas {
    every used in lemma.needs {
      if layout.homes[user] != layout.homes[used] {
        layout.imports.edges[layout.homes[user]].has(layout.homes[used])
      }
    }
  }
}
