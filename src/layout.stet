// Which file each lemma lives in, and the imports that follow from that.
import ./dag { Dag }
import ./imports { FileId, calls_for_import }
import ./library { Lemma, LemmaId, Library }

pub type Layout {
  pub readonly library: Frozen<Library>,
  pub readonly file_names: List<Text>,
  // Each lemma's file.
  pub readonly homes: List<FileId>,
  // Each file's lemmas, from top to bottom.
  pub readonly contents: List<List<LemmaId>>,
  // An edge leads from a file to one that it imports.
  pub readonly imports: Dag,
}
  claim @homes.size == @library.lemmas.size
  claim @contents.size == @file_names.size and @imports.edges.size == @file_names.size
  claim are_contents(@contents, @homes, @homes.size)
  claim every importer, imported in @imports.edges {
    every file: FileId {
      imported.has(file) == calls_for_import(@library.lemmas, @homes, @homes.size, importer, file)
    }
  }

// Whether each of the first `count` lemmas is listed in its home and nowhere else, in order of id.
pub spec fn are_contents(contents: [List<LemmaId>], homes: [FileId], count: Int) -> Bool {
  count <= homes.size
    and (every id in 0..count { homes[id] < contents.size and contents[homes[id]].has(id) })
    and every file, ids in contents {
      (every id in ids { id < count and homes[id] == file }) and every later in 0..ids.size {
        every at in 0..later { ids[at] < ids[later] }
      }
    }
}

// Fails with a Circle if the files would import each other.
pub fn Layout.new(
  take library: Frozen<Library>,
  take file_names: List<Text>,
  take homes: List<FileId>,
) -> Layout {
  require homes.size == library.lemmas.size
  claim if succeeds {
    result.homes == old homes and result.file_names == old file_names
  }

  claim if succeeds { result.library == old library }

  derived = imports.derive(library.lemmas, homes, file_names)
  contents = group_by_home(homes, file_names.size)
  Layout { library, file_names, homes, contents, imports: derived }
}

pub fn group_by_home(homes: [FileId], file_count: Size) -> List<List<LemmaId>> {
  claim result.size == file_count and are_contents(result, homes, homes.size)

  var contents = List.filled(file_count, List<LemmaId>())
  for id, home in homes { contents[home].push(id) }

  contents
}

pub fn Layout.lemma(self, id: LemmaId) -> read Lemma { @library.lemmas[id] }

// Names some lemmas by the last of them, which is the one that the others help.
pub fn Layout.describe(self, ids: [LemmaId]) -> Text {
  name = @lemma(ids[ids.size - 1]).name
  if ids.size == 1 { name } else { "{name} and {(ids.size - 1).with_noun("other", "others")}" }
}

pub fn Layout.find_file(self, name: Str) -> FileId? { @file_names.find_where(each => each == name) }

pub fn Layout.files_by_name(self) -> List<FileId> {
  List.filled_by(@file_names.size, file => FileId(file)).sorted_by(file => @file_names[file][..])
}

// Returns the lemmas of `imported` that `importer` uses, from top to bottom.
pub fn Layout.used_from(self, importer: FileId, imported: FileId) -> List<LemmaId> {
  var found = Set<LemmaId>()
  for id in @contents[importer] {
    found.extend(@lemma(id).needs.filter(used => @homes[used] == imported))
  }

  found.keys().sorted()
}

// Returns the layout with these lemmas in `destination`, which is a new file if none has that name.
// It fails with a Circle if the files would import each other.
pub fn Layout.with_moved(self, moved: [LemmaId], destination: Str) -> Layout {
  claim if succeeds { result.library == @library }
  claim if succeeds {
    every id, home in result.homes {
      result.file_names[home] == if moved.has(id) { destination } else { @file_names[@homes[id]] }
    }
  }

  var file_names = copy @file_names, homes = copy @homes
  target = @find_file(destination) else file_names.size
  if target == file_names.size { file_names.push(destination) }
  for id in moved { homes[id] = target }
  Layout.new(@library, file_names, homes)
}

// Whatever a lemma uses has been checked by then: it's higher up in the same file, or in a file
// that this one imports.
pub proof fn uses_are_in_scope(layout: Layout, file: FileId, at: Size, used: LemmaId) {
  require file < layout.contents.size and at < layout.contents[file].size
  require layout.library.lemmas[layout.contents[file][at]].needs.has(used)
  claim if layout.homes[used] == file {
    layout.contents[file][..at].has(used)
  } else {
    layout.imports.edges[file].has(layout.homes[used])
  }
}
