// Derives which files import which, from where the lemmas live.
import bitset { BitSet }
import ./dag { Dag }
import ./library { Lemma, LemmaId }
import ./sorting { Cycle }

// A position in the list of a layout's files.
pub type FileId = Size

// One lemma's use of another.
pub data Use { user: LemmaId, used: LemmaId }

// An import, with one of the uses that call for it.
pub data Link { importer: Text, imported: Text, user: Text, used: Text }

// Each link's imported file is the next one's importer, and the last leads back to the first.
pub data Circle { links: List<Link> }

pub Link is Shown {
  fn text(self) -> Text { "{@importer} imports {@imported}, as {@user} uses {@used}" }
}

// Each link goes on a new, indented line.
pub Circle is Shown {
  fn text(self) -> Text { @links.map(link => "\n  {link}").join("") }
}

// Whether one of the first `count` lemmas is in `importer` and uses one in another file,
// `imported`.
pub spec fn calls_for_import(
  lemmas: [Lemma],
  homes: [FileId],
  count: Int,
  importer: Int,
  imported: Int,
) -> Bool {
  importer != imported and any id in 0..count {
    homes.get(id) == importer
      and lemmas.get(id) is some(lemma)
      and any used in lemma.needs { homes.get(used) == imported }
  }
}

// The name of each lemma's file.
pub spec fn home_names(homes: [FileId], file_names: [Text]) -> [Text] {
  homes.map(home => file_names.get(home) else "")
}

// Whether the two files differ, and each holds its lemma, and the one lemma does use the other.
pub spec fn Link.is_real(self, lemmas: [Lemma], homes: [Text]) -> Bool {
  @importer != @imported and any user, lemma in lemmas {
    lemma.name == @user and homes.get(user) == @importer and any used in lemma.needs {
      lemmas.get(used)?.name == @used and homes.get(used) == @imported
    }
  }
}

// Whether the files would import each other in this way, if the lemmas had these homes.
pub spec fn Circle.is_real(self, lemmas: [Lemma], homes: [Text]) -> Bool {
  not @links.is_empty() and every at, link in @links {
    link.is_real(lemmas, homes) and link.imported == @links[next_around(at, @links.size)].importer
  }
}

// The next position round a circle.
pub spec fn next_around(at: Int, size: Int) -> Int {
  if at + 1 < size { at + 1 } else { 0 }
}

// `homes` has each lemma's file. It fails with a Circle if the files would import each other.
pub fn derive(lemmas: [Lemma], homes: [FileId], file_names: [Text]) -> Dag {
  proved require file_names.all_distinct(name => name)
  claim if succeeds { result.edges.size == file_names.size }
  claim if succeeds {
    every importer, imported in result.edges {
      every file: FileId {
        imported.has(file) == calls_for_import(lemmas, homes, lemmas.size, importer, file)
      }
    }
  }

  claim if fails Circle(circle) { circle.is_real(lemmas, home_names(homes, file_names)) }

  var sets = List.filled(file_names.size, BitSet.new())
  for id, lemma in lemmas {
    invariant every importer, set in sets {
      every file: FileId {
        set.has(file) == calls_for_import(lemmas, homes, id, importer, file)
      }
    }

    add_imports(edit sets[homes[id]], lemma, homes[id], homes)
  }

  Dag.of(sets.map(set => set.list())) catch cycle { fail explain(cycle, lemmas, homes, file_names) }
}

fn add_imports(edit imported: BitSet, lemma: Lemma, home: FileId, homes: [FileId]) {
  claim every file: FileId {
    imported.has(file)
      == ((old imported).has(file)
        or (file != home and any used in lemma.needs { homes.get(used) == file }))
  }

  for used in lemma.needs {
    if homes[used] != home { imported.add(homes[used]) }
  }
}

fn explain(cycle: Cycle, lemmas: [Lemma], homes: [FileId], file_names: [Text]) -> Circle {
  proved require file_names.all_distinct(name => name) and not cycle.nodes.is_empty()
  proved require every at, importer in cycle.nodes {
    importer < file_names.size
      and calls_for_import(
        lemmas,
        homes,
        lemmas.size,
        importer,
        cycle.nodes[next_around(at, cycle.nodes.size)],
      )
  }

  claim result.is_real(lemmas, home_names(homes, file_names))

  var links = List<Link>()
  for at, importer in cycle.nodes {
    invariant links.size == at and every done, link in links {
      link.is_real(lemmas, home_names(homes, file_names))
        and link.importer == file_names[cycle.nodes[done]]
        and link.imported == file_names[cycle.nodes[next_around(done, cycle.nodes.size)]]
    }

    imported = cycle.nodes[(at + 1) % cycle.nodes.size]
    reason = first_use(lemmas, homes, importer, imported)
    links.push(Link {
      importer: file_names[importer],
      imported: file_names[imported],
      user: lemmas[reason.user].name,
      used: lemmas[reason.used].name,
    })
  }

  Circle { links }
}

fn first_use(lemmas: [Lemma], homes: [FileId], importer: FileId, imported: FileId) -> Use {
  proved require calls_for_import(lemmas, homes, lemmas.size, importer, imported)
  claim never panics
  claim homes.get(result.user) == importer and homes.get(result.used) == imported
  claim lemmas.get(result.user) is some(lemma) and lemma.needs.has(result.used)

  for user, lemma in lemmas {
    if homes.get(user) != importer { continue }
    if lemma.needs.first_where(id => homes.get(id) == imported) is some(used) {
      return Use { user, used }
    }
  }

  panic("each import has a reason")
}
