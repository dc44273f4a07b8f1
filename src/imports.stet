// Derives which files import which, from where the lemmas live.
import bitset { BitSet }
import ./dag { Dag }
import ./library { Lemma, LemmaId }
import ./sorting { Cycle }

// A position in the list of a layout's files.
pub type FileId = Size

// One lemma's use of another.
pub data Use { user: LemmaId, used: LemmaId }

// An import, with one of the uses that call for it.
pub data Link { importer: Text, imported: Text, user: Text, used: Text }

// Each link's imported file is the next one's importer, and the last leads back to the first.
pub data Circle { links: List<Link> }

pub Link is Shown {
  fn text(self) -> Text { "{@importer} imports {@imported}, as {@user} uses {@used}" }
}

// Each link goes on a new, indented line.
pub Circle is Shown {
  fn text(self) -> Text { @links.map(link => "\n  {link}").join("") }
}

// Whether one of the first `count` lemmas is in `importer` and uses one in another file,
// `imported`.
pub spec fn calls_for_import(
  lemmas: [Lemma],
  homes: [FileId],
  count: Int,
  importer: Int,
  imported: Int,
) -> Bool {
  importer != imported and any id in 0..count {
    homes.get(id) == importer
      and lemmas.get(id) is some(lemma)
      and any used in lemma.needs { homes.get(used) == imported }
  }
}

// `homes` has each lemma's file. It fails with a Circle if the files would import each other.
pub fn derive(lemmas: [Lemma], homes: [FileId], file_names: [Text]) -> Dag {
  claim if succeeds { result.edges.size == file_names.size }
  claim if succeeds {
    every importer, imported in result.edges {
      every file: FileId {
        imported.has(file) == calls_for_import(lemmas, homes, lemmas.size, importer, file)
      }
    }
  }

  var sets = List.filled(file_names.size, BitSet.new())
  for id, lemma in lemmas {
    invariant every importer, set in sets {
      every file: FileId {
        set.has(file) == calls_for_import(lemmas, homes, id, importer, file)
      }
    }

    add_imports(edit sets[homes[id]], lemma, homes[id], homes)
  }

  Dag.of(sets.map(set => set.list())) catch cycle { fail explain(cycle, lemmas, homes, file_names) }
}

fn add_imports(edit imported: BitSet, lemma: Lemma, home: FileId, homes: [FileId]) {
  claim every file: FileId {
    imported.has(file)
      == ((old imported).has(file)
        or (file != home and any used in lemma.needs { homes.get(used) == file }))
  }

  for used in lemma.needs {
    if homes[used] != home { imported.add(homes[used]) }
  }
}

fn explain(cycle: Cycle, lemmas: [Lemma], homes: [FileId], file_names: [Text]) -> Circle {
  var links = List<Link>()
  for at, importer in cycle.nodes {
    imported = cycle.nodes[(at + 1) % cycle.nodes.size]
    reason = first_use(lemmas, homes, importer, imported) else panic("each import has a reason")
    links.push(Link {
      importer: file_names[importer],
      imported: file_names[imported],
      user: lemmas[reason.user].name,
      used: lemmas[reason.used].name,
    })
  }

  Circle { links }
}

fn first_use(lemmas: [Lemma], homes: [FileId], importer: FileId, imported: FileId) -> Use? {
  for user, lemma in lemmas {
    if homes[user] != importer { continue }
    if lemma.needs.first_where(id => homes[id] == imported) is some(used) {
      return Use { user, used }
    }
  }

  none
}
