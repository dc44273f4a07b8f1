// The search for a file or a lemma by part of its name.
import text_search
import ./layout { Layout }
import ./outline { Row }

// The matches are kept, as finding them reads every name in the library.
pub type Finder {
  pub readonly typed: Text = "",
  pub readonly matches: Frozen<List<Row>> = Frozen.of([]),
  pub position: Size = 0,
}

pub fn Finder.new() -> Finder { Finder {} }

// An exact match comes first, and then the shortest names, as they're the nearest to what's typed.
pub fn Finder.of(typed: Str, layout: Layout) -> Finder {
  query = typed.trim()
  if query.is_empty() { return Finder { typed } }
  var found = List<Row>()
  for file, name in layout.file_names {
    if text_search.contains(name, query) { found.push(:file(file)) }
  }

  for id, lemma in layout.library.lemmas {
    if text_search.contains(lemma.name, query) { found.push(:lemma(id)) }
  }

  found.sort_by_int(row => if row.name(layout) == query { 0 } else { row.name(layout).size })
  Finder { typed, matches: Frozen.of(found) }
}
