// Reads a library. A heading names a file, and each line below it has a result's name, the seconds
// that it takes to check, and the results that it uses.
import ./dag { Dag }
import ./imports { FileId }
import ./layout { Layout }
import ./library { Lemma, LemmaId, Library, Micros }
import ./lines { Line, Mistake, Section }

// The library as it was written. Its ids count the results from the top of the text.
type Listing { file_names: List<Text>, lemmas: List<Lemma>, homes: List<FileId> }
  claim @file_names.all_distinct(name => name) and @lemmas.all_distinct(lemma => lemma.name)
  claim @homes.size == @lemmas.size

// A result's line, and the file that it's listed in.
data Entry { line: read Line, home: FileId }

pub fn parse(text: Str) -> Layout {
  claim if succeeds {
    are_headings(result.file_names, lines.sections(text))
      and are_listed(result.library.lemmas, result.homes, lines.sections(text))
  }

  sections = lines.sections(text)
  listing = read_listing(sections)
  if listing.lemmas.is_empty() {
    fail Mistake { line_number: none, reason: "it has no results" }
  }

  listing.renumbered(listing.checking_order(), proof_only(sections)) catch imports.Circle(circle) {
    fail Mistake { line_number: none, reason: "its files import each other:{circle}" }
  }
}

spec fn are_headings(file_names: [Text], sections: [Section]) -> Bool {
  file_names.size == sections.size and every file, section in sections {
    section.heading.words is [name] and name == file_names[file]
  }
}

// Whether each line gives a lemma of its section's file, and each lemma comes from such a line.
spec fn are_listed(lemmas: [Lemma], homes: [FileId], sections: [Section]) -> Bool {
  homes.size == lemmas.size
    and (every file, section in sections {
      every line in section.items {
        any id, lemma in lemmas { homes[id] == file and gives(line, lemma, lemmas) }
      }
    })
    and every id, lemma in lemmas {
      homes[id] < sections.size
        and any line in sections[homes[id]].items { gives(line, lemma, lemmas) }
    }
}

// Whether the line has this lemma's name and time, and then just what it uses.
spec fn gives(line: Line, lemma: Lemma, lemmas: [Lemma]) -> Bool {
  opaque

  line.words.size >= 2
    and line.words[0] == lemma.name
    and parse_seconds(line.words[1]) == lemma.time
    and (every used in lemma.needs {
      used < lemmas.size and line.words[2..].has(lemmas[used].name)
    })
    and every word in line.words[2..] {
      word == lemma.name or any used in lemma.needs { lemmas[used].name == word }
    }
}

fn read_listing(sections: [Section]) -> Listing {
  claim if succeeds { are_headings(result.file_names, sections) }
  claim if succeeds { are_listed(result.lemmas, result.homes, sections) }

  entries = list_entries(sections)
  ids = number_lemmas(entries)
  file_names = read_file_names(sections)
  lemmas = read_lemmas(entries, ids)
  Listing { file_names, lemmas, homes: entries.map(entry => entry.home) }
}

fn list_entries(sections: [Section]) -> List<Entry> {
  claim every entry in result {
    entry.home < sections.size and sections[entry.home].items.has(entry.line)
  }

  claim every file, section in sections {
    every line in section.items {
      any entry in result { entry.home == file and entry.line == line }
    }
  }

  var entries = List<Entry>()
  for home, section in sections {
    for line in section.items { entries.push(Entry { line, home }) }
  }

  entries
}

fn read_file_names(sections: [Section]) -> List<Text> {
  claim if succeeds {
    are_headings(result, sections) and result.all_distinct(name => name)
  }

  var names = Set<Text>()
  for file, section in sections {
    invariant are_headings(names.keys(), sections[..file])

    [name] = section.heading.words
      else fail section.heading.mistake("expected a file's name alone, or an indented result")
    if not names.add(name) {
      fail section.heading.mistake("the file {name} is listed twice")
    }
  }

  names.keys()
}

// Whether `ids` leads from each entry's name to its position, and has no other names.
spec fn are_numbered(entries: [Entry], ids: Map<Text, LemmaId>) -> Bool {
  (every id, entry in entries {
    entry.line.words.first() is some(name) and ids.get(name) == id
  }) and every name, id in ids { id < entries.size and entries[id].line.words[0] == name }
}

fn number_lemmas(entries: [Entry]) -> Map<Text, LemmaId> {
  claim if succeeds { are_numbered(entries, result) }

  var ids = Map<Text, LemmaId>()
  for id, entry in entries {
    name = entry.line.words[0]
    if ids.has(name) { fail entry.line.mistake("the result {name} is listed twice") }
    ids[name] = id
  }

  ids
}

fn read_lemmas(entries: [Entry], ids: Map<Text, LemmaId>) -> List<Lemma> {
  proved require are_numbered(entries, ids)
  claim if succeeds {
    result.size == entries.size and result.all_distinct(lemma => lemma.name)
  }

  claim if succeeds {
    every id, lemma in result { gives(entries[id].line, lemma, result) }
  }

  var lemmas = List<Lemma>(), total_time = 0
  for at, entry in entries {
    invariant lemmas.size == at
      and every id, lemma in lemmas { gives_by(ids, entries[id].line, lemma) }

    lemma = read_lemma(entry.line, ids)

    // Every time that the program shows is part of this total, so none of them can overflow.
    total_time = total_time.checked_add(lemma.time)
      else fail entry.line.mistake("the times add up to more than 292,000 years")
    lemmas.push(lemma)
  }

  lemmas
}

// The same as `gives`, while the lemmas that it uses are only known by their `ids`.
spec fn gives_by(ids: Map<Text, LemmaId>, line: Line, lemma: Lemma) -> Bool {
  line.words.size >= 2
    and line.words[0] == lemma.name
    and parse_seconds(line.words[1]) == lemma.time
    and (every used in lemma.needs {
      any word in line.words[2..] { ids.get(word) == used }
    })
    and every word in line.words[2..] {
      word == lemma.name or (ids.get(word) is some(used) and lemma.needs.has(used))
    }
}

fn read_lemma(line: Line, ids: Map<Text, LemmaId>) -> Lemma {
  claim if succeeds { gives_by(ids, line, result) }

  [name, seconds, ..] = line.words else fail line.mistake("expected a name, and then seconds")
  time = parse_seconds(seconds) else fail line.mistake("{seconds} isn't a number of seconds")
  var needs = Set<LemmaId>()
  for used in line.words[2..] {
    // A recursive definition uses itself, and that doesn't affect where it can live.
    if used == name { continue }
    needs.add(ids.get(used) else fail line.mistake("{name} uses {used}, which isn't listed"))
  }

  Lemma { name, time, needs: needs.keys() }
}

fn parse_seconds(word: Str) -> Micros? {
  seconds = try word.to_float()
  if seconds < 0.0 { return none }
  Micros.of(try (seconds * 1e6).round().to_int())
}

// Returns the lemmas, each after all that it uses. A file's lemmas stay in the order that they were
// listed in, unless one was listed above something that it uses.
fn Listing.checking_order(self) -> List<LemmaId> {
  claim if succeeds { lists_each_once(result, @lemmas.size) }

  local_needs = List.filled_by(@lemmas.size, id => {
    @lemmas[id].needs.filter(used => @homes[used] == @homes[id])
  })

  within_files = Dag.of(local_needs) catch cycle {
    names = (cycle.nodes + [cycle.nodes[0]]).map(id => @lemmas[id].name).join(" uses ")
    fail Mistake { line_number: none, reason: "its results use each other: {names}" }
  }

  files = imports.derive(@lemmas, @homes, @file_names)
  within_files.order.sorted_by(id => files.ranks[@homes[id]])
}

spec fn lists_each_once(order: [LemmaId], count: Int) -> Bool {
  order.size == count
    and order.all_distinct(id => id)
    and (every id in order { id < count })
    and every id in 0..count { order.has(id) }
}

// Returns the layout in which each lemma's id is its position in `order`.
fn Listing.renumbered(self, order: [LemmaId], sections: ProofOnly<[Section]>) -> Layout {
  proved require lists_each_once(order, @lemmas.size) and are_listed(@lemmas, @homes, sections)
  claim if succeeds { result.file_names == @file_names }
  claim if succeeds { are_listed(result.library.lemmas, result.homes, sections) }

  var new_ids = List<LemmaId>.filled(order.size, 0)
  for new_id, id in order {
    invariant every done in 0..new_id { new_ids[order[done]] == done }

    new_ids[id] = new_id
  }

  lemmas =
    order.map(id => Lemma { ..@lemmas[id], needs: @lemmas[id].needs.map(used => new_ids[used]) })
  homes = order.map(id => @homes[id])
  prove are_renumbered(lemmas, @lemmas, new_ids)
  prove every id, new_id in new_ids {
    every line in sections[@homes[id]].items {
      if gives(line, @lemmas[id], @lemmas) { gives(line, lemmas[new_id], lemmas) }
    }
  } by {
    renumbering_keeps_a_line(line, id, @lemmas, lemmas, new_ids)
  }

  Layout.new(Frozen.of(Library.new(lemmas)), @file_names, homes)
}

spec fn are_renumbered(after: [Lemma], before: [Lemma], new_ids: [LemmaId]) -> Bool {
  new_ids.size == before.size and every id, new_id in new_ids {
    after.get(new_id) is some(lemma)
      and lemma.name == before[id].name
      and lemma.time == before[id].time
      and lemma.needs.size == before[id].needs.size
      and every at, used in before[id].needs { new_ids.get(used) == lemma.needs[at] }
  }
}

proof fn renumbering_keeps_a_line(
  line: Line,
  id: LemmaId,
  before: [Lemma],
  after: [Lemma],
  new_ids: [LemmaId],
) {
  require are_renumbered(after, before, new_ids), id < before.size
  claim if gives(line, before[id], before) { gives(line, after[new_ids[id]], after) }
}
