// Reads a library. A heading names a file, and each line below it has a result's name, the seconds
// that it takes to check, and the results that it uses.
import ./dag { Dag }
import ./imports { FileId }
import ./layout { Layout }
import ./library { Lemma, LemmaId, Library, Micros }
import ./lines { Line, Mistake, Section }

// The library as it was written. Its ids count the results from the top of the text.
type Listing { file_names: List<Text>, lemmas: List<Lemma>, homes: List<FileId> }
  claim @file_names.all_distinct(name => name)

pub fn parse(text: Str) -> Layout {
  listing = read_listing(lines.sections(text))
  if listing.lemmas.is_empty() {
    fail Mistake { line_number: none, reason: "it has no results" }
  }

  listing.renumbered(listing.checking_order()) catch imports.Circle(circle) {
    fail Mistake { line_number: none, reason: "its files import each other:{circle}" }
  }
}

fn read_listing(sections: [Section]) -> Listing {
  ids = number_lemmas(sections)
  var listing = Listing { file_names: read_file_names(sections), lemmas: [], homes: [] }
  var total_time = 0
  for file, section in sections {
    for line in section.items {
      lemma = read_lemma(line, ids)

      // Every time that the program shows is part of this total, so none of them can overflow.
      total_time = total_time.checked_add(lemma.time)
        else fail line.mistake("the times add up to more than 292,000 years")
      listing.lemmas.push(lemma)
      listing.homes.push(file)
    }
  }

  listing
}

fn read_file_names(sections: [Section]) -> List<Text> {
  var names = Set<Text>()
  for section in sections {
    [name] = section.heading.words
      else fail section.heading.mistake("expected a file's name alone, or an indented result")
    if not names.add(name) {
      fail section.heading.mistake("the file {name} is listed twice")
    }
  }

  names.keys()
}

fn number_lemmas(sections: [Section]) -> Map<Text, LemmaId> {
  var ids = Map<Text, LemmaId>()
  for section in sections {
    for line in section.items {
      name = line.words[0]
      if ids.has(name) { fail line.mistake("the result {name} is listed twice") }
      ids[name] = ids.size
    }
  }

  ids
}

fn read_lemma(line: Line, ids: Map<Text, LemmaId>) -> Lemma {
  [name, seconds, ..] = line.words else fail line.mistake("expected a name, and then seconds")
  time = parse_seconds(seconds) else fail line.mistake("{seconds} isn't a number of seconds")
  var needs = Set<LemmaId>()
  for used in line.words[2..] {
    // A recursive definition uses itself, and that doesn't affect where it can live.
    if used == name { continue }
    needs.add(ids.get(used) else fail line.mistake("{name} uses {used}, which isn't listed"))
  }

  Lemma { name, time, needs: needs.keys() }
}

fn parse_seconds(word: Str) -> Micros? {
  seconds = try word.to_float()
  if seconds < 0.0 { return none }
  Micros.of(try (seconds * 1e6).round().to_int())
}

// Returns the lemmas, each after all that it uses. A file's lemmas stay in the order that they were
// listed in, unless one was listed above something that it uses.
fn Listing.checking_order(self) -> List<LemmaId> {
  local_needs = List.filled_by(@lemmas.size, id => {
    @lemmas[id].needs.filter(used => @homes[used] == @homes[id])
  })

  within_files = Dag.of(local_needs) catch cycle {
    names = (cycle.nodes + [cycle.nodes[0]]).map(id => @lemmas[id].name).join(" uses ")
    fail Mistake { line_number: none, reason: "its results use each other: {names}" }
  }

  files = imports.derive(@lemmas, @homes, @file_names)
  within_files.order.sorted_by(id => files.ranks[@homes[id]])
}

// Returns the layout in which each lemma's id is its position in `order`.
fn Listing.renumbered(self, order: [LemmaId]) -> Layout {
  var new_ids = List<LemmaId>.filled(order.size, 0)
  for new_id, id in order { new_ids[id] = new_id }
  lemmas =
    order.map(id => Lemma { ..@lemmas[id], needs: @lemmas[id].needs.map(used => new_ids[used]) })
  Layout.new(Frozen.of(Library.new(lemmas)), @file_names, order.map(id => @homes[id]))
}
