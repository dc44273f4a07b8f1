// Makes the program's values from the texts and names that tests have.
import ./layout { Layout }
import ./library { LemmaId }
import ./library_file
import ./model { Listed }
import ./offers { MeasuredPlan }
import ./pins { Pins }
import ./plan { Plan }

// The library as it's loaded, before any move.
pub fn loaded(library: Str) -> MeasuredPlan {
  MeasuredPlan.of(Plan.new(library_file.parse(library) catch mistake { panic("{mistake}") }))
}

pub fn id_of(name: Str, layout: Layout) -> LemmaId {
  layout.library.lemmas.find_where(lemma => lemma.name == name) else panic("no {name}")
}

pub fn ids_of(names: [Text], layout: Layout) -> List<LemmaId> {
  names.map(name => id_of(name, layout))
}

pub fn pins_of(names: [Text], layout: Layout) -> Pins {
  var pins = Pins.new()
  for id in ids_of(names, layout) { pins.add(id) }
  pins
}

pub fn plan_of(list: [Listed], start: Layout) -> Plan {
  var made = Plan.new(start)
  for move in list {
    made = made.with_move(ids_of(move.names, start), move.file) catch circle { panic("{circle}") }
  }

  made
}
