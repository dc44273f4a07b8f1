// The lines that explain a file or a lemma. A line's text is only worked out when it's drawn, as a
// basic lemma can have many thousands of users.
import extra/tui { Run, Style }
import ./costs { Costs }
import ./imports { FileId }
import ./layout { Layout }
import ./library { LemmaId }
import ./outline { Row }
import ./rows
import ./words

pub type Detail =
  | heading(Text)
  | row(Row)
  // An import, under the name of one of its two files.
  | link(shown: FileId, importer: FileId, imported: FileId)

pub fn of_row(row: Row, layout: Layout, costs: Costs) -> List<Detail> {
  match row {
    :file(file) => of_file(file, layout, costs)
    :lemma(id) => of_lemma(id, layout)
  }
}

fn of_file(file: FileId, layout: Layout, costs: Costs) -> List<Detail> {
  imported = layout.imports.edges[file]
  var direct = List<Detail>(), indirect = List<Detail>()
  for other in costs.affected[file].iter() {
    if layout.imports.edges[other].has(file) {
      direct.push(:link(other, other, file))
    } else {
      indirect.push(:row(:file(other)))
    }
  }

  section("Imports {words.files(imported.size)}", imported.map(other => :link(other, file, other)))
    + section("Imported by {words.files(direct.size)}", direct)
    + section("Affects {words.files(indirect.size)} indirectly", indirect)
}

fn of_lemma(id: LemmaId, layout: Layout) -> List<Detail> {
  needs = layout.lemma(id).needs
  var users = List<Detail>()
  for other, lemma in layout.library.lemmas {
    if lemma.needs.has(id) { users.push(:row(:lemma(other))) }
  }

  section("Uses {words.results(needs.size)}", needs.map(used => :row(:lemma(used))))
    + section("Used by {words.results(users.size)}", users)
}

fn section(title: Str, items: [Detail]) -> List<Detail> { [Detail.heading(title)] + items }

// The row of the outline that this line leads to. An import that's there for a single lemma leads
// to that lemma, since it's the one to move.
pub fn Detail.target(self, layout: Layout) -> Row? {
  match self {
    :heading(_) => none
    :row(row) => row
    :link(shown, importer, imported) => {
      if layout.used_from(importer, imported) is [only] { :lemma(only) } else { :file(shown) }
    }
  }
}

pub fn Detail.draw(self, layout: Layout, is_chosen: Bool) {
  rows.draw(@margin(), @runs(layout), is_chosen)
}

// How many lines it takes when it's chosen, in a list this wide.
pub fn Detail.height(self, layout: Layout, columns: Int) -> Size {
  tui.wrap(@runs(layout), max(columns - @margin().size, 1)).size
}

fn Detail.margin(self) -> Text {
  if self is :heading(_) { "" } else { "  " }
}

fn Detail.runs(self, layout: Layout) -> List<Run> {
  match self {
    :heading(title) => [Run { text: title, style: Style { bold: true } }]
    :row(:file(file)) => [Run { text: layout.file_names[file] }]
    :row(:lemma(id)) => {
      noted(layout.lemma(id).name, "in {layout.home_name(id)}", Style { dim: true })
    }
    :link(shown, importer, imported) => {
      used = layout.used_from(importer, imported)
      name = layout.file_names[shown]
      if used is [only] {
        noted(name, "only for {layout.lemma(only).name}", Style { color: :magenta })
      } else {
        noted(name, "for {words.results(used.size)}", Style { dim: true })
      }
    }
  }
}

fn noted(name: Str, note: Str, style: Style) -> List<Run> {
  [Run { text: "{name}  " }, Run { text: note, style }]
}
