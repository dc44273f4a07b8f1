// Writes the list of moves, for a maintainer to follow, and reads it back to carry on from.
import ./layout { Layout }
import ./library { LemmaId }
import ./lines { Line, Mistake, Section }
import ./pins { Pins }
import ./plan { Move, Plan }

const preamble = "# Make these moves in order. Saving again replaces any comments that you add."

const pins_heading = "pinned"

// A line of the list. If it's part of a move, `move` is that move's position in the plan.
pub data ListLine { text: Text, move: Size? = none }

pub fn write(plan: Plan, pins: Pins) -> Text {
  var text = ""
  for line in list_lines(plan, pins) { text.add("{line.text}\n") }
  text
}

// The pins come last, since a lemma may have been moved before it was pinned.
pub fn list_lines(plan: Plan, pins: Pins) -> List<ListLine> {
  var listed: List<ListLine> = [ListLine { text: preamble }]
  for at, move in plan.moves {
    add_section(edit listed, move_lines(move.value, plan.layout), at)
  }

  if not pins.is_empty() { add_section(edit listed, pin_lines(pins, plan.layout), none) }
  listed
}

fn add_section(edit listed: List<ListLine>, take texts: List<Text>, move: Size?) {
  listed.push(ListLine { text: "" })
  for text in take texts { listed.push(ListLine { text, move }) }
}

fn pin_lines(pins: Pins, layout: Layout) -> List<Text> {
  var texts: List<Text> = [pins_heading]
  for id in pins.list() {
    texts.push("  {layout.lemma(id).name}  # in {layout.home_name(id)}")
  }

  texts
}

// All but the names of the lemmas and their files is in comments, as reading works it out again.
fn move_lines(move: Move, layout: Layout) -> List<Text> {
  note = if move.makes_file { "  # a new file" } else { "" }
  var texts: List<Text> = ["move to {move.destination}{note}"]
  for placement in move.placements {
    name = layout.lemma(placement.lemma).name
    texts.push("  {name} from {layout.file_names[placement.from]}  # {placement.position(layout)}")
  }

  for dropped in move.dropped_imports { texts.push("  # drop: {dropped.describe(layout)}") }
  for added in move.added_imports { texts.push("  # add: {added.describe(layout)}") }
  texts
}

// Makes the moves and the pins in `text`, from the layout that the library was loaded with. It
// fails with a Mistake at the first that can't be made, or if a save would lose something else
// that's there.
pub fn replay(text: Str, start: Layout) -> (Plan, Pins) {
  var ids = Map<Text, LemmaId>()
  for id, lemma in start.library.lemmas { ids[lemma.name] = id }

  var replayed = Plan.new(start), pins = Pins.new()
  for section in lines.sections(text) {
    if section.heading.words == [pins_heading] {
      for line in items_of(section) { pins.add(read_pin(line, ids)) }
    } else {
      replayed = replay_move(section, replayed, pins, ids)
    }
  }

  check_comments(text)
  (replayed, pins)
}

// The preamble warns that the comments below it are replaced. Any others are somebody's notes, and
// a file of headings in Markdown would even pass for an empty list.
fn check_comments(text: Str) {
  written = text.lines()
  unwarned = written[..(written.find(preamble) else written.size)]
  if unwarned.find_where(line => line.words().any(word => lines.starts_comment(word))) is some(at) {
    fail Mistake {
      line_number: at + 1,
      reason: "saving would replace this comment, so remove it or choose another file",
    }
  }
}

fn replay_move(section: Section, before: Plan, pins: Pins, ids: Map<Text, LemmaId>) -> Plan {
  heading = section.heading
  ["move", "to", destination] = heading.words else fail heading.mistake("expected `move to FILE`")
  lemmas = items_of(section).map(line => read_item(line, before.layout, pins, ids, destination))
  before.with_move(lemmas, destination) catch circle {
    fail heading.mistake("files would import each other:{circle}")
  }
}

fn items_of(section: Section) -> [Line] {
  if section.items.is_empty() {
    fail section.heading.mistake("no results are listed below it")
  }

  section.items
}

fn read_pin(line: Line, ids: Map<Text, LemmaId>) -> LemmaId {
  [name] = line.words else fail line.mistake("expected a result's name alone")
  find_lemma(line, name, ids)
}

fn find_lemma(line: Line, name: Str, ids: Map<Text, LemmaId>) -> LemmaId {
  ids.get(name) else fail line.mistake("the library has no result named {name}")
}

fn read_item(
  line: Line,
  layout: Layout,
  pins: Pins,
  ids: Map<Text, LemmaId>,
  destination: Str,
) -> LemmaId {
  [name, "from", source] = line.words else fail line.mistake("expected `RESULT from FILE`")
  id = find_lemma(line, name, ids)
  if pins.has(id) { fail line.mistake("{name} is pinned above this line") }
  home = layout.home_name(id)
  if home == destination { fail line.mistake("{name} is already in {destination}") }
  if home != source {
    fail line.mistake("{name} is in {home}, and not in {source}")
  }

  id
}
