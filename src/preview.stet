// Draws what would come of a move, for the dialogs that offer or strike one.
import extra/term_ui as ui
import extra/tui { Run, Style }
import ./figures
import ./imports { Circle }
import ./layout { Layout }
import ./library { LemmaId }
import ./offers { MeasuredPlan, Outcome }
import ./plan { Import, Move }
import ./rows
import ./words

// One row of a list of possible moves.
pub data Candidate { title: Text, outcome: Outcome }

// Draws the candidates, with a preview of the chosen one below them, and returns the position of
// that. `pinned` has the lemmas that would otherwise have been helpers.
pub fn choose(
  current: MeasuredPlan,
  candidates: [Candidate],
  position: Size,
  list_height: ui.Length = :fit,
  pinned: [LemmaId] = [],
) -> Size {
  chosen = ui.list("candidates", candidates.size, position, height: list_height, at => {
    draw_candidate(current, candidates[at], at == position)
  })

  ui.separator()

  // Each candidate's preview starts at its top. Two can have one title, and a list that's worked
  // out again can have another at the same position.
  candidate = candidates[chosen]
  ui.component("{chosen} {candidate.title}", () => draw_outcome(current, candidate.outcome, pinned))
  chosen
}

fn draw_candidate(current: MeasuredPlan, candidate: Candidate, is_chosen: Bool) {
  verdict = match candidate.outcome {
    :allowed(after) => figures.change(
      current.costs.summary.average_recheck_time, after.costs.summary.average_recheck_time,
    )
    :refused(_) => Run { text: "refused", style: ui.theme().error }
  }

  ui.row(gap: 2, () => {
    rows.draw("", [Run { text: candidate.title }], is_chosen)
    ui.styled_text([verdict], wraps: false)
  })
}

// Shows what a move would do, or why it's refused.
fn draw_outcome(current: MeasuredPlan, outcome: Outcome, pinned: [LemmaId]) {
  layout = current.plan.layout
  lines = match outcome {
    :allowed(after) => {
      draw_figures(current, after.value)
      pinned_lines(pinned, layout) + move_lines(after.plan.last_move(), after.plan.layout)
    }
    :refused(circle) => circle_lines(circle) + pinned_lines(pinned, layout)
  }

  draw_lines(lines)
}

pub fn draw_figures(current: MeasuredPlan, after: MeasuredPlan) {
  figures.compare(current.costs.summary, after.costs.summary)
  ui.separator()
}

// Tab reaches these, so that a long preview can scroll.
pub fn draw_lines(lines: [Run]) {
  ui.scroll_list("preview", lines.size, at => ui.styled_text([lines[at]]))
}

fn pinned_lines(pinned: [LemmaId], layout: Layout) -> List<Run> {
  if pinned.is_empty() { return [] }
  names = pinned.map(id => layout.lemma(id).name).join(", ")
  [Run { text: "Pinned, so not carried: {names}", style: Style { color: :magenta } }]
}

fn move_lines(move: Move, layout: Layout) -> List<Run> {
  moved = move.placements.map(placement => Run {
    text: "  {layout.lemma(placement.lemma).name} from {layout.file_names[placement.from]}, {placement.position(layout)}",
  })

  section("Moves {words.results(moved.size)} to {move.destination}", moved)
    + dropped_lines(move.dropped_imports, layout)
    + added_lines(move.added_imports, layout)
}

pub fn dropped_lines(dropped: [Import], layout: Layout) -> List<Run> {
  import_lines("Drops", dropped, layout, Style { color: :green })
}

pub fn added_lines(added: [Import], layout: Layout) -> List<Run> {
  import_lines("Adds", added, layout, Style { color: :yellow })
}

fn import_lines(verb: Str, changed: [Import], layout: Layout, style: Style) -> List<Run> {
  section("{verb} {changed.size.with_noun("import", "imports")}", changed.map(each => Run {
    text: "  {each.describe(layout)}",
    style,
  }))
}

pub fn section(title: Str, lines: [Run]) -> List<Run> {
  [Run { text: title, style: Style { bold: true } }] + lines
}

pub fn circle_lines(circle: Circle) -> List<Run> {
  files = circle.links.map(link => link.importer) + [circle.links[0].importer]
  heading: List<Run> = [
    Run { text: "Refused, because these files would import each other:", style: ui.theme().error },
    Run { text: files.join(" → "), style: Style { bold: true } },
  ]
  heading + circle.links.map(link => Run { text: "  {link}" })
}
