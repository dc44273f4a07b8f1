// The dialogs of a move: where to, and then what would come of it.
import extra/term_ui as ui
import extra/tui { Run, Style }
import ./app { App }
import ./dialogs { Review }
import ./figures
import ./frame
import ./imports { Circle }
import ./layout { Layout }
import ./library { LemmaId }
import ./offers { Offer, Outcome }
import ./picker { Destination, Picker }
import ./plan { Import, Move }
import ./rows
import ./words

pub fn show_picker(edit app: App, take picker: Picker) {
  title = "Move {app.layout().describe(picker.lemmas)} to"
  frame.dialog("picker", title, "up down choose  enter preview  esc cancel", app.saving, () => {
    is_chosen = ui.text_input(
      "name",
      edit picker.typed,
      placeholder: "Type to find a file, or to name a new one",
    )
    if ui.has_changed("typed", picker.typed) { picker.position = 0 }
    ui.separator()
    found = picker.destinations(app.layout())
    picker.position = ui.list("files", found.size, picker.position, takes_focus: false, at => {
      draw_destination(found[at], at == picker.position)
    })

    app.update_picker(picker)
    if is_chosen and found.get(picker.position) is some(chosen) {
      // allow(slow-guard): it looks at each moved lemma once, and the preview then does far more.
      app.review_move(chosen.name)
    }

    if frame.is_escape_pressed() { app.close_dialog() }
  })
}

fn draw_destination(destination: Destination, is_chosen: Bool) {
  note = if destination.is_new {
    "new file"
  } else if destination.is_imported {
    "imported by its file"
  } else {
    ""
  }

  runs: List<Run> = [
    Run { text: "{destination.name}  " },
    Run { text: note, style: ui.theme().muted },
  ]
  rows.draw("", runs, is_chosen)
}

const review_keys = "up down choose  tab scroll  enter move  esc back"

pub fn show_review(edit app: App, review: Review) {
  title = "Move {app.layout().describe(review.lemmas)} to {review.destination}"
  frame.dialog("review", title, review_keys, app.saving, () => {
    count = review.offers.size
    position = ui.list("offers", count, review.position, height: :fit, at => {
      draw_choice(
        app,
        offer_title(review.offers, at),
        review.offers[at].outcome,
        at == review.position,
      )
    })

    app.highlight(position)
    outcome = review.offers[position].outcome
    ui.separator()
    ui.component("{position}", () => preview(app, outcome, review.pinned))
    if ui.is_pressed(:enter) { app.accept_offer() }
    if frame.is_escape_pressed() { app.close_dialog() }
  })
}

fn offer_title(offers: [Offer], at: Size) -> Text {
  if offers.size == 1 { return "Move, with no helpers to carry" }
  if offers[at].helpers.is_empty() { return "Leave the helpers behind" }
  helpers = offers[at].helpers.size.with_noun("helper", "helpers")
  if at == 0 { "Carry {helpers} along" } else { "Carry only the {helpers} that must come" }
}

// Draws one row of a list of possible moves.
pub fn draw_choice(app: App, title: Str, outcome: Outcome, is_chosen: Bool) {
  verdict = match outcome {
    :allowed(after) => figures.change(
      app.costs().summary.average_recheck_time,
      after.costs.summary.average_recheck_time,
    )
    :refused(_) => Run { text: "refused", style: ui.theme().error }
  }

  ui.row(gap: 2, () => {
    rows.draw("", [Run { text: title }], is_chosen)
    ui.styled_text([verdict], wraps: false)
  })
}

// Shows what a move would do, or why it's refused. Tab reaches it, so that a long one can scroll.
// `pinned` has the lemmas that would otherwise have been helpers.
pub fn preview(app: App, outcome: Outcome, pinned: [LemmaId] = []) {
  lines = match outcome {
    :allowed(after) => {
      figures.compare(app.costs().summary, after.costs.summary)
      ui.separator()
      pinned_lines(pinned, app.layout()) + move_lines(after.plan.last_move(), after.plan.layout)
    }
    :refused(circle) => circle_lines(circle) + pinned_lines(pinned, app.layout())
  }

  ui.scroll_list("preview", lines.size, at => ui.styled_text([lines[at]]))
}

fn pinned_lines(pinned: [LemmaId], layout: Layout) -> List<Run> {
  if pinned.is_empty() { return [] }
  names = pinned.map(id => layout.lemma(id).name).join(", ")
  [Run { text: "Pinned, so not carried: {names}", style: Style { color: :magenta } }]
}

fn move_lines(move: Move, layout: Layout) -> List<Run> {
  moved = move.placements.map(placement => Run {
    text: "  {layout.lemma(placement.lemma).name} from {layout.file_names[placement.from]}, {placement.position(layout)}",
  })

  section("Moves {words.results(moved.size)} to {move.destination}", moved)
    + dropped_lines(move.dropped_imports, layout)
    + added_lines(move.added_imports, layout)
}

pub fn dropped_lines(dropped: [Import], layout: Layout) -> List<Run> {
  import_lines("Drops", dropped, layout, Style { color: :green })
}

pub fn added_lines(added: [Import], layout: Layout) -> List<Run> {
  import_lines("Adds", added, layout, Style { color: :yellow })
}

fn import_lines(verb: Str, changed: [Import], layout: Layout, style: Style) -> List<Run> {
  section("{verb} {changed.size.with_noun("import", "imports")}", changed.map(each => Run {
    text: "  {each.describe(layout)}",
    style,
  }))
}

pub fn section(title: Str, lines: [Run]) -> List<Run> {
  [Run { text: title, style: Style { bold: true } }] + lines
}

pub fn circle_lines(circle: Circle) -> List<Run> {
  files = circle.links.map(link => link.importer) + [circle.links[0].importer]
  heading: List<Run> = [
    Run { text: "Refused, because these files would import each other:", style: ui.theme().error },
    Run { text: files.join(" → "), style: Style { bold: true } },
  ]
  heading + circle.links.map(link => Run { text: "  {link}" })
}
