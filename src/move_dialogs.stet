// The dialogs of a move: where to, and then what would come of it.
import extra/term_ui as ui
import extra/tui { Run }
import ./app { App }
import ./dialogs { Review }
import ./frame
import ./offers { Offer }
import ./picker { Destination, Picker }
import ./preview { Candidate }
import ./rows

pub fn show_picker(edit app: App, take picker: Picker) {
  title = "Move {app.layout().describe(picker.lemmas)} to"
  frame.dialog("picker", title, "up down choose  enter preview  esc cancel", app.saving, () => {
    is_chosen = ui.text_input(
      "name",
      edit picker.typed,
      placeholder: "Type to find a file, or to name a new one",
    )
    if ui.has_changed("typed", picker.typed) { picker.position = 0 }
    ui.separator()
    found = picker.destinations(app.layout())
    picker.position = ui.list("files", found.size, picker.position, takes_focus: false, at => {
      draw_destination(found[at], at == picker.position)
    })

    app.update_picker(picker)
    if is_chosen and found.get(picker.position) is some(chosen) {
      // allow(slow-guard): it looks at each moved lemma once, and the preview then does far more.
      app.review_move(chosen.name)
    }

    if frame.is_escape_pressed() { app.close_dialog() }
  })
}

fn draw_destination(destination: Destination, is_chosen: Bool) {
  note = if destination.is_new {
    "new file"
  } else if destination.is_imported {
    "imported by its file"
  } else {
    ""
  }

  runs: List<Run> = [
    Run { text: "{destination.name}  " },
    Run { text: note, style: ui.theme().muted },
  ]
  rows.draw("", runs, is_chosen)
}

const review_keys = "up down choose  tab scroll  enter move  esc back"

pub fn show_review(edit app: App, review: Review) {
  title = "Move {app.layout().describe(review.lemmas)} to {review.destination}"
  frame.dialog("review", title, review_keys, app.saving, () => {
    candidates = List.filled_by(review.offers.size, at => {
      Candidate { title: offer_title(review.offers, at), outcome: review.offers[at].outcome }
    })

    app.highlight(
      preview.choose(app.current.value, candidates, review.position, pinned: review.pinned)
    )
    if ui.is_pressed(:enter) { app.accept_offer() }
    if frame.is_escape_pressed() { app.close_dialog() }
  })
}

fn offer_title(offers: [Offer], at: Size) -> Text {
  if offers.size == 1 { return "Move, with no helpers to carry" }
  if offers[at].helpers.is_empty() { return "Leave the helpers behind" }
  helpers = offers[at].helpers.size.with_noun("helper", "helpers")
  if at == 0 { "Carry {helpers} along" } else { "Carry only the {helpers} that must come" }
}
