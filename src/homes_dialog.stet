// The dialog that lists better homes, with a preview of the highlighted one.
import extra/term_ui as ui
import extra/tui { Style }
import ./app { App }
import ./better_homes { Proposal }
import ./dialogs { HomeList }
import ./frame
import ./layout { Layout }
import ./preview { Candidate }

const keys = "up down choose  tab scroll  enter move  p pin the result  esc cancel"

// A list that's any taller scrolls, so that a long chosen row leaves room for its preview.
const list_height = ui.Length.at_most(12)

pub fn show(edit app: App, list: HomeList) {
  frame.dialog("homes", "Better homes", keys, app.saving, () => {
    if not list.is_complete {
      ui.label("An estimate picked which to try, so this list may have missed some.", style: Style {
        color: :yellow,
      })
    }

    candidates = list.homes.map(home => {
      Candidate { title: title(home.move, app.layout()), outcome: :allowed(home.after) }
    })

    app.highlight(preview.choose(app.current.value, candidates, list.position, list_height))
    if ui.is_pressed(:enter) { app.accept_home() }
    if ui.is_pressed(:char('p')) { app.pin_highlighted_home() }
    if frame.is_escape_pressed() { app.close_dialog() }
  })
}

fn title(move: Proposal, layout: Layout) -> Text {
  helpers = move.helpers.size.with_noun("helper", "helpers")
  "{layout.lemma(move.lemma).name} to {layout.file_names[move.file]}, with {helpers}"
}
