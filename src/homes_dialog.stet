// The dialog that lists better homes, with a preview of the highlighted one.
import extra/term_ui as ui
import extra/tui { Style }
import ./app { App }
import ./better_homes { Proposal }
import ./dialogs { HomeList }
import ./frame
import ./layout { Layout }
import ./move_dialogs

const keys = "up down choose  tab scroll  enter move  p pin the result  esc cancel"

// A list that's any taller scrolls, so that a long chosen row leaves room for its preview.
const max_list_height = 12

pub fn show(edit app: App, list: HomeList) {
  frame.dialog("homes", "Better homes", keys, app.saving, () => {
    if not list.is_complete {
      ui.label("An estimate picked which to try, so this list may have missed some.", style: Style {
        color: :yellow,
      })
    }

    position = ui.list(
      "homes",
      list.homes.size,
      list.position,
      height: :at_most(max_list_height),
      at => {
        home = list.homes[at]
        move_dialogs.draw_choice(
          app,
          title(home.move, app.layout()),
          :allowed(home.after),
          at == list.position,
        )
      },
    )

    app.highlight(position)
    ui.separator()
    chosen = list.homes[position]
    ui.component(title(chosen.move, app.layout()), () => {
      move_dialogs.preview(app, :allowed(chosen.after))
    })

    if ui.is_pressed(:enter) { app.accept_home() }
    if ui.is_pressed(:char('p')) { app.pin_highlighted_home() }
    if frame.is_escape_pressed() { app.close_dialog() }
  })
}

fn title(move: Proposal, layout: Layout) -> Text {
  helpers = move.helpers.size.with_noun("helper", "helpers")
  "{layout.lemma(move.lemma).name} to {layout.file_names[move.file]}, with {helpers}"
}
