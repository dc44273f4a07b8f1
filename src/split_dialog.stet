// The dialog that lists suggested splits, with a preview of the highlighted one.
import extra/term_ui as ui
import extra/tui { Style }
import ./app { App }
import ./dialogs { SplitList }
import ./frame
import ./preview { Candidate }
import ./splits { Split }
import ./words

const keys = "up down choose  tab scroll  enter split  n name the new file  esc cancel"

pub fn show(edit app: App, list: SplitList) {
  frame.dialog("splits", "Suggested splits", keys, app.saving, () => {
    ui.label(splits.caveat, style: Style { color: :yellow })
    candidates =
      list.splits.map(split => Candidate { title: title(split), outcome: :allowed(split.after) })
    app.highlight(preview.choose(app.current.value, candidates, list.position))
    if ui.is_pressed(:enter) { app.accept_split() }
    if ui.is_pressed(:char('n')) { app.rename_split() }
    if frame.is_escape_pressed() { app.close_dialog() }
  })
}

fn title(split: Split) -> Text {
  move = split.after.plan.last_move()
  source = split.after.plan.layout.file_names[split.file]
  "{source}: {words.results(move.placements.size)} to {move.destination}"
}
