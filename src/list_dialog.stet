// The dialog that shows the list of moves, just as a save writes it.
import extra/term_ui as ui
import extra/tui { Style }
import ./app { App }
import ./dialogs { MoveList }
import ./frame
import ./status

const keys = "up down choose  d strike the move  esc close"

pub fn show(edit app: App, list: MoveList) {
  frame.dialog("moves", "List of moves", keys, app.saving, () => {
    position = ui.list("lines", list.lines.value.size, list.position, at => {
      line = list.lines.value[at].text
      ui.text(line, style: Style { dim: line.trim_start().starts_with("#") })
    })

    app.highlight(position)

    // The dialog may cover the status line.
    if app.notice is some(notice) { status.draw_notice(notice.text) }
    if ui.is_pressed(:char('d')) { app.review_strike() }
    if frame.is_escape_pressed() { app.close_dialog() }
  })
}
