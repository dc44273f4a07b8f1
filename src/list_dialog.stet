// The dialog that shows the list of moves, just as a save writes it.
import extra/term_ui as ui
import extra/tui { Style }
import ./app { App }
import ./frame

pub fn show(edit app: App, lines: Frozen<List<Text>>) {
  frame.dialog("moves", "List of moves", "up down scroll  esc close", () => {
    ui.scroll_list("lines", lines.value.size, at => {
      line = lines.value[at]
      ui.text(line, style: Style { dim: line.trim_start().starts_with("#") })
    })

    if ui.is_pressed(:escape) { app.listing = none }
  })
}
