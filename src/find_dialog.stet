// The dialog that finds a file or a lemma by name.
import extra/term_ui as ui
import ./app { App }
import ./details { Detail }
import ./finder { Finder }
import ./frame

pub fn show(edit app: App, take search: Finder) {
  frame.dialog("find", "Find", "up down choose  enter go to it  esc close", app.saving, () => {
    var typed = copy search.typed
    is_chosen =
      ui.text_input("name", edit typed, placeholder: "Part of a file's or a result's name")
    if typed != search.typed { search = Finder.of(typed, app.layout()) }
    ui.separator()
    matches = copy search.matches
    search.position = ui.list(
      "matches",
      matches.value.size,
      search.position,
      takes_focus: false,
      at => {
        Detail.row(matches.value[at]).draw(app.layout(), at == search.position)
      },
    )
    app.show_finder(search)
    if is_chosen and matches.value.get(search.position) is some(row) { app.go_to(row) }
    if frame.is_escape_pressed() { app.close_dialog() }
  })
}
