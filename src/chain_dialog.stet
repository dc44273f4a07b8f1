// The dialog that follows the longest chain of waiting, with the reason for each of its imports.
import extra/term_ui as ui
import ./app { App }
import ./details { Detail }
import ./frame
import ./imports { FileId }
import ./words

pub fn show(edit app: App, position: Size) {
  chain = copy app.costs().chain
  title =
    "Longest chain: {words.time(F64(app.costs().summary.chain_time))}, in {words.files(chain.size)}"
  frame.dialog("chain", title, "up down choose  enter go to it  esc close", app.saving, () => {
    ui.label("Each file waits for the one below it.", style: ui.theme().muted)
    selected = ui.list("chain", chain.size, position, at => ui.row(() => {
      ui.label(words.time(F64(app.costs().times[chain[at]])), align: :right, width: :fixed(7))
      step(chain, at).draw(app.layout(), at == position)
    }))

    app.highlight(selected)
    if ui.is_pressed(:enter) {
      app.go_to(step(chain, selected).target(app.layout()) else panic("a step isn't a heading"))
    }

    if frame.is_escape_pressed() { app.close_dialog() }
  })
}

// A file of the chain, with what the one above needs from it.
fn step(chain: [FileId], at: Size) -> Detail {
  if at == 0 { :row(:file(chain[0])) } else { :link(chain[at], chain[at - 1], chain[at]) }
}
