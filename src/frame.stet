// The box that every dialog is drawn in. It covers a small screen whole.
import extra/term_ui as ui
import extra/tui

// Inside its border. A dialog is only wider if its title or the rows in view need that.
const usual_width = 96

// `keys` is the dialog's line of help.
pub fn dialog(name: Str, title: Str, keys: Str, children: fn()) {
  ui.dialog(name, title, width: :fit, height: :fixed(30), () => {
    // This takes no room, and holds the dialog open.
    ui.row(width: :fixed(max(usual_width, tui.display_width(title))), height: :fixed(0), () => {})
    children()
    ui.label(keys, style: ui.theme().muted)
  })
}
