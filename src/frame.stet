// The box that every dialog is drawn in. It covers a small screen whole.
import extra/term_ui as ui

// `keys` is the dialog's line of help.
pub fn dialog(name: Str, title: Str, keys: Str, children: fn()) {
  ui.dialog(name, title, width: :fixed(100), height: :fixed(30), () => {
    children()
    ui.label(keys, style: ui.theme().muted)
  })
}
