// The box that every dialog is drawn in, which covers a small screen whole.
import extra/term_ui as ui
import extra/tui
import ./saver { Saving }
import ./status

// Inside its border. A dialog is only wider if its title or the rows in view need that.
const usual_width = 96

// `keys` is the dialog's line of help. It may cover the status line, so it shows a failed save too.
pub fn dialog(name: Str, title: Str, keys: Str, take saving: Saving, children: fn()) {
  ui.dialog(name, title, width: :fit, height: :fixed(30), () => {
    // This takes no room, and holds the dialog open.
    ui.row(width: :fixed(max(usual_width, tui.display_width(title))), height: :fixed(0), () => {})
    children()
    if saving is :failed(reason) { status.draw_failure(reason) }
    ui.label(keys, style: ui.theme().muted)
  })
}

// Dialogs ask this, and not `ui.is_pressed`. A terminal's codes begin with Escape and a character
// such as [ or O, so those keys are read as one if they come together. Unless they spell a real
// key, the Escape still has to count, or a later Enter would accept what was cancelled.
pub fn is_escape_pressed() -> Bool {
  var is_swallowed = false
  ui.on_event(event => {
    is_swallowed = match event {
      :key(:char('[' | 'O'), :alt) => true
      :unknown(bytes) => bytes.starts_with("\x1b")
      else => false
    }

    is_swallowed
  })

  ui.is_pressed(:escape) or is_swallowed
}
