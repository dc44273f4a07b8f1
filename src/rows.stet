// Draws the rows of lists. The chosen one runs on over as many lines as it needs, so that long
// names can be read whole, and the others are cut to one.
import extra/term_ui as ui
import extra/tui { Run }

// Any further lines start below the first run, and not below the `margin`.
pub fn draw(margin: Str, runs: [Run], is_chosen: Bool) {
  ui.row(width: :fill, () => {
    ui.label(margin, width: :fixed(tui.display_width(margin)))
    ui.styled_text(runs, wraps: is_chosen, width: :fill)
  })
}
