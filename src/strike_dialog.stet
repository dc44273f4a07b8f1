// The dialog that shows what would come of striking a move, or why that's refused.
import extra/term_ui as ui
import extra/tui { Run }
import ./app { App }
import ./dialogs { Strike }
import ./frame
import ./layout { Layout }
import ./plan { Plan }
import ./preview
import ./strikes { Effect }
import ./words

pub fn show(edit app: App, strike: Strike) {
  title = "Strike {move_name(app.current.plan, strike.struck)}"
  frame.dialog("strike", title, "up down scroll  enter strike  esc back", app.saving, () => {
    lines = match strike.outcome {
      :allowed(effect) => {
        preview.draw_figures(app.current.value, effect.after.value)
        effect_lines(effect, app.layout())
      }
      :circle(later) => {
        cause = "Without it, {move_name(app.current.plan, later.position)} can't be made."
        [Run { text: cause }] + preview.circle_lines(later.circle)
      }
      :pinned(ids) => {
        heading = Run {
          text: "Refused, because it would move what's pinned:",
          style: ui.theme().error,
        }

        [heading] + ids.map(id => Run { text: "  {app.layout().lemma(id).name} is pinned." })
      }
    }

    preview.draw_lines(lines)
    if ui.is_pressed(:enter) { app.accept_strike() }
    if frame.is_escape_pressed() { app.close_dialog() }
  })
}

fn move_name(plan: Plan, position: Size) -> Text {
  move = plan.moves[position].value
  "move {position + 1} ({plan.layout.describe(move.lemmas())} to {move.destination})"
}

fn effect_lines(effect: Effect, before: Layout) -> List<Run> {
  after = effect.after.plan.layout
  moved = effect.moved.map(id => Run {
    text: "  {before.lemma(id).name} from {before.home_name(id)} to {after.home_name(id)}",
  })

  title = if moved.is_empty() {
    "No result changes its file"
  } else {
    "Moves {words.results(moved.size)}"
  }

  preview.section(title, moved)
    + preview.dropped_lines(effect.dropped_imports, before)
    + preview.added_lines(effect.added_imports, after)
}
