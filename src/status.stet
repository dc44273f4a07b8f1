// The status line, which has the notice and says what has become of the list on disk. A dialog may
// cover it, so dialogs draw parts of it too.
import extra/term_ui as ui
import extra/tui { Style }
import ./app { App, Notice }

// Messages are fitted to the narrowest screen that's promised, whatever the real one's width.
const row_width = 80

// A notice of this width fits in a row beside the count of what's saved.
const short_notice_width = 44

const failure_prefix = "Not saved: "
const ellipsis = "…"

// How much of the reason for a failed save is shown: two rows' worth, or what fits in the first.
const reason_width = 2 * row_width
const brief_reason_width = row_width - failure_prefix.size - ellipsis.char_count()

pub fn draw(app: App) {
  match app.saving {
    :saved => {}
    :differs => warn("The list on disk isn't the one that l shows. Press w to save this one.")
    :changed_by_another =>
      warn("Changes here can't be saved: another program has changed the list of moves.")
    :failed(reason) =>
      draw_failure(reason, is_brief: app.notice is some(notice) and is_tall(notice))
  }

  hides_count = app.notice is some(notice)
    and not notice.may_be_cut
    and tui.display_width(notice.text) > short_notice_width
  ui.row(gap: 2, () => {
    if app.notice is some(notice) {
      draw_notice(notice.text, wraps: hides_count)
    } else {
      draw_hint()
    }

    if app.saving is :saved and not app.has_nothing_to_list() and not hides_count {
      ui.label("{listed_counts(app)} saved", style: ui.theme().muted)
    }
  })

  if app.notice is some(notice) and notice.footnote is some(footnote) { draw_notice(footnote) }
}

// Whether it may take several rows, which leaves a failed save just one.
fn is_tall(notice: Notice) -> Bool {
  notice.footnote is not none or tui.display_width(notice.text) > row_width
}

pub fn draw_notice(text: Str, wraps: Bool = true) {
  style = Style { color: :cyan }
  if wraps {
    ui.text(text, style: style, width: :fill)
  } else {
    ui.label(text, style: style, width: :fill)
  }
}

// A reason begins with the list's path, so one that's too wide loses its start.
pub fn draw_failure(reason: Str, is_brief: Bool = false) {
  width = if is_brief { brief_reason_width } else { reason_width }

  // tui can only cut the end off by columns. This many bytes fit too, as no letter has fewer bytes
  // than columns, though less is kept of a path that isn't ASCII.
  is_cut = tui.display_width(reason) > width
  shown: Text = if is_cut { "{ellipsis}{reason.last_bytes(width)}" } else { reason }
  ui.text("{failure_prefix}{shown}", style: Style { color: :red, bold: true })
}

fn warn(text: Str) { ui.text(text, style: Style { color: :yellow, bold: true }) }

fn draw_hint() {
  hint = if ui.has_focus("details") {
    "enter go to it  tab outline"
  } else {
    "enter open or close  tab details"
  }

  ui.label(hint, style: ui.theme().muted, width: :fill)
}

fn listed_counts(app: App) -> Text {
  moves = app.current.plan.moves.size.with_noun("move", "moves")
  if app.pins.is_empty() { return moves }
  pins = app.pins.list().size.with_noun("pin", "pins")
  if app.current.plan.moves.is_empty() { pins } else { "{pins} and {moves}" }
}
