// What the main screen shows, and what each key does.
import extra/term_ui as ui
import extra/tui { Run, Style }
import ./app { App }
import ./chain_dialog
import ./details
import ./figures
import ./find_dialog
import ./finder { Finder }
import ./frame
import ./homes_dialog
import ./list_dialog
import ./move_dialogs
import ./outline { Row }
import ./rows
import ./split_dialog
import ./status
import ./strike_dialog
import ./words

const outline_columns = [
  ui.TableColumn { title: "File or result" },
  ui.TableColumn { title: "Check", width: :fixed(7), align: :right },
  ui.TableColumn { title: "Affects", width: :fixed(7), align: :right },
  ui.TableColumn { title: "Recheck", width: :fixed(7), align: :right },
]

// On a screen this wide, the details go beside the outline and not below it.
const wide_screen = 120

// This runs again after every key, so it changes the state only inside a handler.
pub fn show(edit app: App) {
  ui.intercept_keys(_ => {
    app.notice = none
    false
  })

  ui.column(padding: (1, 0), () => figures.compare(app.start, app.costs().summary))
  panels(edit app)
  status.draw(app)
  if ui.is_pressed(:char('m'), help: "move") { app.begin_move() }
  if ui.is_pressed(:char('s'), help: "split") { app.suggest_for_selected_file() }
  if ui.is_pressed(:char('h'), help: "heavy") { app.suggest_for_heavy_files() }
  if ui.is_pressed(:char('c'), help: "chain") { app.show_chain() }
  if ui.is_pressed(:char('/'), help: "find") { app.show_finder(Finder.new()) }
  if ui.is_pressed(:char('l'), help: "list") { app.list_moves() }
  if ui.is_pressed(:char('u'), help: "undo") { app.undo() }
  if ui.is_pressed(:char('r'), help: if app.undone.is_empty() { "" } else { "redo" }) { app.redo() }
  if app.saving is :differs and ui.is_pressed(:char('w')) { app.request_save() }
  if ui.is_pressed(:char('q'), help: "quit") { ui.quit() }
  if ui.is_pressed(:char('b')) { app.suggest_homes(:row(app.outline.selected())) }

  if ui.is_pressed(:char('a')) { app.suggest_homes(:library) }
  if ui.is_pressed(:char('p')) { app.toggle_selected_pins() }
  ui.key_help()
  more_key_help()
  top_dialog(edit app)
}

const more_keys = [("b", "better homes"), ("a", "better homes in all files"), ("p", "pin or unpin")]

// These have a line of their own, since `key_help` would break its line between a key and its help.
fn more_key_help() {
  runs = more_keys.flat_map(((key, help)) => [
    Run { text: key },
    Run { text: " {help}  ", style: ui.theme().muted },
  ])
  ui.styled_text(runs, wraps: false)
}

fn top_dialog(edit app: App) {
  match app.dialog {
    :closed => {}
    :splits(list) => split_dialog.show(edit app, list)
    :picker(picker, _) => move_dialogs.show_picker(edit app, picker)
    :review(review, _, _) => move_dialogs.show_review(edit app, review)
    :homes(list) => homes_dialog.show(edit app, list)
    :chain(position) => chain_dialog.show(edit app, position)
    :find(search) => find_dialog.show(edit app, search)
    :moves(list) => list_dialog.show(edit app, list)
    :strike(strike, _) => strike_dialog.show(edit app, strike)
  }
}

fn panels(edit app: App) {
  ui.with_size((columns, room) => {
    if columns >= wide_screen {
      ui.row(() => {
        outline_panel(edit app)
        details_panel(edit app, columns, room)
      })
    } else {
      outline_panel(edit app)
      details_panel(edit app, columns, room)
    }
  })
}

fn outline_panel(edit app: App) {
  legend = if app.pins.is_empty() { "" } else { ", ⚑ marks pins" }
  ui.panel("Outline (◆ is on the longest chain{legend})", () => {
    app.outline.position = ui.table_list(
      "outline",
      outline_columns,
      app.outline.rows.value.size,
      app.outline.position,
      (row, column) => outline_cell(app, row, column),
    )
    if ui.is_pressed(:enter) or ui.is_pressed(:char(' ')) {
      app.outline.toggle(app.current.plan.layout)
    }

    if ui.is_pressed(:right) { app.outline.open(app.current.plan.layout) }
    if ui.is_pressed(:left) { app.outline.close(app.current.plan.layout) }
  })
}

fn outline_cell(app: App, position: Size, column: Size) {
  row = app.outline.rows.value[position]
  is_on_chain = row is :file(file) and app.costs().chain.has(file)
  style = Style { color: if is_on_chain { :yellow } else { :usual }, bold: row is :file(_) }
  text = match (row, column) {
    (_, 0) => "{row.name(app.layout())}{if is_on_chain { " ◆" } else { "" }}"
    (:file(file), 1) => words.time(F64(app.costs().times[file]))
    (:file(file), 2) => app.costs().impacts[file].affected_count.with_commas()
    (:file(file), _) => words.time(F64(app.costs().impacts[file].recheck_time))
    (:lemma(id), 1) => words.time(F64(app.layout().lemma(id).time))
    (:lemma(_), _) => ""
  }

  if column > 0 {
    return ui.label(text, style: style, align: outline_columns[column].align)
  }

  // The flag comes first, so that it isn't cut off with a long name.
  is_flagged = not app.pins.is_empty() and app.pins.has_any(row.lemmas(app.layout()))
  margin = match row {
    :file(file) =>
      "{if app.outline.is_open(file) { "▾" } else { "▸" }} {if is_flagged { "⚑ " } else { "" }}"
    :lemma(_) => if is_flagged { "  ⚑ " } else { "    " }
  }

  ui.row(style: style, () => rows.draw(margin, [Run { text }], position == app.outline.position))
}

// `columns` and `room` are the size of the space that it shares with the outline.
fn details_panel(edit app: App, columns: Size, room: Size) {
  row = app.outline.selected()
  title = copy row.name(app.layout())

  // Whatever moved the selection, the user carries on from there.
  if ui.has_changed("subject", "{row}") {
    app.detail_position = 0
    ui.focus("outline")
  }

  lines = details.of_row(row, app.layout(), app.costs())
  (width, height): (ui.Length, ui.Length) = if columns >= wide_screen {
    (:percent(50), :fill)
  } else {
    // It grows if its chosen line needs that. The border takes 2 each way, and the scrollbar 1.
    needed = (lines.get(app.detail_position)?.height(app.layout(), columns - 3) else 0) + 2
    (:fill, :fixed(max(room * 40 / 100, needed)))
  }

  ui.panel(title, width: width, height: height, () => {
    app.detail_position = ui.list("details", lines.size, app.detail_position, at => {
      lines[at].draw(app.layout(), at == app.detail_position)
    })

    if ui.is_pressed(:enter) {
      if lines[app.detail_position].target(app.layout()) is some(target) {
        app.go_to(target)
        ui.focus("outline")
      }
    }
  })
}
