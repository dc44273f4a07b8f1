// What the main screen shows, and what each key does.
import extra/term_ui as ui
import extra/tui { Style }
import ./app { App }
import ./chain_dialog
import ./details
import ./figures
import ./find_dialog
import ./finder { Finder }
import ./list_dialog
import ./move_dialogs
import ./outline { Row }
import ./split_dialog
import ./words

const outline_columns = [
  ui.TableColumn { title: "File or result" },
  ui.TableColumn { title: "Check", width: :fixed(7), align: :right },
  ui.TableColumn { title: "Affects", width: :fixed(7), align: :right },
  ui.TableColumn { title: "Recheck", width: :fixed(7), align: :right },
]

// On a screen this wide, the details go beside the outline and not below it.
const wide_screen = 120

// This runs again after every key, so it changes the state only inside a handler.
pub fn show(edit app: App) {
  ui.intercept_keys(_ => {
    app.notice.clear()
    false
  })

  ui.column(padding: (1, 0), () => figures.compare(app.start, app.costs().summary))
  panels(edit app)
  status_line(app)
  if ui.is_pressed(:char('m'), help: "move") { app.begin_move() }
  if ui.is_pressed(:char('s'), help: "split") { app.suggest_for_selected_file() }
  if ui.is_pressed(:char('h'), help: "heavy") { app.suggest_for_heavy_files() }
  if ui.is_pressed(:char('c'), help: "chain") { app.chain_position = 0 }
  if ui.is_pressed(:char('/'), help: "find") { app.finder = Finder.new() }
  if ui.is_pressed(:char('l'), help: "list") { app.list_moves() }
  if ui.is_pressed(:char('u'), help: "undo") { app.undo() }
  if ui.is_pressed(:char('r'), help: if app.undone.is_empty() { "" } else { "redo" }) { app.redo() }
  if app.saving is :differs and ui.is_pressed(:char('w')) { app.request_save() }
  if ui.is_pressed(:char('q'), help: "quit") { ui.quit() }
  ui.key_help()
  top_dialog(edit app)
}

fn top_dialog(edit app: App) {
  if app.picker is some(picker) {
    move_dialogs.show(edit app, picker)
  } else if app.suggestions is some(suggestions) {
    split_dialog.show(edit app, suggestions)
  } else if app.chain_position is some(position) {
    chain_dialog.show(edit app, position)
  } else if app.finder is some(search) {
    find_dialog.show(edit app, search)
  } else if app.listing is some(lines) {
    list_dialog.show(edit app, lines)
  }
}

fn status_line(app: App) {
  if app.saving is :failed(reason) {
    return ui.text("Not saved: {reason}", style: Style { color: :red, bold: true })
  }

  if app.saving is :differs {
    ui.text("The list on disk isn't the one that l shows. Press w to save this one.", style: Style {
      color: :yellow,
      bold: true,
    })
  }

  count = app.current.plan.moves.size
  ui.row(gap: 2, () => {
    if app.notice.is_empty() {
      hint = if ui.has_focus("details") {
        "enter go to it  tab outline"
      } else {
        "enter open or close  tab details"
      }

      ui.label(hint, style: ui.theme().muted, width: :fill)
    } else {
      ui.label(app.notice, style: Style { color: :cyan }, width: :fill)
    }

    if count > 0 and app.saving is :saved {
      ui.label("{count.with_noun("move", "moves")} saved", style: ui.theme().muted)
    }
  })
}

fn panels(edit app: App) {
  ui.with_size((columns, _) => {
    if columns >= wide_screen {
      ui.row(() => {
        outline_panel(edit app)
        details_panel(edit app, width: :percent(50), height: :fill)
      })
    } else {
      outline_panel(edit app)
      details_panel(edit app, width: :fill, height: :percent(40))
    }
  })
}

fn outline_panel(edit app: App) {
  ui.panel("Outline (◆ is on the longest chain)", () => {
    app.outline.position = ui.table_list(
      "outline",
      outline_columns,
      app.outline.rows.value.size,
      app.outline.position,
      (row, column) => outline_cell(app, app.outline.rows.value[row], column),
    )
    if ui.is_pressed(:enter) or ui.is_pressed(:char(' ')) {
      app.outline.toggle(app.current.plan.layout)
    }

    if ui.is_pressed(:right) { app.outline.open(app.current.plan.layout) }
    if ui.is_pressed(:left) { app.outline.close(app.current.plan.layout) }
  })
}

fn outline_cell(app: App, row: Row, column: Size) {
  is_on_chain = row is :file(file) and app.costs().chain.has(file)
  style = Style { color: if is_on_chain { :yellow } else { :usual }, bold: row is :file(_) }
  text = match (row, column) {
    (:file(file), 0) => {
      arrow = if app.outline.is_open(file) { "▾" } else { "▸" }
      "{arrow} {app.layout().file_names[file]}{if is_on_chain { " ◆" } else { "" }}"
    }
    (:file(file), 1) => words.time(F64(app.costs().times[file]))
    (:file(file), 2) => app.costs().impacts[file].affected_count.with_commas()
    (:file(file), _) => words.time(F64(app.costs().impacts[file].recheck_time))
    (:lemma(id), 0) => "    {app.layout().lemma(id).name}"
    (:lemma(id), 1) => words.time(F64(app.layout().lemma(id).time))
    (:lemma(_), _) => ""
  }

  ui.label(text, style: style, align: outline_columns[column].align)
}

fn details_panel(edit app: App, width: ui.Length, height: ui.Length) {
  row = app.outline.selected()
  title = copy row.name(app.layout())

  // Whatever moved the selection, the user carries on from there.
  if ui.has_changed("subject", "{row}") {
    app.detail_position = 0
    ui.focus("outline")
  }

  ui.panel(title, width: width, height: height, () => {
    lines = details.of_row(row, app.layout(), app.costs())
    app.detail_position =
      ui.list("details", lines.size, app.detail_position, at => lines[at].draw(app.layout()))

    if ui.is_pressed(:enter) {
      if lines[app.detail_position].target(app.layout()) is some(target) {
        app.go_to(target)
        ui.focus("outline")
      }
    }
  })
}
