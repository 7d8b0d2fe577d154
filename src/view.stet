// What the screen shows, and what each key does.
import extra/term_ui as ui
import extra/tui { Run, Style }
import ./app { App }
import ./grid

const page_rows = 10
const muted = Style { dim: true }

// This runs again after every key or timer, so change the state only inside a handler.
pub fn show(edit state: App) {
  ui.canvas((edit frame) => grid.draw(edit frame, state))
  ui.separator()
  selection(state)
  ui.label("arrows move  q quit", style: muted)
  table_keys(edit state)
  if ui.is_pressed(:char('q')) { ui.quit() }
}

// Two lines about the column and the cell under the cursor.
fn selection(state: App) {
  column = state.selected_column() else return ui.label("This sheet has no columns yet.")
  ui.label(column.line(), style: Style { color: :cyan })
  found = state.current_results() else return ui.label("Working…")
  expansion = found.columns[state.column]
  if expansion.problem is not none {
    return ui.label(expansion.summary(), style: Style { color: :red })
  }

  runs: List<Run> = [
    Run { text: "{expansion.summary()}   ", style: muted },
    Run { text: "q^{state.row}: {expansion.digits(state.row) else "blank"}" },
  ]
  ui.styled_text(runs, wraps: false)
}

fn table_keys(edit state: App) {
  (row, column) = (state.row, state.column)
  if ui.is_pressed(:up) { state.move_to(row - 1, column) }
  if ui.is_pressed(:down) { state.move_to(row + 1, column) }
  if ui.is_pressed(:left) { state.move_to(row, column - 1) }
  if ui.is_pressed(:right) { state.move_to(row, column + 1) }
  if ui.is_pressed(:page_up) { state.move_to(row - page_rows, column) }
  if ui.is_pressed(:page_down) { state.move_to(row + page_rows, column) }
  if ui.is_pressed(:home) { state.move_to(0, column) }
  if ui.is_pressed(:end) { state.move_to(state.sheet.rows - 1, column) }
}
