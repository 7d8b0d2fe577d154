// What each key does in the table and in the list of claims.
import extra/term_ui as ui
import ./app { App, Pane }

const page_rows = 10

// A notice lasts until the next key or paste. The exception is an Enter that does nothing, since
// someone who is copying terms presses Enter after a refused one too, and has to see why.
pub fn clear_notice_on_input(edit state: App) {
  ui.intercept_keys(event => {
    is_idle_enter = event is :key(:enter, _) and state.mode is :browsing and state.pane is :grid
    if not is_idle_enter { state.notice = none }
    false
  })
}

// The main keys, for the bottom line.
pub table hint(pane: Pane) -> Str {
  :grid   => "a add  e edit  m multiplicative  c compare  Tab claims  x export  ? help  q quit"
  :claims => "Enter go there  a add  e edit  d delete  Tab table  x export  ? help  q quit"
}

pub fn handle_keys(edit state: App) {
  match state.pane {
    :grid => table_keys(edit state)
    :claims => claim_keys(edit state)
  }

  sheet_keys(edit state)
}

fn table_keys(edit state: App) {
  (row, column) = (state.row, state.column)
  if ui.is_pressed(:up) { state.move_to(row - 1, column) }
  if ui.is_pressed(:down) { state.move_to(row + 1, column) }
  if ui.is_pressed(:left) { state.move_to(row, column - 1) }
  if ui.is_pressed(:right) { state.move_to(row, column + 1) }
  if ui.is_pressed(:page_up) { state.move_to(row - page_rows, column) }
  if ui.is_pressed(:page_down) { state.move_to(row + page_rows, column) }
  if ui.is_pressed(:home) { state.move_to(0, column) }
  if ui.is_pressed(:end) { state.move_to(state.sheet.rows - 1, column) }
  if ui.is_pressed(:char('e')) { state.start_column_edit() }
  if ui.is_pressed(:char('d')) { state.delete_column() }
  if ui.is_pressed(:char('a')) { state.ask(:new_column) }
  if ui.is_pressed(:tab) { state.pane = :claims }
  if ui.is_pressed(:backspace) or ui.is_pressed(:delete) { state.erase_last_term() }
  for first in "-0123456789".chars {
    if ui.is_pressed(:char(first)) { state.start_coefficient("{first}") }
  }
}

fn claim_keys(edit state: App) {
  if ui.is_pressed(:up) { state.select_claim(state.claim_index - 1) }
  if ui.is_pressed(:down) { state.select_claim(state.claim_index + 1) }
  if ui.is_pressed(:enter) { state.visit_claim() }
  if ui.is_pressed(:char('e')) { state.start_claim_edit() }
  if ui.is_pressed(:char('d')) { state.delete_claim() }
  if ui.is_pressed(:char('a')) { state.ask(:new_claim) }
  if ui.is_pressed(:tab) or ui.is_pressed(:escape) { state.pane = :grid }
}

fn sheet_keys(edit state: App) {
  if ui.is_pressed(:char('m')) { state.claim_multiplicative() }
  if ui.is_pressed(:char('c')) { state.start_comparison() }
  if ui.is_pressed(:char('h')) { state.start_eigenform_claim() }
  if ui.is_pressed(:char('r')) { state.ask(:rows) }
  if ui.is_pressed(:char('g')) { state.ask(:go_to) }
  if ui.is_pressed(:char('u')) { state.undo() }
  if ui.is_pressed(:char('x')) { state.export_request = :if_free }
  if ui.is_pressed(:char('v')) { state.mode = :reading_details }
  if ui.is_pressed(:char('?')) { state.mode = :reading_help }
  if ui.is_pressed(:char('q')) { ui.quit() }
  ui.on_event(event => {
    :paste(text) = event else return false
    state.paste(text)
    true
  })
}
