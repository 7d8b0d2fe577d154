// What the screen shows. The open line and the dialogs take their own keys, and controls.stet has
// the rest.
import extra/term_ui as ui
import extra/tui { Run, Style }
import ./app { App }
import ./controls
import ./grid

const max_claim_lines = 5
const max_claim_width = 36  // At 80 columns, this leaves room for a verdict that holds.
const help_text: Str = embed "help.txt"
const muted = Style { dim: true }
const alarming = Style { color: :red, bold: true, reverse: true }

// The top of the screen. A failed save or export stays there until one succeeds.
pub fn title(file_name: Str, save_problem: Text?, export_problem: Text?) {
  if save_problem is some(problem) {
    ui.text("NOT SAVED: {problem}", style: alarming)
  } else if export_problem is some(problem) {
    ui.text("NOT EXPORTED: {problem}", style: alarming)
  } else {
    ui.label("Modular form coefficient sheet · {file_name}", style: muted)
  }
}

// This runs again after every key or timer, so change the state only inside a handler.
pub fn show(edit state: App) {
  controls.clear_notice_on_input(edit state)
  panes(state)
  if state.mode is :asking(_) { return prompt(edit state) }
  footer(state, controls.hint(state.pane))
  controls.handle_keys(edit state)
  dialog(edit state)
}

fn panes(state: App) {
  ui.canvas((edit frame) => grid.draw(edit frame, state))
  ui.separator()
  selection(state)
  ui.separator()
  claim_list(state)
  ui.separator()
}

fn dialog(edit state: App) {
  match state.mode {
    :reading_help => page(edit state, "Help", help_text.trim())
    :reading_details => page(edit state, "In full", details(state))
    :confirming_export => export_question(edit state)
    :browsing | :asking(_) => {}
  }
}

fn export_question(edit state: App) {
  ui.dialog("export", "Export", () => {
    ui.text("The export's file is already there.\nReplace it?\n\ny replace  n keep")
    if ui.is_pressed(:char('y')) { (state.mode, state.export_request) = (:browsing, :replacing) }
    if ui.is_pressed(:char('n')) or ui.is_pressed(:escape) { state.mode = :browsing }
  })
}

fn page(edit state: App, title: Str, content: Str) {
  ui.dialog("page", "{title} (PgUp and PgDn scroll, Esc closes)", width: :fixed(76), () => {
    ui.text(content)
    for key in [tui.Key.escape, :enter, :char('q'), :char('v'), :char('?')] {
      if ui.is_pressed(key) { state.mode = :browsing }
    }
  })
}

// The selected claim or cell, with nothing cut short. Whenever there's nothing to show and the work
// is unfinished, it says how the work stands, even on an empty sheet. Once the work is done, every
// claim and cell has its details, so only an empty pane has none.
fn details(state: App) -> Text {
  (found, if_empty): (Text?, Str) = match state.pane {
    :grid => (cell_details(state), "There are no columns.")
    :claims => (claim_details(state), "There are no claims.")
  }

  if found is some(text) { return text }
  if state.current_results() is none { progress(state) } else { if_empty }
}

fn cell_details(state: App) -> Text? {
  column = try state.selected_column()
  kept = try state.kept.columns[state.column]
  cell = try kept.cell(state.row)
  words = if cell is :figure(digits) { digits } else { "blank" }
  "{column.line()}\n{kept.summary() else progress(state)}\n\nq^{state.row}: {words}"
}

fn claim_details(state: App) -> Text? {
  selected = try state.selected_claim()
  finding = try state.kept.findings[state.claim_index]
  "{selected.line()}\n\n{finding.description}"
}

fn prompt(edit state: App) {
  :asking(asked) = edit state.mode else return
  question = asked.question
  var is_submitted = false
  ui.row(gap: 1, () => {
    ui.label("{question.title}", style: Style { bold: true })
    is_submitted = ui.text_input("prompt", edit asked.typed)
  })

  if is_submitted { state.submit() }
  if ui.is_pressed(:escape) { state.mode = :browsing }
  footer(state, question.hint)
}

fn footer(state: App, hint: Str) {
  match state.notice {
    some(:news(message)) => ui.text(message, style: Style { color: :green })
    some(:one_line_news(message)) => ui.label(message, style: Style { color: :green })
    some(:refusal(reason)) =>
      ui.text("Not done: {reason}", style: Style { color: :red, bold: true })
    none => ui.label(hint, style: muted)
  }
}

// Two lines about the column and the cell under the cursor.
fn selection(state: App) {
  column = state.selected_column() else return ui.label("This sheet has no columns yet.")
  ui.label(column.line(), style: Style { color: :cyan })
  found =
    state.current_results() else return ui.label(progress(state), style: Style { color: :yellow })

  expansion = found.columns[state.column]
  if expansion.problem is not none {
    return ui.label(expansion.summary(), style: Style { color: :red })
  }

  runs: List<Run> = [
    Run { text: "{expansion.summary()}   ", style: muted },
    Run { text: "q^{state.row}: {expansion.digits(state.row) else "blank"}" },
  ]
  ui.styled_text(runs, wraps: false)
}

fn progress(state: App) -> Text {
  if state.stop_reason is some(reason) {
    return "Stopped: {reason}. Try fewer rows (r) or undo (u)."
  }

  "Working out {state.sheet.rows} rows… You can go on editing, or undo (u)."
}

// A line for each claim, or for those around the selected one if there are many.
fn claim_list(state: App) {
  claims = state.sheet.claims
  if claims.is_empty() {
    return ui.label("No claims yet. Press m or c on a column.", style: muted)
  }

  count = min(claims.size, max_claim_lines)
  first = (state.claim_index - count / 2).clamp(0, claims.size - count)
  width = min(claims.map(listed => listed.line().size).max() else 0, max_claim_width)
  for index in first..first + count {
    finding = state.kept.findings[index]
    (mark, color): (Str, tui.Color) = match finding?.verdict {
      some(:holds(_)) => ("✓", :green)
      some(:refuted(_, _)) => ("✗", :red)
      some(:unchecked) | none => ("?", :yellow)
    }

    description = finding?.description else "not checked yet"
    is_selected = state.pane is :claims and index == state.claim_index
    title = tui.truncate(claims[index].line(), width).pad_end(width)
    runs: List<Run> = [
      Run { text: "{mark} ", style: Style { color } },
      Run { text: title, style: Style { reverse: is_selected } },
      Run { text: "  {description}", style: Style { color } },
    ]
    ui.styled_text(runs, wraps: false)
  }

  if count < claims.size {
    ui.label("  claims {first + 1} to {first + count} of {claims.size}", style: muted)
  }
}
