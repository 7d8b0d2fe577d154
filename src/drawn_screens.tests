// Shows drawn sheets, and compares what's read back from the screen with the slow model.
import random
import extra/term_ui as ui
import ./cursor { Cursor }
import ./drawn
import ./driver { open }
import ./keystrokes { down }
import ./model { Outcome, PlainSheet }
import ./readback { Grid, dialog_text, panes, unspaced }
import ./sheet { Sheet }

// Whether it's the whole text, or has … in place of a part of it.
fn stands_for(shown: Str, full: Str) -> Bool {
  (start, some(rest)) = shown.cut_text("…") else return shown == full
  full.starts_with(start) and full.ends_with(rest) and start.size + rest.size < full.size
}

fn is_counterexample(plain: PlainSheet, name: Str, row: Int) -> Bool {
  plain.claims.any(
    listed => listed.outcome is :refuted(at, _) and at == row and listed.subjects.has(name)
  )
}

fn expect_table(shown: Grid, plain: PlainSheet, cursor: Cursor) {
  first = plain.columns.find_where(column => column.name == shown.headings[0])
    else panic("no column is named {shown.headings[0]}")
  columns = plain.columns[first..first + shown.headings.size]
  expect shown.headings == columns.map(column => column.name)
  expect first <= cursor.column < first + columns.size
  expect shown.has_more_to_left == (first > 0)
  expect shown.has_more_to_right == (first + columns.size < plain.columns.size)

  top = shown.rows[0].power
  expect shown.rows.size == min(plain.rows, shown.room)
  expect top <= cursor.row < top + shown.rows.size and top + shown.rows.size <= plain.rows
  for offset, row in shown.rows {
    expect row.power == top + offset
    for index, column in columns {
      expect stands_for(row.cells[index].text, column.cell(row.power))
      expect row.cells[index].is_marked == is_counterexample(plain, column.name, row.power)
    }
  }
}

fn cell_in_words(plain: PlainSheet, cursor: Cursor) -> Text {
  column = plain.columns[cursor.column]
  "q^{cursor.row}: {if cursor.row < column.terms.size { column.cell(cursor.row) } else { "blank" }}"
}

fn expect_selection(lines: [Text], plain: PlainSheet, cursor: Cursor) {
  column = plain.columns[cursor.column]
  cell = if column.problem is none { " {cell_in_words(plain, cursor)}" } else { "" }
  expect stands_for(lines[0], column.line)
  expect stands_for(lines[1], column.status() + cell)
}

test "wherever the cursor goes, each figure is under its own column and power" (seed: u64) {
  var rng = random.new(seed), cursor = Cursor {}
  plain = drawn.sheet(edit rng)
  if plain.columns.is_empty() { return }
  size = (drawn.between(edit rng, 30, 120), drawn.between(edit rng, 15, 30))
  var screen = open(Sheet.parse(plain.text()), size)
  for _ in 0..12 {
    frame = screen.frame_after(cursor.wander(edit rng, plain))
    shown = panes(frame)
    expect_table(shown.grid, plain, cursor)
    expect_selection(shown.selection, plain, cursor)
    if not cursor.is_in_claims {
      highlighted = ui.highlighted_text(frame)
      expect stands_for(highlighted.trim(), plain.columns[cursor.column].cell(cursor.row))
    }
  }
}

fn mark_and_words(outcome: Outcome) -> (Text, Text) {
  match outcome {
    :unchecked(reason) => ("?", "not checked: {reason}")
    :holds(through) => ("✓", "holds through q^{through}, not checked further")
    :refuted(at, words) => ("✗", "fails first at q^{at}: {words}")
  }
}

// A long claim is cut, to leave room for its verdict.
fn as_listed(line: Str) -> Text {
  if line.size <= 36 { line } else { "{line[..35]}…" }
}

fn is_cut_from(shown: Str, full: Str) -> Bool {
  shown.strip_suffix("…") is some(start) and full.starts_with(start) and start.size < full.size
}

test "however the list is scrolled, each claim has its own verdict" (seed: u64) {
  var rng = random.new(seed), cursor = Cursor {}
  plain = drawn.sheet(edit rng)
  if plain.claims.is_empty() { return }
  var screen = open(Sheet.parse(plain.text()), (drawn.between(edit rng, 40, 120), 24))
  count = min(plain.claims.size, 5)
  for _ in 0..12 {
    keys = if cursor.is_in_claims { "" } else { "\t" }
    cursor.is_in_claims = true
    frame = screen.frame_after(keys + cursor.wander_in_claims(edit rng, plain))
    lines = panes(frame).claims
    var first = 0
    if count < plain.claims.size {
      first = (lines[count].words().get(1)?.to_int() else panic("it gives no range")) - 1
      expect lines[count] == "claims {first + 1} to {first + count} of {plain.claims.size}"
    }

    expect first <= cursor.claim_index < first + count
    for offset, listed in plain.claims[first..first + count] {
      (mark, words) = mark_and_words(listed.outcome)
      full = "{mark} {as_listed(listed.line)} {words}"
      expect lines[offset] == full or is_cut_from(lines[offset], full)
    }

    if cursor.is_in_claims {
      expect ui.highlighted_text(frame).trim() == as_listed(plain.claims[cursor.claim_index].line)
    }
  }
}

test "v shows the cell or the claim that's selected" (seed: u64) {
  var rng = random.new(seed), cursor = Cursor {}
  plain = drawn.sheet(edit rng)
  if plain.columns.is_empty() { return }
  var screen = open(Sheet.parse(plain.text()), (80, 40))
  for _ in 0..4 {
    shown = dialog_text(screen.frame_after(cursor.wander_in_table(edit rng, plain) + "v"))
    column = plain.columns[cursor.column]
    expect shown == unspaced(column.line + column.status() + cell_in_words(plain, cursor))
    _ = screen.frame_after("v")
  }

  _ = screen.frame_after("\t")
  for listed in plain.claims {
    expect dialog_text(screen.frame_after("v"))
      == unspaced(listed.line + mark_and_words(listed.outcome).1)
    _ = screen.frame_after("v{down}")
  }
}
