// Draws the table of coefficients, scrolled so that the cursor is in view.
import extra/tui { Frame, Style }
import ./app { App }
import ./kept { KeptColumn }

const min_column_width = 5
const max_column_width = 26
const gap = 2

// The part of one column that's in the visible rows.
type Strip { heading: Text, cells: List<Text>, width: Int }

pub fn draw(edit frame: Frame, state: App) {
  height = min(max(frame.rows - 1, 0), state.sheet.rows)
  top = (state.row - height / 2).clamp(0, state.sheet.rows - height)
  margin = "{state.sheet.rows - 1}".size + 1
  frame.put(margin - 1, 0, "n", Style { dim: true })
  for line in 0..height {
    style = if top + line == state.row { Style { bold: true } } else { Style { dim: true } }
    frame.put(0, line + 1, "{top + line}".pad_start(margin), style)
    frame.put(margin + 1, line + 1, "│", Style { dim: true })
  }

  if state.sheet.columns.is_empty() { return }
  left = margin + 2
  room = frame.columns - left - 2
  strips = List.filled_by(state.sheet.columns.size, index => {
    cells = List.filled_by(height, line => cell_text(state.kept.columns[index], top + line))
    strip(state.sheet.columns[index].name, cells, room - gap)
  })

  // Columns are drawn whole or not at all, since a number that's cut off looks like another.
  (first, end) = visible_columns(strips, state.column, room)
  var x = left
  for index in first..end {
    shown = strips[index]
    is_selected = index == state.column
    heading_style = Style { bold: true, color: if is_selected { :cyan } else { :usual } }
    frame.put(x + gap, 0, fitted(shown.heading, shown.width), heading_style)
    for line, cell in shown.cells {
      row = top + line
      is_cursor = is_selected and row == state.row
      is_wrong = state.kept.is_counterexample(shown.heading, row)
      style = Style {
        color: if is_wrong { :red } else { :usual },
        reverse: is_cursor and state.pane is :grid,
        underline: is_cursor and state.pane is :claims,
      }

      frame.put(x + gap, line + 1, fitted(cell, shown.width), style)
      if is_wrong {
        frame.put(x + gap + shown.width, line + 1, "✗", Style { color: :red })
      }
    }

    x += gap + shown.width
  }

  if first > 0 { frame.put(left - 1, 0, "‹", Style { color: :yellow }) }
  if end < strips.size {
    frame.put(frame.columns - 1, 0, "›", Style { color: :yellow })
  }
}

// A blank means that the coefficient is unknown, so one that's still to come is a dot.
fn cell_text(column: KeptColumn?, row: Size) -> Text {
  match column?.cell(row) {
    some(:figure(digits)) => digits
    some(:blank) => ""
    none => "."
  }
}

fn strip(heading: Str, take cells: List<Text>, room: Int) -> Strip {
  widest = max(heading.size, cells.map(cell => cell.size).max() else 0)
  width = max(min(widest.clamp(min_column_width, max_column_width), room), 1)
  Strip { heading, cells, width }
}

// The range of columns that fit, starting as far left as the selected one allows.
fn visible_columns(strips: [Strip], selected: Size, room: Int) -> (Size, Size) {
  var first = selected, end = selected + 1, used = gap + strips[selected].width
  while first > 0 and used + gap + strips[first - 1].width <= room {
    first -= 1
    used += gap + strips[first].width
  }

  while end < strips.size and used + gap + strips[end].width <= room {
    used += gap + strips[end].width
    end += 1
  }

  (first, end)
}

// Aligns ASCII text to the right. If it's too long, an ellipsis stands for its middle.
fn fitted(text: Str, width: Int) -> Text {
  if text.size <= width { return text.pad_start(width) }
  "{text.first_bytes(width / 2)}…{text.last_bytes((width - 1) / 2)}"
}
