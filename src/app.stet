// The state of the interface, and what the user can do to it. There are no ports here.
import ./results { Results }
import ./sheet { Column, Sheet }

// The large values are Frozen because the state is copied for every key.
pub data App {
  sheet: Frozen<Sheet>,
  // These may be of an earlier sheet. Show only `current_results`.
  latest: Frozen<Results>? = none,
  row: Size = 0,
  column: Size = 0,
}

pub fn App.new(take start: Sheet) -> App { App { sheet: Frozen.of(start) } }

// Returns none until the sheet has been worked out as it is now.
pub fn App.current_results(self) -> Frozen<Results>? {
  claim (result is not none) == (@latest is some(found) and found.sheet == @sheet.value)
  claim if result is some(found) { found.sheet == @sheet.value }

  found = try @latest
  if found.sheet == @sheet.value { found } else { none }
}

// This is none only if the sheet has no columns.
pub fn App.selected_column(self) -> read Column? { @sheet.columns.get(@column) }

// Moves the cursor, which stops at the edges of the table.
pub fn App.move_to(edit self, row: Int, column: Int) {
  @row = nearest_index(row, @sheet.rows)
  @column = nearest_index(column, @sheet.columns.size)
}

fn nearest_index(wanted: Int, count: Size) -> Size { max(min(wanted, count - 1), 0) }
