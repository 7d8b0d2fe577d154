// The state of the interface, and what the user can do to it. There are no ports here.
import ./formula { Mistake }
import ./results { Results }
import ./sheet { Change, Column, Sheet }

// What the line that's being typed is for.
pub table Question | title: Str   | hint: Str {
  new_column       | "New column" | "E4 = 1 + 240*sigma(3)   D = q*prod(1 - q^n)^24   g = [0, 1, -24]"
  edit_column      | "Column"     | "Enter accepts, and Esc leaves it as it was"
  rows             | "Rows"       | "How many powers of q to work out, from q^0"
  go_to            | "Go to q^"   | "The power to move to"
}

pub data Prompt { question: Question, typed: Text }
pub type Mode = browsing | asking(Prompt)
pub type Notice = news(Text) | refusal(Text)

// The large values are Frozen because the state is copied for every key.
pub data App {
  sheet: Frozen<Sheet>,
  // The sheet before each change, for undo.
  past: List<Frozen<Sheet>> = [],
  // These may be of an earlier sheet. Show only `current_results`.
  latest: Frozen<Results>? = none,
  row: Size = 0,
  column: Size = 0,
  mode: Mode = :browsing,
  // It's shown until the next key.
  notice: Notice? = none,
}

pub fn App.new(take start: Sheet) -> App { App { sheet: Frozen.of(start) } }

// Returns none until the sheet has been worked out as it is now.
pub fn App.current_results(self) -> Frozen<Results>? {
  claim (result is not none) == (@latest is some(found) and found.sheet == @sheet.value)
  claim if result is some(found) { found.sheet == @sheet.value }

  found = try @latest
  if found.sheet == @sheet.value { found } else { none }
}

// This is none only if the sheet has no columns.
pub fn App.selected_column(self) -> read Column? { @sheet.columns.get(@column) }

// Moves the cursor, which stops at the edges of the table.
pub fn App.move_to(edit self, row: Int, column: Int) {
  @row = nearest_index(row, @sheet.rows)
  @column = nearest_index(column, @sheet.columns.size)
}

fn nearest_index(wanted: Int, count: Size) -> Size { max(min(wanted, count - 1), 0) }

pub fn App.ask(edit self, question: Question, typed: Str = "") {
  @mode = :asking(Prompt { question, typed })
}

// Acts on the typed line. If it's refused, it stays there to be corrected.
pub fn App.submit(edit self) {
  :asking(prompt) = @mode else return
  @answer(prompt.question, prompt.typed) catch mistake { return @refuse(mistake.message) }
  @mode = :browsing
}

fn App.answer(edit self, question: Question, typed: Str) {
  match question {
    :new_column => {
      at = min(@column + 1, @sheet.columns.size)
      @apply(:insert_column(at, Column.parse(typed)))
      @move_to(@row, at)
    }
    :edit_column => @apply(:replace_column(@column, Column.parse(typed)))
    :rows => @apply(:set_rows(sheet.parse_rows(typed)))
    :go_to => {
      if typed.trim().to_int() is not some(row) or not 0 <= row < @sheet.rows {
        fail Mistake { message: "the powers go from 0 to {@sheet.rows - 1}" }
      }

      @move_to(row, @column)
    }
  }
}

pub fn App.edit_column(edit self) {
  if @selected_column() is some(column) { @ask(:edit_column, column.line()) }
}

pub fn App.delete_column(edit self) {
  name = (@selected_column() else return).name
  @apply(:remove_column(@column)) catch mistake { return @refuse(mistake.message) }
  @notice = :news("Deleted {name}. Press u to undo.")
}

// Every change to the sheet comes through here, so every one can be undone.
fn App.apply(edit self, take change: Change) {
  changed = @sheet.value.after(change)
  if changed == @sheet.value { return }
  @past.push(replace(edit @sheet, Frozen.of(changed)))
  @move_to(@row, @column)
}

pub fn App.undo(edit self) {
  @sheet = @past.pop() else return @refuse("there's nothing to undo")
  @move_to(@row, @column)
}

pub fn App.refuse(edit self, reason: Str) { @notice = :refusal(reason) }
