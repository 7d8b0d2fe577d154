// The state of the interface, and what the user can do to it. There are no ports here.
import big { Integer }
import unicode
import ./formula
import ./kept { Kept }
import ./mistake { Mistake }
import ./results { Results }
import ./sheet { Change, Claim, Column, Rows, Sheet }

// What the line that's being typed is for.
pub table Question | title: Str    | hint: Str {
  new_column       | "New column"  | "E4 = 1 + 240*sigma(3)   D = q*prod(1 - q^n)^24   g = [0, 1, -24]"
  edit_column      | "Column"      | "Enter accepts, and Esc leaves it as it was"
  coefficient      | "Coefficient" | "Enter accepts it and moves down, and Esc leaves it as it was"
  new_claim        | "New claim"   | "f = g   f = g mod 691   f is multiplicative   f is an eigenform of weight 12"
  edit_claim       | "Claim"       | "f = g   f = g mod 691   f is multiplicative   f is an eigenform of weight 12"
  rows             | "Rows"        | "How many powers of q to work out, from q^0"
  go_to            | "Go to q^"    | "The power to move to"
}

pub data Prompt { question: Question, typed: Text }
pub type Mode = browsing | asking(Prompt) | reading_help | reading_details | confirming_export

// The view asks for an export, and export_file.stet makes it.
pub type ExportRequest = if_free | replacing
pub type Pane = grid | claims

// A message at the bottom. `one_line_news` is cut to one line, and the others wrap.
pub type Notice = news(Text) | one_line_news(Text) | refusal(Text)

// A change that can be undone. `action` says what it was, as in "adding the column f".
pub data PastChange { before: Frozen<Sheet>, action: Text }

// The large values are Frozen because the state is copied for every key.
pub type App {
  pub readonly sheet: Frozen<Sheet>,
  pub readonly past: List<Frozen<PastChange>> = [],
  // These may be of an earlier sheet. They're private, so only `current_results` and `kept` can be
  // shown.
  latest: Frozen<Results>? = none,
  // What `latest` says about the sheet as it is now.
  pub readonly kept: Frozen<Kept>,
  // Why the sheet as it is now couldn't be worked out, if it couldn't.
  pub stop_reason: Text? = none,
  pub readonly row: Size = 0,
  pub readonly column: Size = 0,
  pub readonly claim_index: Size = 0,
  pub pane: Pane = :grid,
  pub mode: Mode = :browsing,
  pub export_request: ExportRequest? = none,
  // It's shown until `controls.clear_notice_on_input` clears it.
  pub notice: Notice? = none,
}
  claim identical(@kept.value, Kept.of(@sheet.value, @latest))

pub fn App.new(take start: Sheet) -> App {
  App { kept: Frozen.of(Kept.of(start, none)), sheet: Frozen.of(start) }
}

pub fn App.receive(edit self, found: Frozen<Results>) {
  // The same results are offered again for every frame.
  if @current_results() is not none { return }
  @latest = found
  @kept = Frozen.of(Kept.of(@sheet.value, @latest))
}

// Returns none until the sheet has been worked out as it is now.
pub fn App.current_results(self) -> Frozen<Results>? {
  claim (result is not none) == (@latest is some(found) and found.sheet == @sheet.value)
  claim if result is some(found) { found.sheet == @sheet.value }

  found = try @latest
  if found.sheet == @sheet.value { found } else { none }
}

// This is none only if the sheet has no columns.
pub fn App.selected_column(self) -> read Column? { @sheet.columns.get(@column) }

// Moves the cursor, which stops at the edges of the table.
pub fn App.move_to(edit self, row: Int, column: Int) {
  @row = nearest_index(row, @sheet.rows)
  @column = nearest_index(column, @sheet.columns.size)
}

// This is none only if the sheet has no claims.
pub fn App.selected_claim(self) -> read Claim? { @sheet.claims.get(@claim_index) }

pub fn App.select_claim(edit self, index: Int) {
  @claim_index = nearest_index(index, @sheet.claims.size)
}

fn nearest_index(wanted: Int, count: Size) -> Size { max(min(wanted, count - 1), 0) }

pub fn App.ask(edit self, question: Question, typed: Str = "") {
  @mode = :asking(Prompt { question, typed })
}

// Acts on the typed line. If it's refused, it stays there to be corrected.
pub fn App.submit(edit self) {
  :asking(prompt) = @mode else return
  @answer(prompt.question, prompt.typed) catch mistake { return @refuse(mistake.message) }
  @mode = :browsing
}

fn App.answer(edit self, question: Question, typed: Str) {
  match question {
    :new_column => @add_column(Column.parse(typed))
    :edit_column => @replace_column(Column.parse(typed))
    :coefficient => @set_coefficient(typed)
    :new_claim => @add_claim(Claim.parse(typed))
    :edit_claim => @replace_claim(Claim.parse(typed))
    :rows => @set_rows(sheet.parse_rows(typed))
    :go_to => @go_to(typed)
  }
}

fn App.go_to(edit self, typed: Str) {
  if typed.trim().to_int() is not some(row) or not 0 <= row < @sheet.rows {
    fail Mistake { message: "the powers go from 0 to {@sheet.rows - 1}" }
  }

  @move_to(row, @column)
  @pane = :grid
}

fn App.set_rows(edit self, rows: Rows) {
  @apply(:set_rows(rows), "changing the rows from {@sheet.rows} to {rows}")
}

// It goes after the selected column, and is selected in turn.
fn App.add_column(edit self, added: Column) {
  at = min(@column + 1, @sheet.columns.size)
  @apply(:insert_column(at, added), "adding the column {added.name}")
  @move_to(@row, at)
  @pane = :grid
}

pub fn App.start_column_edit(edit self) {
  if @selected_column() is some(column) { @ask(:edit_column, column.line()) }
}

fn App.replace_column(edit self, edited: Column) {
  name = @sheet.columns[@column].name
  renaming = if edited.name == name { "" } else { " and renaming it {edited.name}" }
  @apply(:replace_column(@column, edited), "editing the column {name}{renaming}")
}

pub fn App.delete_column(edit self) {
  name = (@selected_column() else return).name
  @apply(:remove_column(@column), "deleting the column {name}") catch mistake {
    return @refuse(mistake.message)
  }

  @notice = :news("Deleted {name}. Press u to undo.")
}

fn App.selected_guess(self) -> List<Integer> {
  if @selected_column() is some(column) and column.formula is :guess(terms) { return terms }
  fail Mistake { message: "only a guess has terms to type. Press a, and enter g = [] to add one" }
}

// Starts typing over the cell under the cursor, which is in a guess or just below it.
pub fn App.start_coefficient(edit self, typed: Str) {
  terms = @selected_guess() catch mistake { return @refuse(mistake.message) }
  if @row > terms.size {
    return @refuse("a guess has no gaps, so type q^{terms.size} first")
  }

  @ask(:coefficient, typed)
}

// A paste with no line open. Text from a book or a web page may have no-break spaces around it.
pub fn App.paste(edit self, text: Str) {
  if @pane is :claims {
    return @refuse("nothing can be pasted into the list. Press a or e first")
  }

  number = unicode.trim(text)
  if formula.parse_integer(number) is none {
    return @refuse("only one whole number can be pasted onto a cell")
  }

  @start_coefficient(number)
}

fn App.set_coefficient(edit self, typed: Str) {
  value = formula.parse_integer(typed.trim())
    else fail Mistake { message: "a coefficient is a whole number" }
  var terms = @selected_guess(), news = List<Text>()
  if terms.get(@row) is some(previous) and previous != value {
    news.push("Replaced the guess at q^{@row}.")
  }

  // The cursor stays here, so the next number that's typed would replace this one.
  if @row == @sheet.rows - 1 { news.push("That's the last row. Press r for more.") }
  if not news.is_empty() { @notice = :news(news.join(" ")) }

  if @row == terms.size { terms.push(value) } else { terms[@row] = value }
  @set_guess(terms, "typing q^{@row}")
  @move_to(@row + 1, @column)
}

pub fn App.erase_last_term(edit self) {
  {
    var terms = @selected_guess()
    if terms.pop() is none { return }
    erased = terms.size
    @set_guess(terms, "erasing q^{erased}")
    @move_to(erased, @column)
    @notice = :news("Erased the guess at q^{erased}.")
  } catch mistake {
    @refuse(mistake.message)
  }
}

fn App.set_guess(edit self, take terms: List<Integer>, action: Str) {
  guess = @sheet.columns[@column].with_terms(terms)
  @apply(:replace_column(@column, guess), "{action} of {guess.name}")
}

// A claim that's already there is selected, and not added again.
fn App.add_claim(edit self, added: Claim) {
  index = @sheet.claims.find(added) else @sheet.claims.size
  if index == @sheet.claims.size {
    @apply(:add_claim(added), "adding the claim \"{added.line()}\"")
  }

  @select_claim(index)
}

pub fn App.claim_multiplicative(edit self) {
  name = (@selected_column() else return).name
  @add_claim(:multiplicative(name)) catch mistake { @refuse(mistake.message) }
}

pub fn App.start_comparison(edit self) {
  if @selected_column() is some(column) { @ask(:new_claim, "{column.name} = ") }
}

pub fn App.start_eigenform_claim(edit self) {
  if @selected_column() is some(column) {
    @ask(:new_claim, "{column.name} is an eigenform of weight ")
  }
}

pub fn App.start_claim_edit(edit self) {
  if @selected_claim() is some(selected) { @ask(:edit_claim, selected.line()) }
}

fn App.replace_claim(edit self, edited: Claim) {
  line = @sheet.claims[@claim_index].line()
  action = "changing the claim \"{line}\" to \"{edited.line()}\""
  @apply(:replace_claim(@claim_index, edited), action)
}

pub fn App.delete_claim(edit self) {
  line = (@selected_claim() else return).line()
  @apply(:remove_claim(@claim_index), "deleting the claim \"{line}\"") catch mistake {
    return @refuse(mistake.message)
  }

  @notice = :news("Deleted \"{line}\". Press u to undo.")
}

// Moves to where the selected claim first fails, or else to the last position that was checked.
pub fn App.visit_claim(edit self) {
  subject = (@selected_claim() else return).subjects()[0]
  finding = @kept.findings[@claim_index] else return
  row = match finding.verdict {
    :unchecked => 0
    :holds(through) => through
    :refuted(position, _) => position
  }

  column = @sheet.columns.find_where(column => column.name == subject)
  @move_to(row, column else panic("a claim is about columns of its sheet"))
  @pane = :grid
}

// Every change to the sheet comes through here, so every one can be undone, and named when it is.
fn App.apply(edit self, take change: Change, action: Str) {
  changed = @sheet.value.after(change)
  if changed == @sheet.value { return }
  @past.push(Frozen.of(PastChange { before: @sheet, action }))
  @switch_to(Frozen.of(changed))
}

pub fn App.undo(edit self) {
  last = @past.pop() else return @refuse("there's nothing to undo")
  @switch_to(last.before)
  @notice = :one_line_news("Undid {last.action}.")
}

fn App.switch_to(edit self, take next: Frozen<Sheet>) {
  @sheet = next
  @kept = Frozen.of(Kept.of(@sheet.value, @latest))
  @move_to(@row, @column)
  @select_claim(@claim_index)
}

pub fn App.refuse(edit self, reason: Str) { @notice = :refusal(reason) }
