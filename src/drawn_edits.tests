// Presses drawn keys, and checks the rules that have to hold whatever is typed.
import big { Integer }
import random
import extra/tui
import ./cursor { Cursor }
import ./drawn
import ./driver { open, open_slow }
import ./keystrokes { backspace, clear_line, down, end, escape, left, paste, right, up }
import ./readback { panes }
import ./sheet { Sheet }
import ./view { not_a_number, not_in_claims }

type Edit =
  | add_column
  | edit_column
  | rename_column
  | delete_column
  | type_term
  | erase_term
  | add_claim
  | edit_claim
  | delete_claim
  | set_rows

// The keys for the edit. Those with different numbers use different names and values.
fn Edit.keys(self, number: Int) -> Text {
  match self {
    :add_column => "anew{number} = [1, 2, 3]\r"
    :edit_column => "e + q\r"
    :rename_column => "e{clear_line}renamed{number} = [4, 5]\r"
    :delete_column => "d"
    :type_term => "{number + 10}\r"
    :erase_term => backspace
    :add_claim => "cf1 mod {number + 10}\r"
    :edit_claim => "\te{clear_line}f1 = g1 mod {number + 10}\r"
    :delete_claim => "\td"
    :set_rows => "r{number + 10}\r"
  }
}

const some_keys: List<Text> = [
  "a",
  "e",
  "d",
  "m",
  "c",
  "u",
  "g",
  "v",
  "?",
  "\t",
  "\r",
  backspace,
  escape,
  up,
  down,
  right,
  left,
  end,
  "3\r",
  "-",
  "r2\r",
  "ah = g*f\r",
  "ak = []\r",
  "cf mod 2\r",
  "h",
  "h2\r",
]

test "whatever is pressed, the cursors stay on the sheet and undo leads back" (choices: List<u8>) {
  start = Sheet.parse("rows 6\ncolumn g = [0, 1]\ncolumn f = sigma(1)\nclaim g = f")
  var screen = open(start, (50, 14))
  for choice in choices.first_items(40) {
    _ = screen.frame_after(some_keys[choice % some_keys.size])
    (state, current) = (screen.state, screen.state.sheet.value)
    expect state.row < current.rows and Sheet.parse(current.text()) == current
    expect current.columns.is_empty() or state.selected_column() is not none
    expect current.claims.is_empty() or state.selected_claim() is not none
  }

  while not screen.state.past.is_empty() { screen.state.undo() }
  expect screen.state.sheet.value == start
}

// What a message about the change has to mention, going by the two sheets alone.
fn differences(first: Sheet, second: Sheet) -> List<Text> {
  var words = List<Text>()
  for (one, other) in [(first, second), (second, first)] {
    if one.rows != other.rows { words.extend(["rows", " {one.rows}"]) }
    for column in one.columns {
      if not other.columns.has(column) { words.push(" {column.name}") }
    }

    for listed in one.claims {
      if not other.claims.has(listed) { words.push(listed.line()) }
    }
  }

  words
}

test "every undo says what it undid" (steps: List<(Edit, u8)>) {
  text = "rows 6\ncolumn g1 = [0, 1]\ncolumn f1 = q\ncolumn g2 = [7, 8, 9]\nclaim g1 = f1"
  var screen = open(Sheet.parse(text), (100, 24)), expected = List<List<Text>>()
  for number, (change, place) in steps.first_items(10) {
    (row, column) = (place % 3, place % 4)
    _ = screen.press("{left.repeat(20)}{right.repeat(column)}g{row}\r")
    before = screen.state.sheet.value
    _ = screen.frame_after_edit(change.keys(number))
    if screen.state.sheet.value == before { continue }
    var words = differences(before, screen.state.sheet.value)
    if change is :type_term { words.push("q^{row} ") }
    if change is :erase_term { words.push("q^{screen.guess().size} ") }
    expected.push(words)
  }

  // Tab makes them alternate between the table and the list of claims.
  for words in reverse expected {
    message = screen.press("\tu").last() else panic("the screen has lines")
    expect message.starts_with("Undid ") and words.all(word => message.contains(word))
  }
}

// Each figure, blank, mark and verdict on a screen that has room for them all, with its place.
fn readings(frame: tui.Frame) -> Set<Text> {
  shown = panes(frame)
  var seen = Set.of(shown.claims)
  seen.retain(line => not line.ends_with("not checked yet") and not line.starts_with("No claims"))
  for row in shown.grid.rows {
    for index, name in shown.grid.headings {
      cell = row.cells[index]
      if cell.text != "." { _ = seen.add("{name} has {cell.text} at {row.power}") }
      if cell.is_marked { _ = seen.add("{name} is marked at {row.power}") }
    }
  }

  seen
}

const additions: List<Text> = [
  "ah = g*f\r",
  "ak = hecke(2, f, weight 2)\r",
  "ak = f/2\r",
  "m",
  "cf\r",
]

const other_edits: List<Text> = [
  "e + q\r",
  "d",
  "u",
  "r3\r",
  "r7\r",
  "\td\t",
  "\te mod 2\r\t",
  "g1\r5\r",
  "g3\r4\r",
  backspace,
  left,
  right,
  right,
]

// With more claims than this, the list scrolls, and so hides some.
const claims_in_view = 5

test "while it works, nothing stale is shown, additions hide nothing, and it ends as usual" (
  seed: u64,
) {
  var rng = random.new(seed)
  text = "rows 5\ncolumn g = [0, 1, 2]\ncolumn f = sigma(1)\ncolumn s = f*g\nclaim g = f"
  var slow = open_slow(Sheet.parse(text), (100, 20)), quick = open(Sheet.parse(text), (100, 20))
  var before = readings(slow.frame_after(""))
  for _ in 0..10 {
    is_addition = rng.below(3) == 0 and slow.state.sheet.claims.size < claims_in_view
    choices = if is_addition { additions } else { other_edits }
    keys = choices[rng.below(choices.size)]
    slow.is_slow = rng.below(8) > 0
    (shown, finished) = (slow.frame_after_edit(keys), quick.frame_after_edit(keys))
    now = readings(shown)
    expect readings(finished).has_all(now)
    if is_addition { expect now.has_all(before) }
    if not slow.is_slow { expect shown.text() == finished.text() }
    before = now
  }
}

type GuessKeys = type_term(i8) | erase | go_up | go_down

test "no term leaves a guess, and Enter never stays put, without the screen saying so" (
  steps: List<GuessKeys>,
) {
  var screen = open(Sheet.parse("rows 3\ncolumn g = {each("[]", "[5, 6]", "[5, 6, 7, 8]")}"))
  for step in steps.first_items(20) {
    (before, row) = (screen.guess(), screen.state.row)
    if step is :type_term(_) and row > before.size { continue }  // Refusing a gap is tested below.
    lines = screen.press(match step {
      :type_term(term) => "{term}\r"
      :erase => backspace
      :go_up => up
      :go_down => down
    })

    (after, message) = (screen.guess(), lines[lines.size - 1])
    for power, term in before {
      expect message.contains("at q^{power}.") == (after.get(power) != term)
    }

    expect message.contains("last row") == (step is :type_term(_) and screen.state.row == row)
  }
}

// The sheet with no terms in the column at `index`, if that's a guess.
fn apart_from_terms(whole: Sheet, index: Size) -> Sheet {
  column = whole.columns[index]
  if column.formula is not :guess(_) { return whole }
  whole.after(:replace_column(index, column.with_terms([])))
}

const number_keys: List<Text> = [
  "\r",
  "\r",
  "\r",
  "-",
  "0",
  "7",
  "25",
  paste("-3\r"),
  paste("d\re\r"),
]

test "wherever numbers are entered, nothing changes but the terms of the selected guess" (
  seed: u64,
) {
  var rng = random.new(seed), cursor = Cursor {}
  plain = drawn.sheet(edit rng)
  if plain.columns.is_empty() { return }
  var screen = open(Sheet.parse(plain.text()))
  for _ in 0..3 {
    var shown = screen.frame_after(cursor.wander_in_table(edit rng, plain)).text()
    selected = screen.state.column
    rest = apart_from_terms(screen.state.sheet.value, selected)
    for _ in 0..10 {
      keys = number_keys[rng.below(number_keys.size)]
      is_idle = keys == "\r" and screen.state.mode is :browsing
      before = replace(edit shown, screen.frame_after(keys).text())
      if is_idle { expect shown == before }
      expect apart_from_terms(screen.state.sheet.value, selected) == rest
    }

    _ = screen.frame_after(escape)
  }
}

const blanks: List<Text> = ["", "", " ", "\n", "\r\n", "\t", "\u{a0}"]

// Any of these keeps a paste from being a whole number, wherever it is among the digits.
const strays: List<Text> = [
  ",",
  ".",
  "d",
  "q",
  "u",
  "x",
  "\re",
  backspace,
  "−",
  "--",
  "1 1",
  "1\r1",
]

test "anywhere, a paste acts as its number does when it's typed, or else is only refused" (
  seed: u64,
) {
  var rng = random.new(seed), cursor = Cursor {}
  plain = drawn.sheet(edit rng)
  if plain.columns.is_empty() { return }
  var pasting = open(Sheet.parse(plain.text())), typing = open(Sheet.parse(plain.text()))
  for _ in 0..6 {
    keys = cursor.wander_in_table(edit rng, plain)
    (_, _) = (pasting.frame_after(keys), typing.frame_after(keys))
    number =
      "{Integer.from_int(drawn.between(edit rng, -9, 9)).pow(drawn.between(edit rng, 1, 30))}"
    (lead, trail) = (blanks[rng.below(blanks.size)], blanks[rng.below(blanks.size)])
    at = rng.below(number.size + 1)
    spoiled = number[..at] + strays[rng.below(strays.size)] + number[at..]

    expect pasting.press(paste(lead + spoiled + trail)).last() == not_a_number
    expect pasting.press("\t" + paste(if at == 0 { spoiled } else { number })).last()
      == not_in_claims
    expect pasting.press("\t" + paste(lead + number + trail)) == typing.press(number)
    expect pasting.state.sheet == typing.state.sheet
    ending = if rng.below(3) == 0 { escape } else { "\r" }
    expect pasting.press(ending) == typing.press(ending)
  }

  expect not pasting.session.has_quit() and pasting.state.export_request is none
}
