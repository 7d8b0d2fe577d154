// Presses drawn keys, and checks the rules that have to hold whatever is typed.
import big { Integer }
import random { Rng }
import extra/tui
import ./cursor { Cursor }
import ./drawn { one_of }
import ./driver { open, open_slow }
import ./keystrokes { backspace, clear_line, down, end, escape, left, paste, right, up }
import ./readback { panes }
import ./sheet { Sheet }
import ./view { not_a_number, not_in_claims }

type Edit =
  | add_column
  | edit_column
  | rename_column
  | delete_column
  | type_term
  | erase_term
  | add_claim
  | edit_claim
  | delete_claim
  | set_rows

// The ways to type the edit, starting in the table of a sheet that has the columns f1 and g1. Edits
// with different numbers use different names and values. Some text is pasted, so that its q, m or d
// can't act as a key if there was nothing for e to open.
fn Edit.spellings(self, number: Int) -> List<Text> {
  match self {
    :add_column => ["[1, 2, 3]", "[]", "g1*f1", "hecke(2, f1, weight 2)", "f1/2"].map(
      source => "anew{number} = {source}\r"
    )
    :edit_column => ["e{paste(" + q")}\r"]
    :rename_column => ["e{clear_line}renamed{number} = [4, 5]\r"]
    :delete_column => ["d"]
    :type_term => ["{number}\r"]
    :erase_term => [backspace]
    :add_claim => ["m", "cf1\r", "cf1 mod {number}\r", "h{number}\r"]
    :edit_claim => ["\te{clear_line}f1 = g1 mod {number}\r", "\te{paste(" mod {number}")}\r"]
    :delete_claim => ["\td"]
    :set_rows => ["r{number}\r"]
  }
}

// The keys that move, undo, or open or close a line or a dialog.
const single_keys: List<Text> =
  ["a", "e", "c", "h", "g", "-", "u", "v", "?", "\t", "\r", escape] + [up, down, right, left, end]

test "whatever is pressed, the cursors stay on the sheet and undo leads back" (choices: List<u8>) {
  start = Sheet.parse("rows 6\ncolumn g1 = [0, 1]\ncolumn f1 = sigma(1)\nclaim g1 = f1")
  keys = single_keys + Edit.all.flat_map(change => change.spellings(2))
  var screen = open(start, (50, 14))
  for choice in choices.first_items(40) {
    _ = screen.frame_after(keys[choice % keys.size])
    (state, current) = (screen.state, screen.state.sheet.value)
    expect state.row < current.rows and Sheet.parse(current.text()) == current
    expect current.columns.is_empty() or state.selected_column() is not none
    expect current.claims.is_empty() or state.selected_claim() is not none
  }

  while not screen.state.past.is_empty() { screen.state.undo() }
  expect screen.state.sheet.value == start
}

// What a message about the change has to mention, going by the two sheets alone.
fn differences(first: Sheet, second: Sheet) -> List<Text> {
  var words = List<Text>()
  for (one, other) in [(first, second), (second, first)] {
    if one.rows != other.rows { words.extend(["rows", " {one.rows}"]) }
    for column in one.columns {
      if not other.columns.has(column) { words.push(" {column.name}") }
    }

    for listed in one.claims {
      if not other.claims.has(listed) { words.push(listed.line()) }
    }
  }

  words
}

test "every undo says what it undid" (steps: List<(Edit, u8, u8)>) {
  text = "rows 6\ncolumn g1 = [0, 1]\ncolumn f1 = q\ncolumn g2 = [7, 8, 9]\nclaim g1 = f1"
  var screen = open(Sheet.parse(text), (100, 24)), expected = List<List<Text>>()
  for number, (change, place, way) in steps.first_items(10) {
    (row, column) = (place % 3, place % 4)
    _ = screen.press("{left.repeat(20)}{right.repeat(column)}g{row}\r")
    before = screen.state.sheet.value
    spellings = change.spellings(number + 10)
    _ = screen.frame_after_edit(spellings[way % spellings.size])
    if screen.state.sheet.value == before { continue }
    var words = differences(before, screen.state.sheet.value)
    if change is :type_term { words.push("q^{row} ") }
    if change is :erase_term { words.push("q^{screen.guess().size} ") }
    expected.push(words)
  }

  // Tab makes them alternate between the table and the list of claims.
  for words in reverse expected {
    message = screen.press("\tu").last() else panic("the screen has lines")
    expect message.starts_with("Undid ") and words.all(word => message.contains(word))
  }
}

// Each figure, blank, mark and verdict on a screen that has room for them all, with its place.
fn readings(frame: tui.Frame) -> Set<Text> {
  shown = panes(frame)
  var seen = Set.of(shown.claims)
  seen.retain(line => not line.ends_with("not checked yet") and not line.starts_with("No claims"))
  for row in shown.grid.rows {
    for index, name in shown.grid.headings {
      cell = row.cells[index]
      if cell.text != "." { _ = seen.add("{name} has {cell.text} at {row.power}") }
      if cell.is_marked { _ = seen.add("{name} is marked at {row.power}") }
    }
  }

  seen
}

// Perhaps a move, and then an addition, or else another edit or an undo. There are few numbers, so
// that a name often comes back with another formula, and the rows all fit on the screen.
fn drawn_step(edit rng: Rng, is_addition: Bool) -> Text {
  move = one_of(edit rng, ["", "", "", left, right, right, "g1\r", "g3\r"])
  if not is_addition and rng.below(9) == 0 { return move + "u" }
  changes = Edit.all.filter(change => (change is :add_column | :add_claim) == is_addition)
  number = [2, 3, 4, 7][rng.below(4)]
  move + one_of(edit rng, changes[rng.below(changes.size)].spellings(number))
}

// With more claims than this, the list scrolls, and so hides some.
const claims_in_view = 5

test "while it works, nothing stale is shown, additions hide nothing, and it ends as usual" (
  seed: u64,
) {
  var rng = random.new(seed)
  text = "rows 5\ncolumn g1 = [0, 1, 2]\ncolumn f1 = sigma(1)\ncolumn s = f1*g1\nclaim g1 = f1"
  var slow = open_slow(Sheet.parse(text), (120, 20)), quick = open(Sheet.parse(text), (120, 20))
  var before = readings(slow.frame_after(""))
  for _ in 0..10 {
    is_addition = rng.below(3) == 0 and slow.state.sheet.claims.size < claims_in_view
    keys = drawn_step(edit rng, is_addition)
    slow.is_slow = rng.below(8) > 0
    (shown, finished) = (slow.frame_after_edit(keys), quick.frame_after_edit(keys))
    now = readings(shown)
    expect readings(finished).has_all(now)
    if is_addition { expect now.has_all(before) }
    if not slow.is_slow { expect shown.text() == finished.text() }
    before = now
  }
}

type GuessKeys = type_term(i8) | erase | go_up | go_down

test "no term leaves a guess, and Enter never stays put, without the screen saying so" (
  steps: List<GuessKeys>,
) {
  var screen = open(Sheet.parse("rows 3\ncolumn g = {each("[]", "[5, 6]", "[5, 6, 7, 8]")}"))
  for step in steps.first_items(20) {
    (before, row) = (screen.guess(), screen.state.row)
    if step is :type_term(_) and row > before.size { continue }  // Refusing a gap is tested below.
    lines = screen.press(match step {
      :type_term(term) => "{term}\r"
      :erase => backspace
      :go_up => up
      :go_down => down
    })

    (after, message) = (screen.guess(), lines[lines.size - 1])
    for power, term in before {
      expect message.contains("at q^{power}.") == (after.get(power) != term)
    }

    expect message.contains("last row") == (step is :type_term(_) and screen.state.row == row)
  }
}

// The sheet with no terms in the column at `index`, if that's a guess.
fn apart_from_terms(whole: Sheet, index: Size) -> Sheet {
  column = whole.columns[index]
  if column.formula is not :guess(_) { return whole }
  whole.after(:replace_column(index, column.with_terms([])))
}

const number_keys: List<Text> = [
  "\r",
  "\r",
  "\r",
  "-",
  "0",
  "7",
  "25",
  paste("-3\r"),
  paste("d\re\r"),
]

test "wherever numbers are entered, nothing changes but the terms of the selected guess" (
  seed: u64,
) {
  var rng = random.new(seed), cursor = Cursor {}
  plain = drawn.sheet(edit rng)
  if plain.columns.is_empty() { return }
  var screen = open(Sheet.parse(plain.text()))
  for _ in 0..3 {
    var shown = screen.frame_after(cursor.wander_in_table(edit rng, plain)).text()
    selected = screen.state.column
    rest = apart_from_terms(screen.state.sheet.value, selected)
    for _ in 0..10 {
      keys = one_of(edit rng, number_keys)
      is_idle = keys == "\r" and screen.state.mode is :browsing
      before = replace(edit shown, screen.frame_after(keys).text())
      if is_idle { expect shown == before }
      expect apart_from_terms(screen.state.sheet.value, selected) == rest
    }

    _ = screen.frame_after(escape)
  }
}

const blanks: List<Text> = ["", "", " ", "\n", "\r\n", "\t", "\u{a0}"]

// Any of these keeps a paste from being a whole number, wherever it is among the digits.
const strays: List<Text> = [
  ",",
  ".",
  "d",
  "q",
  "u",
  "x",
  "\re",
  backspace,
  "−",
  "--",
  "1 1",
  "1\r1",
]

test "anywhere, a paste acts as its number does when it's typed, or else is only refused" (
  seed: u64,
) {
  var rng = random.new(seed), cursor = Cursor {}
  plain = drawn.sheet(edit rng)
  if plain.columns.is_empty() { return }
  var pasting = open(Sheet.parse(plain.text())), typing = open(Sheet.parse(plain.text()))
  for _ in 0..6 {
    keys = cursor.wander_in_table(edit rng, plain)
    (_, _) = (pasting.frame_after(keys), typing.frame_after(keys))
    number =
      "{Integer.from_int(drawn.between(edit rng, -9, 9)).pow(drawn.between(edit rng, 1, 30))}"
    (lead, trail) = (one_of(edit rng, blanks), one_of(edit rng, blanks))
    at = rng.below(number.size + 1)
    spoiled = number[..at] + one_of(edit rng, strays) + number[at..]

    expect pasting.press(paste(lead + spoiled + trail)).last() == not_a_number
    expect pasting.press("\t" + paste(if at == 0 { spoiled } else { number })).last()
      == not_in_claims
    expect pasting.press("\t" + paste(lead + number + trail)) == typing.press(number)
    expect pasting.state.sheet == typing.state.sheet
    ending = if rng.below(3) == 0 { escape } else { "\r" }
    expect pasting.press(ending) == typing.press(ending)
  }

  expect not pasting.session.has_quit() and pasting.state.export_request is none
}
