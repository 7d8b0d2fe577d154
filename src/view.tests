// Hand-written cases of the screen and its keys. Those with unfinished work are in waiting.tests,
// and the drawn ones are in drawn_screens.tests and drawn_edits.tests.
import ./driver { Screen, open }
import ./keystrokes { backspace, clear_line, delete, down, end, escape, left, paste, right, up }
import ./readback { dialog_text, unspaced }
import ./sheet { Sheet }

// The table

test "each row is a power, and unknown coefficients are blank" {
  var screen = open(Sheet.parse("rows 4\ncolumn s = sigma(1)\ncolumn g = [7, -8]"))
  expect screen.press("")[..5] == ["n s g", "0 │ 0 7", "1 │ 1 -8", "2 │ 3", "3 │ 4"]
  lines = screen.press(right + end)
  expect lines.has("g = [7, -8]") and lines.has("known through q^1 q^3: blank")
}

test "the table scrolls to the cursor, and marks the columns that are out of sight" {
  var screen = open(Sheet.example(), (40, 16))
  expect screen.press(end)[0] == "n E4 E6 ›"
  expect screen.press(right.repeat(9))[0] == "n ‹ guess s11"
  expect ui.highlighted_text(screen.frame_after("")).trim() == "8953433085010371085284"
}

test "a number that doesn't fit is never shown as a shorter one" {
  var screen = open(Sheet.parse("rows 2\ncolumn a = 10^40 + 123"))
  lines = screen.press("")
  expect lines[1] == "0 │ 1000000000000…000000000123"
  expect lines.has("known through q^1 q^0: 10000000000000000000000000000000000000123")
}

test "an undefined column says why" {
  var screen = open(Sheet.parse("column a = 1/q"))
  expect screen.press(down).has("undefined: a quotient has a negative power of q")
}

test "any size of terminal can be drawn on" {
  var screen = open(Sheet.example(), (each(1, 8, 12, 200), each(1, 4, 200)))
  _ = screen.press(end + right)
  expect (screen.state.row, screen.state.column) == (99, 1)
}

test "17 lines have room for a row of the table, a full list of claims and a refused line" {
  var screen = open(Sheet.example(), (80, 17 - 1))  // main draws the title line
  lines = screen.press("h4\rh6\rh2, character [0, 1, 2]\r")
  expect lines[1].starts_with("0 │ 1 1") and lines.has("claims 2 to 6 of 6")
  expect lines.last_items(3) == [
    "New claim E4 is an eigenform of weight 2, character [0, 1, 2]",
    "Not done: χ(2) has to be 1 or -1, since 2 shares no factor with the character's",
    "length, 3",
  ]
}

// Columns and rows

test "a column is added after the cursor, and a q in its formula doesn't quit" {
  var screen = open(Sheet.parse(""))
  expect screen.press("edh").has("This sheet has no columns yet.")
  lines = screen.press("af = 1/(1 - q)\rah = f^2\r{left}ag = 2*f\r")
  expect lines[0] == "n f g h" and lines[3] == "2 │ 1 2 3" and lines.has("g = 2*f")
  expect not screen.session.has_quit()
}

test "editing a column changes those that use it" {
  var screen = open(Sheet.parse("column f = 1 + q\ncolumn g = f^2"))
  expect screen.press("e + q\r")[2] == "1 │ 2 4"
  expect screen.press("u")[2] == "1 │ 1 2"
  expect screen.press("u").has("Not done: there's nothing to undo")
}

test "a line that's refused stays to be corrected, and Esc drops it" {
  var screen = open(Sheet.parse("column f = q"))
  lines = screen.press("ag = (f\r")
  expect lines.has("New column g = (f") and lines.has("Not done: expected ) at the end")
  expect screen.press(")\r")[0] == "n f g"
  _ = screen.press("e{clear_line}g = 5{escape}")
  expect screen.press("").has("g = (f)") and screen.state.mode is :browsing
}

test "a deleted column comes back with undo, and one that's in use stays" {
  var screen = open(Sheet.parse("column f = q\ncolumn g = f"))
  expect screen.press("d").has("Not done: g needs a column named f")
  expect screen.press("{right}d")[0] == "n f" and screen.state.column == 0
  expect screen.press("u")[0] == "n f g"
}

test "the number of rows can be changed, and the cursor stays in the table" {
  var screen = open(Sheet.parse("column f = sigma(0)"))
  expect screen.press("g120\r").has("Not done: the powers go from 0 to 99")
  _ = screen.press(escape)
  expect screen.press("r121\rg120\r").has("known through q^120 q^120: 16")
  expect screen.press("r7\r").has("known through q^6 q^6: 4")
}

// Claims

test "m and c make claims about the column under the cursor" {
  var screen = open(Sheet.parse("column s = sigma(1)\ncolumn t = sigma(3)"))
  lines = screen.press("mmct mod 6\rct mod 12\r")
  expect lines.has("✓ s is multiplicative holds through q^99, not checked further")
  expect lines.has("✓ s = t mod 6 holds through q^99, not checked further")
  expect lines.has("✗ s = t mod 12 fails first at q^2: 3 and 9 leave 3 and 9 mod 12")
  expect lines[3] == "2 │ 3✗ 9✗" and screen.state.sheet.claims.size == 3
}

test "h starts an eigenform claim, which follows the guess that it's about" {
  var screen = open(Sheet.example().after(:remove_claim(3)))
  expect screen.press("{right}{right}h").has("New claim Delta is an eigenform of weight")
  expect screen.press("12\r")
    .has("✓ Delta is an eigenform of weight 12 holds through q^99, not checked further")

  listed = "guess is an eigenform of weight 12"
  lines = screen.press("{right}{right}h12\r")
  expect lines.any(line => line.starts_with("✗ {listed} fails first at q^4:"))
  expect lines[5] == "4 │ 17520 -532728 -1472 -1472 576✗ 4196353"
  words = "fails first at q^4: a(1) * T2(2) = 1 * 2624 = 2624, but a(2) * a(2) = -24 * -24 = 576"
  expect dialog_text(screen.frame_after("\tv")) == unspaced(listed + words)
  _ = screen.press("v{up}\r\t{down}\r")
  expect (screen.state.row, screen.state.column) == (4, 4)
  expect screen.press(backspace).has("? {listed} not checked: too few terms are known")
  expect screen.press("-1472\r").has("✓ {listed} holds through q^4, not checked further")
}

test "a refused eigenform claim or operator says why, and leaves the sheet as it was" {
  var screen = open(Sheet.example())
  start = each("h", "aA = hecke(2, Delta, weight ")
  (rest, reason) = each(
    ("", "a weight is a whole number from 1 to 2^56"),
    ("2, level 0", "a level is a whole number, 1 or more"),
    (
      "2, character [0, 1, 1, -1]",
      "χ(2) has to be 0, since 2 shares a factor with the character's length, 4",
    ),
  )
  expect screen.press("{start}{rest}{if start == "h" { "" } else { ")" }}\r")
    .join(" ")
    .contains("Not done: {reason}")
  expect screen.state.sheet.value == Sheet.example() and screen.state.past.is_empty()
}

test "a claim can be edited and deleted" {
  var screen = open(Sheet.parse("column f = [1]\ncolumn g = 8\nclaim f = g"))
  expect screen.press("\te mod 7\r").has("✓ f = g mod 7 holds through q^0, not checked further")
  expect screen.press("af = h\r").has(`Not done: "f = h" needs a column named h`)
  _ = screen.press(escape)
  expect screen.press("dde\r").has("No claims yet. Press m or c on a column.")
}

test "an eigenform claim can be edited, and that undone" {
  var screen = open(Sheet.parse("rows 9\ncolumn s = sigma(1)"))
  holding = "✓ s is an eigenform of weight 2 holds through q^8, not checked further"
  expect screen.press("h2\rh2\r").has(holding) and screen.state.sheet.claims.size == 1
  expect screen.press("\te, level 2\r").any(line => line.contains("fails first at q^4"))
  expect screen.press("u").has(holding)
}

test "Enter on a claim goes to its counterexample" {
  var screen = open(Sheet.example())
  expect screen.press("\t{down.repeat(9)}\r").has("known through q^4 q^4: 576")
  expect ui.highlighted_text(screen.frame_after("")).trim() == "576"
}

test "Enter on a claim that holds goes to the last power that was checked" {
  var screen = open(Sheet.parse("column f = q\ncolumn g = [0, 1, 0]\nclaim g = f"))
  expect screen.press("\t\r").has("known through q^2 q^2: 0")
}

test "Esc, or going to a power, leaves the list of claims for the table" {
  var screen = open(Sheet.example())
  claims_hint = "Enter go there a add e edit d delete Tab table x export ? help q quit"
  table_hint = "a add e edit m multiplicative c compare Tab claims x export ? help q quit"
  expect screen.press("\t").last() == claims_hint
  expect screen.press(escape).last() == table_hint and screen.state.pane is :grid
  expect screen.press("\tg7\r").last() == table_hint and screen.state.pane is :grid
  expect ui.highlighted_text(screen.frame_after("")).trim() == "82560"
  expect (screen.state.row, screen.state.column) == (7, 0)
}

test "a long list of claims scrolls" {
  var screen = open(Sheet.parse("column f = q"))
  for modulus in 2..=9 { _ = screen.press("cf mod {modulus}\r") }
  expect screen.press("").has("claims 4 to 8 of 8")
  expect screen.press("\t{up.repeat(7)}").has("claims 1 to 5 of 8")
}

test "at 80 columns an eigenform claim shows beside its position, and v shows a longer one" {
  long = "guess is an eigenform of weight 12, level 15, character [0, 1, -1, -1, 1]"
  text = "{Sheet.example().text()}claim Delta is an eigenform of weight 12\nclaim {long}"
  var screen = open(Sheet.parse(text))
  lines = screen.press("\t{down.repeat(5)}")
  expect lines.has("✓ Delta is an eigenform of weight 12 holds through q^99, not checked further")
  expect lines.has(
    "✗ guess is an eigenform of weight 12,… fails first at q^4: a(1) * T2(2) = 1 * …"
  )
  words = "fails first at q^4: a(1) * T2(2) = 1 * -1472 = -1472, but a(2) * a(2) = -24 * -24 = 576"
  expect dialog_text(screen.frame_after("v")) == unspaced(long + words)
}

// Typing a guess

test "a guess is typed down its column, and its claim follows" {
  var screen = open(Sheet.parse("column g = []\ncolumn e = prod(1 - q^n)\nclaim g = e"))
  expect screen.press("").has("? g = e not checked: too few terms are known")
  expect screen.press("1\r-1\r").has("✓ g = e holds through q^1, not checked further")
  expect screen.press("10\r").has("✗ g = e fails first at q^2: 10 is not -1")
  expect screen.press("g2\r-1\r").has("g = [1, -1, -1]")
  expect screen.press("{backspace}{backspace}")
    .has("✓ g = e holds through q^0, not checked further")
  expect screen.press("{backspace}{backspace}").has("g = []")
}

test "typing a guess past the last row doesn't lose a term unannounced" {
  var screen = open(Sheet.parse("rows 3\ncolumn g = []"))
  expect screen.press("1\r2\r3\r").has("That's the last row. Press r for more.")
  expect screen.press("4\r")
    .has("Replaced the guess at q^2. That's the last row. Press r for more.")
  expect screen.press("ur4\r{down}4\r").has("g = [1, 2, 3, 4]")
}

test "a term can be typed only where a guess can take it" {
  var screen = open(Sheet.parse("column g = [1]\ncolumn f = q"))
  expect screen.press("{down}{down}5").has("Not done: a guess has no gaps, so type q^1 first")
  expect screen.press("g1\r1.5\r").has("Not done: a coefficient is a whole number")
  _ = screen.press(escape)
  expect screen.press("{right}5").any(line => line.starts_with("Not done: only a guess"))
  expect screen.state.past.is_empty()
}

// The example, with the cursor in its column `guess`, which is known through q^4.
fn example_at_guess(row: Int) -> Screen {
  var screen = open(Sheet.example())
  _ = screen.press(right.repeat(4) + down.repeat(row))
  screen
}

test "terms that are typed in the wrong place stay refused, and only e opens a formula" {
  var screen = example_at_guess(6)
  expect screen.press("-6048\r-16744\r").has("Not done: a guess has no gaps, so type q^5 first")
  expect screen.press("{left}{left}4\r0\r").any(line => line.starts_with("Not done: only a guess"))
  expect screen.state.sheet.value == Sheet.example() and screen.state.past.is_empty()
  expect screen.press("e").has("Column Delta = q*prod(1 - q^n)^24")
}

test "the Delete key erases a guess's last term" {
  var screen = example_at_guess(0)
  lines = screen.press(delete)
  expect lines.last() == "Erased the guess at q^4." and screen.state.row == 4
  expect lines.has("guess = [0, 1, -24, 252]")
  expect lines.has("✓ guess = Delta holds through q^3, not checked further")
}

test "a second Enter between two terms does nothing" {
  var screen = example_at_guess(5)
  expect screen.press("4830\r\r-6048\r").has("guess = [0, 1, -24, 252, 576, 4830, -6048]")
  expect screen.state.row == 7
}

// Pasting

test "a pasted number starts a term, as a typed one does" {
  var screen = example_at_guess(5)
  expect screen.press(paste("4830{each("\n", "\r", "\r\n")}")).has("Coefficient 4830")
  expect screen.state.sheet.value == Sheet.example()
  longer = "guess = [0, 1, -24, 252, 576, 4830]"
  expect screen.press("\r").has(longer) and screen.state.row == 6
  expect screen.press(paste("-6048")).has("Coefficient -6048")
  expect screen.press(escape).has(longer) and screen.state.mode is :browsing
  expect screen.press(down + down + paste("5"))
    .has("Not done: a guess has no gaps, so type q^6 first")
}

test "a pasted number may have a plus sign and leading zeros" {
  var screen = example_at_guess(5)
  expect screen.press(paste("+007")).has("Coefficient +007")
  expect screen.press("\r").has("guess = [0, 1, -24, 252, 576, 7]")
}

pub const not_a_number = "Not done: only one whole number can be pasted onto a cell"
pub const not_in_claims = "Not done: nothing can be pasted into the list. Press a or e first"

test "any other paste is refused, and doesn't act as keys" {
  var screen = example_at_guess(5)
  for text in ["4830, -6048", "4830\n-6048", "dq"] {
    expect not screen.press(down + up).has(not_a_number)
    expect screen.press(paste(text)).has(not_a_number)
  }

  expect screen.press("\t" + paste("5")).has(not_in_claims)
  expect screen.state.sheet.value == Sheet.example() and not screen.session.has_quit()
}

test "a paste into an open line is added to it, and one into the help is ignored" {
  var screen = example_at_guess(5)
  expect screen.press("4" + paste("830\n")).has("Coefficient 4830")
  expect screen.press("\ra" + paste("b = [1,\n2]")).has("New column b = [1, 2]")
  _ = screen.press("\r?" + paste("5"))
  expect screen.state.mode is :reading_help and screen.state.notice is none
}

// Edits of every kind, and undoing them

test "an edit changes what's selected, and nothing else" {
  at = each(0..3)
  before = List.filled_by(3, i => "column g{i} = [{i}, 1, 2]")
    + ["column f = q"]
    + List.filled_by(3, i => "claim f = f mod {i + 2}")
  (to_column, to_claim) = (right.repeat(at), "\t" + down.repeat(at))

  // The keys, the line that they change, and what takes its place.
  edits: List<(Text, Int, List<Text>)> = [
    ("{to_column}e + q\r", at, ["column g{at} = [{at}, 1, 2] + q"]),
    ("{to_column}d", at, []),
    ("{to_column}ah = 5\r", at, [before[at], "column h = 5"]),
    ("{to_column}{down}-7\r", at, ["column g{at} = [{at}, -7, 2]"]),
    ("{to_column}g3\r7\r", at, ["column g{at} = [{at}, 1, 2, 7]"]),
    ("{to_column}{backspace}", at, ["column g{at} = [{at}, 1]"]),
    ("{to_column}m", 6, [before[6], "claim g{at} is multiplicative"]),
    ("{to_column}cf\r", 6, [before[6], "claim g{at} = f"]),
    ("{to_column}h4\r", 6, [before[6], "claim g{at} is an eigenform of weight 4"]),
    ("{to_claim}e0\r", 4 + at, ["claim f = f mod {at + 2}0"]),
    ("{to_claim}d", 4 + at, []),
  ]
  (keys, line, replacement) = edits[each(0..edits.size)]
  start = Sheet.parse(before.join("\n"))
  var screen = open(start)
  _ = screen.press(keys)
  after = (before[..line] + replacement + before[line + 1..]).join("\n")
  expect screen.state.sheet.value.text() == "rows 100\n{after}\n"
  _ = screen.press("u")
  expect screen.state.sheet.value == start
}

test "undoing terms that are off the screen says which they were" {
  var screen = example_at_guess(5)
  _ = screen.press("4830\r\r-6048\r{left}{end}")
  expect screen.press("u").last() == "Undid typing q^6 of guess."
  expect screen.press("u").last() == "Undid typing q^5 of guess."
  expect screen.press("u").last() == "Not done: there's nothing to undo"
  expect (screen.state.row, screen.state.column) == (99, 3)
}

test "undo names the rows, a claim or a column" {
  var screen = open(Sheet.example())
  _ = screen.press("ab = [1, 2, 3]\rmr50\r")
  expect screen.press("u").last() == "Undid changing the rows from 100 to 50."
  expect screen.press("u").last() == `Undid adding the claim "b is multiplicative".`
  expect screen.press("u").last() == "Undid adding the column b."
}

test "undo names a deleted column, and both names of a renamed one" {
  var screen = open(Sheet.example())
  expect screen.press("ab = q\re{clear_line}c = q\rd").last() == "Deleted c. Press u to undo."
  expect screen.press("u").last() == "Undid deleting the column c."
  expect screen.press("u").last() == "Undid editing the column b and renaming it c."
}

test "what undo says is cut to one line" {
  var screen = open(Sheet.parse("column {"g".repeat(200)} = []"))
  expect screen.press("7\ru").last() == "Undid typing q^0 of {"g".repeat(59)}…"
}

// Dialogs

test "v shows every digit of a long coefficient or counterexample" {
  var screen = open(Sheet.parse("column a = 7*(10^300 - 1)/9\ncolumn b = 0\nclaim a = b"))
  for keys in ["v", "v\tv"] {
    expect dialog_text(screen.frame_after(keys)).contains("7".repeat(300))
  }
}

test "v says so if there are no columns or no claims, and Enter closes that" {
  var screen = open(Sheet.empty())
  expect dialog_text(screen.frame_after("v")) == unspaced("There are no columns.")
  expect not screen.frame_after("\r").text().contains("There are no columns.")
  expect dialog_text(screen.frame_after("\tv")) == unspaced("There are no claims.")
}

test "the help fits an ordinary terminal, and takes the keys until it's closed" {
  var screen = open(Sheet.example())
  text = screen.frame_after("?d").text()
  expect help_text.lines().all(line => text.contains(line))
  expect not screen.frame_after("q").text().contains("FORMULAS")
  expect screen.state.past.is_empty() and not screen.session.has_quit()
}
