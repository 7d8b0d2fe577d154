// Hand-written cases of what the screen shows while the sheet is being worked out.
import extra/term_ui as ui
import ./driver { Screen, open, open_slow }
import ./keystrokes { clear_line, down, left, right, up }
import ./readback { dialog_text, unspaced }
import ./sheet { Sheet }

test "until an edit is worked out, nothing that it may have altered is shown" {
  var screen = open(Sheet.parse("rows 2\ncolumn f = 7*q\ncolumn g = [0, 9]\nclaim f = g"))
  expect screen.press("").has("✗ f = g fails first at q^1: 7 is not 9")
  screen.is_slow = true
  lines = screen.press("e + 2*q\r")
  working = "Working out 2 rows… You can go on editing, or undo (u)."
  expect lines[1..3] == ["0 │ . 0", "1 │ . 9"]
  expect lines.has(working) and lines.has("? f = g not checked yet")
  expect dialog_text(screen.frame_after("v")) == unspaced(working)

  // Enter doesn't go to the old counterexample.
  _ = screen.press("v\t\r")
  expect screen.state.row == 0 and screen.state.pane is :claims
  screen.is_slow = false
  expect screen.press("").has("✓ f = g holds through q^1, not checked further")
}

const working_on_p = "Working out 100 rows… You can go on editing, or undo (u)."
const s3_holds = "✓ s3 is multiplicative holds through q^99, not checked further"
const g_fails = "✗ g = s3 fails first at q^3: 27 is not 28"

// test/run.stet does the same with 100,000 rows, where P really is slow.
fn while_p_is_worked_out() -> Screen {
  text = """
    column s3 = sigma(3)
    column E4 = 1 + 240*s3
    column g = [0, 1, 9, 27]
    claim s3 is multiplicative
    claim g = s3
    """
  var screen = open_slow(Sheet.parse(text))
  _ = screen.press("aP = 1/prod(1 - q^n)\r")
  screen
}

test "figures, blanks, marks and verdicts stay while a new column is worked out" {
  lines = while_p_is_worked_out().press("")
  expect lines[..6] == [
    "n s3 P E4 g",
    "0 │ 0 . 1 0",
    "1 │ 1 . 240 1",
    "2 │ 9 . 2160 9",
    "3 │ 28✗ . 6720 27✗",
    "4 │ 73 . 17520",
  ]
  expect lines.has(s3_holds) and lines.has(g_fails) and lines.has(working_on_p)
}

test "a kept column can be scrolled and viewed, under the line that says what's going on" {
  var screen = while_p_is_worked_out()
  lines = screen.press("{right}g99\r")
  expect lines.has("99 │ 1008324 . 241997760") and lines.has(working_on_p)
  expect dialog_text(screen.frame_after("v"))
    == unspaced("E4 = 1 + 240*s3  known through q^99  q^99: 241997760")
  expect dialog_text(screen.frame_after("v{left}v")) == unspaced(working_on_p)
}

test "a kept counterexample can be viewed and gone to" {
  var screen = while_p_is_worked_out()
  expect dialog_text(screen.frame_after("\t{down}v"))
    == unspaced("g = s3  fails first at q^3: 27 is not 28")
  expect ui.highlighted_text(screen.frame_after("v\r")).trim() == "27"
  expect (screen.state.row, screen.state.column) == (3, 3)
}

test "verdicts stay beside their own claims as others come and go" {
  var screen = while_p_is_worked_out()
  unchecked = "? P is multiplicative not checked yet"
  expect screen.press("m").last_items(5)[..3] == [s3_holds, g_fails, unchecked]
  expect dialog_text(screen.frame_after("\tv")) == unspaced(working_on_p)
  expect screen.press("v{up}{up}d").last_items(4)[..2] == [g_fails, unchecked]
}

test "figures stay under their own headings through more edits and an undo" {
  var screen = while_p_is_worked_out()
  lines = screen.press("e{clear_line}P = 1/prod(1 + q^n)\r{right}d")
  expect lines[..6]
    == ["n s3 P g", "0 │ 0 . 0", "1 │ 1 . 1", "2 │ 9 . 9", "3 │ 28✗ . 27✗", "4 │ 73 ."]
  expect screen.press("u")[4] == "3 │ 28✗ . 6720 27✗"
}

test "an edit hides the columns and claims that depend on it, until it's undone" {
  var screen = while_p_is_worked_out()
  var lines = screen.press("{left}e + q\r")
  expect lines[4] == "3 │ . . . 27" and lines.has("? g = s3 not checked yet")
  lines = screen.press("u")
  expect lines[4] == "3 │ 28✗ . 6720 27✗" and lines.has(g_fails)
}

test "a new column doesn't get the figures of one that had its name or its formula" {
  var screen = while_p_is_worked_out()
  added = each("E4 = 7", "copy = 1 + 240*s3")
  expect screen.press("{right}da{added}\r")[4] == "3 │ 28✗ . 27✗ ."
}

test "with more rows, the old ones and a counterexample stay, but not how far a claim holds" {
  var screen = while_p_is_worked_out()
  lines = screen.press("r200\r{right}g99\r")
  expect lines.has("99 │ 1008324 . 241997760") and lines.has("100 │ . . .")
  expect lines.has(g_fails) and lines.has("? s3 is multiplicative not checked yet")
  working = "Working out 200 rows… You can go on editing, or undo (u)."
  expect dialog_text(screen.frame_after("v"))
    == unspaced("E4 = 1 + 240*s3  {working}  q^99: 241997760")
  expect dialog_text(screen.frame_after("v{down}v")) == unspaced(working)
}

test "with fewer rows, a counterexample stays only if it's still in the table" {
  var screen = while_p_is_worked_out()
  expect screen.press("r4\r").has(g_fails)
  lines = screen.press("r3\r\t{down}\r")
  expect lines[3] == "2 │ 9 . 2160 9" and lines.has("? g = s3 not checked yet")
  expect screen.state.pane is :claims
}

test "typing a guess leaves the terms above it, and a counterexample among them" {
  var screen = while_p_is_worked_out()
  var lines = screen.press("{right}{right}g4\r73\r")
  expect lines[4..6] == ["3 │ 28✗ . 6720 27✗", "4 │ 73 . 17520 ."] and lines.has(g_fails)
  lines = screen.press("g3\r28\r")
  expect lines[3..5] == ["2 │ 9 . 2160 9", "3 │ 28 . 6720 ."]
  expect lines.has(s3_holds) and lines.has("? g = s3 not checked yet")
}

test "with nothing to select, v still says that the sheet is being worked out" {
  var screen = open_slow(Sheet.empty())
  working = "Working out 7 rows… You can go on editing, or undo (u)."
  expect dialog_text(screen.frame_after("r7\r{each("", "\t")}v")) == unspaced(working)
}

test "the table and the verdicts stay if the work stops" {
  var screen = open_slow(Sheet.example())
  before = screen.press("").last_items(6)[..4].join("\n")
  screen.state.stop_reason = "the work ran out of memory"
  stopped = "Stopped: the work ran out of memory. Try fewer rows (r) or undo (u)."
  lines = screen.press("abig = 2^72057594037927936\r")
  expect lines[4] == "3 │ 6720 . -122976 252 252 252 177148" and lines.has(stopped)
  expect lines.last_items(6)[..4].join("\n") == before
  expect dialog_text(screen.frame_after("v")) == unspaced(stopped)
}
