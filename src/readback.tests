// Reads a drawn screen back as a user would, from its characters alone.
import extra/tui { Frame }

// The line, with single spaces between its words.
pub fn spaced(line: Str) -> Text { line.words().list().join(" ") }

pub fn unspaced(text: Str) -> Text { text.replace(" ", "") }

// What's inside the dialog. It's unspaced, since a line may be wrapped anywhere.
pub fn dialog_text(frame: Frame) -> Text {
  text = frame.text()
  inside = text.lines().split_where(line => line.contains("╭") or line.contains("╰"))[1]
  unspaced(inside.filter_map(line => line.split_text("│").list().reversed().get(1)).join(""))
}

// The parts of the screen between its rules. The lines of the last two are spaced.
pub data Panes { grid: Grid, selection: List<Text>, claims: List<Text> }

pub data Grid {
  headings: List<Text>,
  has_more_to_left: Bool,
  has_more_to_right: Bool,
  rows: List<Row>,
  // How many rows would fit.
  room: Int,
}

// It has a cell for each heading.
pub data Row { power: Int, cells: List<Cell> }

// `is_marked` is whether it has the ✗ of a counterexample.
pub data Cell { text: Text, is_marked: Bool }

pub fn panes(frame: Frame) -> Panes {
  text = frame.text()
  parts = text.lines().split_where(line => line.starts_with("──"))
  Panes {
    grid: grid(parts[0]),
    selection: parts[1].map(line => spaced(line)),
    claims: parts[2].map(line => spaced(line)),
  }
}

// Columns are aligned to the right, so a figure belongs to the heading that ends where it does.
fn grid(lines: [Str]) -> Grid {
  top = lines[0].char_list()
  var ends = List<Int>()
  for at in 0..top.size {
    is_heading = word_ending_at(top, at) is not "" | "n" | "‹" | "›"
    if is_heading and top.get(at + 1) is none | some(' ') { ends.push(at) }
  }

  Grid {
    headings: ends.map(last => word_ending_at(top, last)),
    has_more_to_left: lines[0].contains("‹"),
    has_more_to_right: lines[0].contains("›"),
    rows: lines[1..].filter(line => not line.is_blank()).map(line => row(line, ends)),
    room: lines.size - 1,
  }
}

fn row(line: Str, ends: [Int]) -> Row {
  power = line.cut_text("│").0.trim().to_int() else panic("a row has no number")
  expect line.trim().starts_with("{power} │")
  chars = line.char_list()
  cells = ends.map(last => Cell {
    text: word_ending_at(chars, last),
    is_marked: chars.get(last + 1) == '✗',
  })

  Row { power, cells }
}

// The word whose last character is at this place in the line, or "" if that's a space.
fn word_ending_at(line: [Char], last: Int) -> Text {
  var word = ""
  for at in reverse 0..=last {
    if line.get(at) is none | some(' ') | some('✗') { break }
    word = "{line[at]}{word}"
  }

  word
}
