import random { Rng }
import ./drawn
import ./mistake { Mistake }
import ./sheet { Change }

// An edit of any kind, which the sheet may refuse.
fn drawn_change(edit rng: Rng, current: Sheet) -> Change {
  names = current.columns.map(column => column.name)
  source = drawn.spelling(edit rng, drawn.expression(edit rng, names, 2))
  at = rng.below(names.size + 1)
  if at == names.size or rng.below(6) == 0 {
    return :insert_column(at, Column.parse("{["f", "h", "k"][rng.below(3)]} = {source}"))
  }

  compared = Claim.parse("{names[at]} = {names[rng.below(names.size)]} mod {1 + rng.below(3)}")
  match rng.below(7) {
    0 => :set_rows(drawn.between(edit rng, 1, 30))
    1 => :replace_column(at, Column.parse("{names[at]} = {source}"))
    2 => :replace_column(at, Column.parse("k = {current.columns[at].source}"))
    3 => :remove_column(at)
    4 if not current.claims.is_empty() => :remove_claim(rng.below(current.claims.size))
    5 if not current.claims.is_empty() => :replace_claim(rng.below(current.claims.size), compared)
    else => :add_claim(compared)
  }
}

fn expect_nothing_stale(kept: Kept, current: Sheet) {
  afresh = Results.of(current)
  for index, column in kept.columns {
    (shown, expansion) = (column else continue, afresh.columns[index])
    if shown.summary() is some(summary) { expect summary == expansion.summary() }
    for row in 0..current.rows {
      match shown.cell(row) {
        some(:figure(digits)) => expect expansion.digits(row) == digits
        some(:blank) => expect expansion.digits(row) is none
        none => {}
      }
    }
  }

  for index, finding in kept.findings {
    if finding is some(shown) { expect shown == afresh.findings[index] }
  }
}

test "after any edits, what's kept is what the finished work gives" (seed: u64) {
  var rng = random.new(seed)
  var current = Sheet.parse(drawn.sheet(edit rng).text())
  finished = Frozen.of(Results.of(current))
  for _ in 0..4 {
    current = current.after(drawn_change(edit rng, current)) catch Mistake(_) { continue }
    expect_nothing_stale(Kept.of(current, finished), current)
  }
}

test "with any other number of rows, what's kept is what the finished work gives" (seed: u64) {
  var rng = random.new(seed)
  start = Sheet.parse(drawn.sheet(edit rng).text())
  finished = Frozen.of(Results.of(start))
  for rows in [1, max(start.rows - 1, 1), start.rows + 1, drawn.between(edit rng, 1, 40)] {
    current = start.after(:set_rows(rows))
    expect_nothing_stale(Kept.of(current, finished), current)
  }
}

// The last column's cells that are kept after the change, with _ for a blank.
fn cells_kept(start: Sheet, change: Change) -> Text {
  current = start.after(change)
  kept = Kept.of(current, Frozen.of(Results.of(start)))
  expect_nothing_stale(kept, current)
  List
    .filled_by(current.rows, row => match kept.columns[kept.columns.size - 1]?.cell(row) {
      some(:figure(digits)) => digits
      some(:blank) => "_"
      none => "."
    })
    .join(" ")
}

test "a column keeps the cells that a change of rows can't alter" {
  // The formula, and what it keeps when 4 rows become 6, and when they become 2.
  (source, with_more, with_fewer) = each(
    ("1 + 2*s^2", "1 0 2 12 . .", "1 0"),
    ("1/prod(1 - q^n)", "1 1 2 3 . .", "1 1"),
    ("prod(1 - q^n)^-1/prod(1 - q^n)^2", "1 3 9 22 . .", "1 3"),
    ("[5, 6] + s", "5 7 _ _ _ _", "5 7"),
    ("s[2n]", "0 3 . . . .", ". ."),
    ("hecke(2, s, weight 2)", "0 3 . . . .", ". ."),
    // This one is whole until q^4.
    ("(2*s + q^4)/2", ". . . . . .", ". ."),
  )
  start = Sheet.parse("rows 4\ncolumn s = sigma(1)\ncolumn f = {source}")
  expect cells_kept(start, :set_rows(6)) == with_more
  expect cells_kept(start, :set_rows(2)) == with_fewer
}

test "a guess, and what uses it, keeps the cells that its new terms can't alter" {
  // The formula, and what it keeps when a term is added to [1, 2, 4], changed or erased.
  (source, if_added, if_changed, if_erased) = each(
    ("g", "1 2 4 . .", "1 . . . .", "1 2 . . ."),
    ("g^2", "1 4 12 . .", "1 . . . .", "1 4 . . ."),
    ("g + [7]", "8 _ _ _ _", "8 . . . .", "8 _ _ _ _"),
    ("g[2n]", "1 4 . . .", ". . . . .", ". . . . ."),
    ("(g - 1)/2", ". . . . .", ". . . . .", ". . . . ."),
  )
  start = Sheet.parse("rows 5\ncolumn g = [1, 2, 4]\ncolumn f = {source}")
  expect cells_kept(start, :replace_column(0, Column.parse("g = [1, 2, 4, 7]"))) == if_added
  expect cells_kept(start, :replace_column(0, Column.parse("g = [1, 3, 4]"))) == if_changed
  expect cells_kept(start, :replace_column(0, Column.parse("g = [1, 2]"))) == if_erased
}

test "whatever is typed into a guess, what's kept is what the finished work gives" (seed: u64) {
  var rng = random.new(seed)
  terms = drawn.small_terms(edit rng, rng.below(12))
  rest = """
    column e = {drawn.spelling(edit rng, drawn.expression(edit rng, ["g"], 2))}
    column f = {drawn.spelling(edit rng, drawn.expression(edit rng, ["e", "g"], 2))}
    column same = {terms}
    claim g = same
    claim e = f mod 2
    claim f is multiplicative
    claim g is an eigenform of weight 1
    """
  rows = drawn.between(edit rng, 1, 14)
  finished = Frozen.of(Results.of(Sheet.parse("rows {rows}\ncolumn g = {terms}\n{rest}")))
  for _ in 0..6 {
    at = rng.below(terms.size + 1)
    typed = terms[..at] + drawn.small_terms(edit rng, rng.below(4))
    now = if rng.below(3) == 0 { drawn.between(edit rng, 1, 14) } else { rows }
    current = Sheet.parse("rows {now}\ncolumn g = {typed}\n{rest}")
    expect_nothing_stale(Kept.of(current, finished), current)
  }
}
