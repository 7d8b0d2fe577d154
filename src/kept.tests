import random { Rng }
import ./drawn
import ./formula
import ./sheet { Change }

// An edit of any kind, which the sheet may refuse.
fn drawn_change(edit rng: Rng, current: Sheet) -> Change {
  names = current.columns.map(column => column.name)
  source = drawn.spelling(edit rng, drawn.expression(edit rng, names, 2))
  at = rng.below(names.size + 1)
  if at == names.size or rng.below(6) == 0 {
    return :insert_column(at, Column.parse("{["f", "h", "k"][rng.below(3)]} = {source}"))
  }

  compared = Claim.parse("{names[at]} = {names[rng.below(names.size)]} mod {1 + rng.below(3)}")
  match rng.below(7) {
    0 => :set_rows(drawn.between(edit rng, 1, 30))
    1 => :replace_column(at, Column.parse("{names[at]} = {source}"))
    2 => :replace_column(at, Column.parse("k = {current.columns[at].source}"))
    3 => :remove_column(at)
    4 if not current.claims.is_empty() => :remove_claim(rng.below(current.claims.size))
    5 if not current.claims.is_empty() => :replace_claim(rng.below(current.claims.size), compared)
    else => :add_claim(compared)
  }
}

fn expect_nothing_stale(kept: Kept, current: Sheet) {
  afresh = Results.of(current)
  for index, column in kept.columns {
    if column is some(expansion) { expect expansion == afresh.columns[index] }
  }

  for index, finding in kept.findings {
    if finding is some(shown) {
      expect shown.verdict == afresh.verdicts[index]
      expect shown.description == afresh.descriptions[index]
    }
  }
}

test "after any edits, what's kept is what the finished work gives" (seed: u64) {
  var rng = random.new(seed)
  var current = Sheet.parse(drawn.sheet(edit rng).text())
  finished = Frozen.of(Results.of(current))
  for _ in 0..4 {
    current = current.after(drawn_change(edit rng, current)) catch formula.Mistake(_) { continue }
    expect_nothing_stale(Kept.of(current, finished), current)
  }
}
