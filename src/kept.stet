// What the screen can show of a sheet, given the last results that were finished. It keeps only
// what the sheet's own results are sure to repeat, and so all of them once they've come.
import ./checks { Verdict }
import ./results { Expansion, Results }
import ./sheet { Claim, Column, Sheet }

pub data Finding { verdict: Verdict, description: Text }

// These are in the sheet's order, and none where there's nothing to show.
pub type Kept {
  pub readonly columns: List<Expansion?>,
  pub readonly findings: List<Finding?>,
  // The column and row of each kept counterexample.
  marks: Set<(Text, Size)>,
}

pub fn Kept.of(current: Sheet, earlier: Frozen<Results>?) -> Kept {
  var by_name = Map<Text, Expansion>()
  for index in current.order {
    column = current.columns[index]
    if kept_column(column, current.rows, by_name, earlier) is some(kept) {
      by_name[column.name] = kept
    }
  }

  findings = current.claims.map(listed => kept_finding(listed, by_name, earlier))
  var marks = Set<(Text, Size)>()
  for index, finding in findings {
    if finding?.verdict is some(:refuted(position, _)) {
      for name in current.claims[index].subjects() { _ = marks.add((name, position)) }
    }
  }

  Kept { columns: current.columns.map(column => by_name.get(column.name)), findings, marks }
}

// `others` has what's kept of the columns that this one uses.
fn kept_column(
  column: Column,
  rows: Size,
  others: Map<Text, Expansion>,
  earlier: Frozen<Results>?,
) -> Expansion? {
  before = try earlier
  position = try before.sheet.columns.find_where(other => other.name == column.name)
  is_unchanged = before.sheet.rows == rows
    and before.sheet.columns[position].formula == column.formula
    and column.formula.inputs().all(name => others.has(name))
  if is_unchanged { before.columns[position] } else { none }
}

fn kept_finding(
  listed: Claim,
  columns: Map<Text, Expansion>,
  earlier: Frozen<Results>?,
) -> Finding? {
  before = try earlier
  position = try before.sheet.claims.find(listed)
  if not listed.subjects().all(name => columns.has(name)) { return none }
  Finding { verdict: before.verdicts[position], description: before.descriptions[position] }
}

// Whether a claim about this column first fails in this row.
pub fn Kept.is_counterexample(self, column: Str, row: Size) -> Bool { @marks.has((column, row)) }
