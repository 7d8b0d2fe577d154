// What the screen can show of a sheet, given the last results that were finished. It keeps only
// what the sheet's own results are sure to repeat, and so all of them once they've come.
import ./checks { Verdict }
import ./formula { Formula }
import ./results { Expansion, Finding, Results }
import ./sheet { Claim, Column, Sheet }

// A column of the earlier results, and how much of it is right for the sheet as it is now.
pub type KeptColumn { expansion: Expansion, extent: Extent }
type Extent = whole | first_rows(Size)

pub type Cell = figure(digits: Text) | blank

// Returns none if that row has yet to be worked out.
pub fn KeptColumn.cell(self, row: Size) -> Cell? {
  if @extent is :first_rows(count) and row >= count { return none }
  if @expansion.digits(row) is some(digits) { :figure(digits) } else { :blank }
}

// Returns none if it's yet to be worked out how far the column is known.
pub fn KeptColumn.summary(self) -> Text? {
  if @extent is :whole { @expansion.summary() } else { none }
}

fn KeptColumn.has_every_figure(self) -> Bool {
  @extent is not :first_rows(count) or count >= @expansion.known()
}

// These are in the sheet's order, and none where there's nothing to show.
pub type Kept {
  pub readonly columns: List<KeptColumn?>,
  pub readonly findings: List<Finding?>,
  // The column and row of each kept counterexample.
  marks: Set<(Text, Size)>,
}

spec fn is_own_column(expansion: Expansion, name: Str, earlier: Frozen<Results>?) -> Bool {
  before = earlier else return false
  any at, column in before.sheet.columns { column.name == name and before.columns[at] == expansion }
}

spec fn is_own_finding(finding: Finding, listed: Claim, earlier: Frozen<Results>?) -> Bool {
  before = earlier else return false
  any at, other in before.sheet.claims { other == listed and before.findings[at] == finding }
}

pub fn Kept.of(current: Sheet, earlier: Frozen<Results>?) -> Kept {
  claim result.columns.size == current.columns.size and result.findings.size == current.claims.size
  claim every at, column in result.columns {
    if column is some(kept) {
      is_own_column(kept.expansion, current.columns[at].name, earlier)
    }
  }

  claim every at, finding in result.findings {
    if finding is some(kept) { is_own_finding(kept, current.claims[at], earlier) }
  }

  var by_name = Map<Text, KeptColumn>()
  for index in current.order {
    invariant every name, kept in by_name { is_own_column(kept.expansion, name, earlier) }

    column = current.columns[index]
    if kept_column(column, current.rows, by_name, earlier) is some(kept) {
      by_name[column.name] = kept
    }
  }

  findings = current.claims.map(listed => kept_finding(listed, by_name, earlier))
  var marks = Set<(Text, Size)>()
  for index, finding in findings {
    if finding?.verdict is some(:refuted(position, _)) {
      for name in current.claims[index].subjects() { _ = marks.add((name, position)) }
    }
  }

  Kept { columns: current.columns.map(column => by_name.get(column.name)), findings, marks }
}

// `others` has what's kept of the columns that this one uses.
fn kept_column(
  column: Column,
  rows: Size,
  others: Map<Text, KeptColumn>,
  earlier: Frozen<Results>?,
) -> KeptColumn? {
  claim if result is some(kept) { is_own_column(kept.expansion, column.name, earlier) }

  before = try earlier
  position = try before.sheet.columns.find_where(other => other.name == column.name)
  expansion = before.columns[position]
  previous = before.sheet.columns[position].formula
  row_counts = RowCounts { before: before.sheet.rows, now: rows }
  extent = if previous == column.formula {
    unedited_extent(column.formula, expansion, others, row_counts)
  } else {
    edited_extent(previous, column.formula, row_counts)
  }

  KeptColumn { expansion, extent: try extent }
}

// How many rows the earlier table had, and how many the sheet has now.
type RowCounts { before: Size, now: Size }

fn RowCounts.in_both(self) -> Size { min(@before, @now) }

// An edited guess keeps the terms above the first that changed. Any other new formula keeps
// nothing.
fn edited_extent(previous: Formula, edited: Formula, rows: RowCounts) -> Extent? {
  (:guess(a), :guess(b)) = (previous, edited) else return none
  var same_terms = 0
  while same_terms < min(a.size, b.size) and a[same_terms] == b[same_terms] { same_terms += 1 }
  :first_rows(min(same_terms, rows.in_both()))
}

// A column with the same formula is whole, unless the rows or the columns that it uses have
// changed.
fn unedited_extent(
  source: Formula,
  expansion: Expansion,
  others: Map<Text, KeptColumn>,
  rows: RowCounts,
) -> Extent? {
  var inputs = List<KeptColumn>()
  for name in source.inputs() { inputs.push(try others.get(name)) }
  if rows.now == rows.before and inputs.all(input => input.extent is :whole) { return :whole }

  // A column is blank from its first blank on, so if that blank is sure to stay, everything is.
  sure = try sure_rows(source, expansion, inputs, rows)
  if expansion.known() < sure { :whole } else { :first_rows(sure) }
}

// How many of a column's first rows a change to the rows or to its inputs can't have altered.
// Returns none if it may have altered any of them.
fn sure_rows(
  source: Formula,
  expansion: Expansion,
  inputs: [KeptColumn],
  rows: RowCounts,
) -> Size? {
  match reach(source) {
    :earlier_rows => {
      var fewest = rows.in_both()
      for input in inputs {
        if input.extent is :first_rows(count) { fewest = min(fewest, count) }
      }

      fewest
    }
    // More terms never change a figure, but they may fill a blank, and fewer may leave one.
    :later_rows if rows.now >= rows.before and inputs.all(input => input.has_every_figure()) =>
      expansion.known()
    :later_rows | :every_row => none
  }
}

// Which rows can affect a formula's cell, from the fewest to the most. A quotient depends on every
// row, since one term that isn't whole leaves the column undefined.
type Reach = earlier_rows | later_rows | every_row

fn reach(source: Formula) -> Reach {
  match source {
    :number(_) | :q | :column(_) | :guess(_) | :divisor_sum(_, _) | :infinite_product(_, _) =>
      :earlier_rows
    :negated(inner) | :stretched(inner, _) | :derivative(inner) => reach(inner)
    :extracted(inner, _) | :hecke(_, inner, _) => wider(reach(inner), :later_rows)
    :power(base, exponent) => if exponent < 0 { divisor_reach(base) } else { reach(base) }
    :chain(first, rest) => {
      var widest = reach(first)
      for (operator, operand) in rest {
        widest =
          wider(widest, if operator is :divide { divisor_reach(operand) } else { reach(operand) })
      }

      widest
    }
  }
}

// An infinite product starts with 1, so a quotient by it, or by a power of it, is always whole.
fn divisor_reach(divisor: Formula) -> Reach {
  match divisor {
    :infinite_product(_, _) => :earlier_rows
    :power(base, _) => divisor_reach(base)
    else => :every_row
  }
}

fn wider(left: Reach, right: Reach) -> Reach {
  if Int(left) > Int(right) { left } else { right }
}

fn kept_finding(
  listed: Claim,
  columns: Map<Text, KeptColumn>,
  earlier: Frozen<Results>?,
) -> Finding? {
  claim if result is some(finding) { is_own_finding(finding, listed, earlier) }

  before = try earlier
  position = try before.sheet.claims.find(listed)
  finding = before.findings[position]
  for name in listed.subjects() {
    subject = try columns.get(name)
    if subject.extent is :first_rows(count) and not is_settled_by(finding.verdict, count) {
      return none
    }
  }

  finding
}

// Whether that many rows decide the verdict, whatever follows them.
fn is_settled_by(verdict: Verdict, rows: Size) -> Bool {
  match verdict {
    :unchecked => false
    // The next row has the blank where the check stopped.
    :holds(through) => through + 1 < rows
    :refuted(position, _) => position < rows
  }
}

// Whether a claim about this column first fails in this row.
pub fn Kept.is_counterexample(self, column: Str, row: Size) -> Bool { @marks.has((column, row)) }
