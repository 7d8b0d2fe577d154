// Works out a whole sheet: every column's coefficients, and a verdict on every claim.
import big { Integer }
import ./checks { Verdict }
import ./expand
import ./sheet { Claim, Column, Sheet }

// A column that has a problem has no terms. Writing a huge number in decimal is too slow to do for
// each frame, so `decimals` has the terms as text.
pub type Expansion {
  terms: Frozen<List<Integer>>,
  decimals: Frozen<List<Text>>,
  pub readonly problem: Text? = none,
}
  claim @decimals.value.size == @terms.value.size
  claim every n, term in @terms.value { @decimals.value[n] == signed_decimal(term.value()) }
  claim @problem is none or @terms.value.size == 0

// A verdict with its words, which may quote huge numbers, and so are written only once.
pub data Finding { verdict: Verdict, description: Text }

// It keeps its sheet, so that figures can't be shown under another sheet's headings.
pub type Results {
  pub readonly sheet: Sheet,
  pub readonly columns: List<Expansion>,
  pub readonly findings: List<Finding>,
} where columns.size == sheet.columns.size and findings.size == sheet.claims.size

// Columns that can't have changed since `earlier` are taken from it, so that typing a guess doesn't
// wait for the other columns.
pub fn Results.of(current: Sheet, earlier: Frozen<Results>? = none) -> Results {
  var done = Map<Text, Expansion>(), changed = Set<Text>()
  for index in current.order {
    column = current.columns[index]
    if earlier is some(before)
        and before.sheet.rows == current.rows
        and before.sheet.columns.find(column) is some(position)
        and not changed.has_any(Set.of(column.formula.inputs())) {
      done[column.name] = before.columns[position]
    } else {
      done[column.name] = expansion(column, current.rows, done)
      changed.add(column.name)
    }
  }

  Results {
    sheet: current,
    columns: current.columns.map(column => named(done, column.name)),
    findings: current.claims.map(each_claim => finding(each_claim, done)),
  }
}

fn named(done: Map<Text, Expansion>, name: Str) -> Expansion {
  done.get(name) else panic("a sheet has every column that it names, and inputs come first")
}

fn expansion(column: Column, rows: Size, done: Map<Text, Expansion>) -> Expansion {
  var inputs = expand.Inputs()
  for name in column.formula.inputs() {
    input = named(done, name)

    // This isn't the same as an input with no known terms. One with a pole can't be shifted by q.
    if input.problem is not none { return undefined("it uses {name}, which is undefined") }
    inputs[name] = input.terms
  }

  terms = expand.coefficients(column.formula, rows, inputs) catch e { return undefined("{e}") }
  Expansion { terms: Frozen.of(terms), decimals: Frozen.of(terms.map(term => term.decimal())) }
}

fn undefined(problem: Str) -> Expansion {
  Expansion { terms: Frozen.of([]), decimals: Frozen.of([]), problem }
}

fn finding(checked: Claim, done: Map<Text, Expansion>) -> Finding {
  outcome = verdict(checked, done)
  Finding { verdict: outcome, description: description(checked, outcome, done) }
}

fn verdict(checked: Claim, done: Map<Text, Expansion>) -> Verdict {
  match checked {
    :multiplicative(name) => checks.multiplicative(named(done, name).terms.value)
    :eigenform(name, space) => checks.eigenform(named(done, name).terms.value, space)
    :agree(left, right, modulus) =>
      checks.compare(named(done, left).terms.value, named(done, right).terms.value, modulus)
  }
}

fn description(checked: Claim, outcome: Verdict, done: Map<Text, Expansion>) -> Text {
  for name in checked.subjects() {
    if named(done, name).problem is not none { return "not checked: {name} is undefined" }
  }

  outcome.describe()
}

// Every digit of the coefficient of q^row, or none if it's blank.
pub fn Expansion.digits(self, row: Size) -> Text? {
  claim (result is none) == (row >= @terms.value.size)
  claim if result is some(text) { text == signed_decimal(@terms.value[row].value()) }

  @decimals.value.get(row)
}

// How many coefficients are known.
pub fn Expansion.known(self) -> Size { @terms.value.size }

pub fn Expansion.summary(self) -> Text {
  if @problem is some(problem) { return "undefined: {problem}" }
  known = @known()
  if known == 0 { "no terms are known" } else { "known through q^{known - 1}" }
}
