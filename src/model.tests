// What formulas and claims mean, worked out slowly from README.md and NOTES.md. It shares no code
// with the program, and has no rule for how far a result is known: blanks spread through the sums.
import big { Integer }

pub type Expression =
  | number(Integer)
  | q
  | column(name: Text)
  | stretched(name: Text, step: Int)
  | guess(List<Int>)
  | sigma(exponent: Int, weights: List<Int>)
  // The product of 1 + sign * q^(a*n + b).
  | prod(sign: Int, a: Int, b: Int)
  | negated(Expression)
  | power(Expression, exponent: Int)
  | extracted(Expression, a: Int, b: Int)
  | deriv(Expression)
  | hecke(m: Int, Expression, PlainSpace)
  | binary(Expression, Operation, Expression)

pub type Operation = plus | minus | times | over

pub data PlainSpace { weight: Int, level: Int?, character: List<Int>? }

pub fn PlainSpace.words(self) -> Text {
  level = @level.map(number => ", level {number}") else ""
  character = @character.map(list => ", character {list}") else ""
  "weight {@weight}{level}{character}"
}

// The coefficients up to the first blank.
pub type Series = List<Integer>
pub data Undefined { reason: Text }

// It's none if it's blank.
type Term = Integer?

fn whole(value: Int) -> Integer { Integer.from_int(value) }

fn plus(left: Term, right: Term) -> Term { (try left).add(try right) }

// Zero times a blank is zero.
fn times(left: Term, right: Term) -> Term {
  if left == whole(0) or right == whole(0) { whole(0) } else { (try left).mul(try right) }
}

fn minus(left: Term, right: Term) -> Term { plus(left, times(whole(-1), right)) }

fn series(rows: Int, term: fn(Int) -> Term) -> Series {
  var terms = Series()
  for n in 0..rows { terms.push(term(n) else break) }
  terms
}

fn one(rows: Int) -> Series {
  series(rows, n => whole(if n == 0 { 1 } else { 0 }))
}

fn product(a: Series, b: Series, rows: Int) -> Series {
  series(rows, n => {
    var total: Term = whole(0)
    for i in 0..=n { total = plus(total, times(a.get(i), b.get(n - i))) }
    total
  })
}

// Long division.
fn quotient(a: Series, b: Series, rows: Int) -> Series {
  shift = b.find_where(term => term != whole(0))
    else fail Undefined { reason: "the divisor has no known term other than 0" }
  for n in 0..shift {
    term = a.get(n)
      else fail Undefined { reason: "too few terms are known to rule out a negative power of q" }
    if term != whole(0) {
      fail Undefined { reason: "a quotient has a negative power of q" }
    }
  }

  var terms = Series()
  for n in 0..rows {
    var rest: Term = a.get(n + shift)
    for i in 0..n { rest = minus(rest, times(terms[i], b.get(n + shift - i))) }
    numerator = rest else break
    division = numerator.div_rem_truncated(b[shift]) else panic("that term isn't 0")
    if division.remainder != whole(0) {
      fail Undefined { reason: "a quotient has {numerator}/{b[shift]} at q^{n}, which isn't whole" }
    }

    terms.push(division.quotient)
  }

  terms
}

fn divisor_sum(exponent: Int, weights: [Int], n: Int) -> Integer {
  var total = whole(0)
  for d in 1..=n {
    if n % d == 0 {
      total = total.add(whole(d).pow(exponent).mul_int(weights[d % weights.size]))
    }
  }

  total
}

fn chi(space: PlainSpace, d: Int) -> Int {
  for factor in 2..=d {
    if d % factor == 0 and space.level is some(level) and level % factor == 0 { return 0 }
  }

  space.character.map(list => list[d % list.size]) else 1
}

// Tm(n)
fn hecke_term(a: Series, space: PlainSpace, m: Int, n: Int) -> Term {
  var total: Term = whole(0)
  for d in 1..=m {
    if m % d == 0 and n % d == 0 {
      factor = whole(d).pow(space.weight - 1).mul_int(chi(space, d))
      total = plus(total, times(factor, a.get(m * n / (d * d))))
    }
  }

  total
}

pub fn Expression.meaning(self, rows: Int, columns: Map<Text, Series>) -> Series {
  match self {
    :number(value) => series(rows, n => if n == 0 { value } else { whole(0) })
    :q => series(rows, n => whole(if n == 1 { 1 } else { 0 }))
    :column(name) => columns.get(name) else panic("{name} isn't there")
    :stretched(name, step) => {
      f = Expression.column(name).meaning(rows, columns)
      series(rows, n => if n % step == 0 { f.get(n / step) } else { whole(0) })
    }
    :guess(terms) => series(rows, n => whole(try terms.get(n)))
    :sigma(exponent, weights) => series(rows, n => divisor_sum(exponent, weights, n))
    :prod(sign, a, b) => {
      var total = one(rows)
      for n in 1..=rows {
        factor =
          series(rows, i => whole(if i == 0 { 1 } else if i == a * n + b { sign } else { 0 }))
        total = product(total, factor, rows)
      }

      total
    }
    :negated(inner) => {
      f = inner.meaning(rows, columns)
      series(rows, n => minus(whole(0), f.get(n)))
    }
    :power(base, exponent) => {
      f = base.meaning(rows, columns)
      var total = one(rows)
      for _ in 0..exponent.abs() { total = product(total, f, rows) }
      if exponent < 0 { quotient(one(rows), total, rows) } else { total }
    }
    :extracted(inner, a, b) => {
      f = inner.meaning(rows, columns)
      series(rows, n => f.get(a * n + b))
    }
    :deriv(inner) => {
      f = inner.meaning(rows, columns)
      series(rows, n => times(whole(n), f.get(n)))
    }
    :hecke(m, inner, space) => {
      f = inner.meaning(rows, columns)
      series(rows, n => hecke_term(f, space, m, n))
    }
    :binary(left, operation, right) => {
      (f, g) = (left.meaning(rows, columns), right.meaning(rows, columns))
      match operation {
        :plus => series(rows, n => plus(f.get(n), g.get(n)))
        :minus => series(rows, n => minus(f.get(n), g.get(n)))
        :times => product(f, g, rows)
        :over => quotient(f, g, rows)
      }
    }
  }
}

// The columns that it uses, in the order that they're written.
fn Expression.names(self) -> List<Text> {
  match self {
    :column(name) | :stretched(name, _) => [name]
    :number(_) | :q | :guess(_) | :sigma(_, _) | :prod(_, _, _) => []
    :negated(inner) | :power(inner, _) | :extracted(inner, _, _) | :deriv(inner) => inner.names()
    :hecke(_, inner, _) => inner.names()
    :binary(left, _, right) => left.names() + right.names()
  }
}

// A sheet as it's typed, with all that should follow from it.
pub data PlainSheet { rows: Int, columns: List<PlainColumn>, claims: List<PlainClaim> }
pub data PlainColumn { name: Text, line: Text, terms: Series, problem: Text? }
pub data PlainClaim { line: Text, subjects: List<Text>, outcome: Outcome }
pub type Outcome = unchecked(reason: Text) | holds(through: Int) | refuted(at: Int, words: Text)

pub fn PlainSheet.text(self) -> Text {
  columns = @columns.map(column => "column {column.line}\n").join("")
  claims = @claims.map(each_claim => "claim {each_claim.line}\n").join("")
  "rows {@rows}\n{columns}{claims}"
}

// Adds a column that uses only those before it. `text` is how `source` is spelled.
pub fn PlainSheet.add_column(edit self, name: Str, source: Expression, text: Str) {
  var column = PlainColumn { name, line: "{name} = {text}", terms: [], problem: none }
  undefined = @columns.filter(other => other.problem is not none).map(other => other.name)
  if source.names().first_where(used => undefined.has(used)) is some(used) {
    column.problem = "it uses {used}, which is undefined"
  } else {
    others = Map.of(@columns, other => (other.name, other.terms))
    { column.terms = source.meaning(@rows, others) } catch e { column.problem = e.reason }
  }

  @columns.push(column)
}

// It's empty if the cell is blank.
pub fn PlainColumn.cell(self, row: Int) -> Text { @terms.get(row).map(term => "{term}") else "" }

pub fn PlainColumn.status(self) -> Text {
  if @problem is some(problem) { return "undefined: {problem}" }
  if @terms.is_empty() { "no terms are known" } else { "known through q^{@terms.size - 1}" }
}

pub fn multiplicative(f: PlainColumn) -> PlainClaim {
  outcome = first_failure([f], 1, at => {
    a = f.terms
    for m in 1..=at {
      n = at / m
      if m * n == at and m.gcd(n) == 1 and a[at] != a[m].mul(a[n]) {
        return "a({at}) = {a[at]}, but a({m}) * a({n}) = {a[m]} * {a[n]} = {a[m].mul(a[n])}"
      }
    }

    none
  })

  PlainClaim { line: "{f.name} is multiplicative", subjects: [f.name], outcome }
}

pub fn eigenform(f: PlainColumn, space: PlainSpace) -> PlainClaim {
  a = f.terms
  var outcome = first_failure([f], 1, at => {
    if at == 1 and a[1] == whole(0) { return "a(1) is 0" }
    for (m, n) in eigenform_tests(a, at) {
      t = hecke_term(a, space, m, n) else panic("the test's position is known")
      (left, right) = (a[1].mul(t), a[m].mul(a[n]))
      if left != right {
        first = "a(1) * T{m}({n}) = {a[1]} * {t} = {left}"
        return "{first}, but a({m}) * a({n}) = {a[m]} * {a[n]} = {right}"
      }
    }

    none
  })

  if outcome is :holds(_) and List.filled_by(a.size, at => eigenform_tests(a, at).size).sum() == 0 {
    outcome = :unchecked("too few terms are known")
  }

  PlainClaim { line: "{f.name} is an eigenform of {space.words()}", subjects: [f.name], outcome }
}

// The m and n of each test at this position, in order of m.
fn eigenform_tests(a: Series, at: Int) -> List<(Int, Int)> {
  var tests = List<(Int, Int)>()
  for m in 2..=at {
    if m == at and a[0] != whole(0) { tests.push((m, 0)) }
    for n in 2..=at {
      if m * n == at { tests.push((m, n)) }
    }
  }

  tests
}

pub fn agreement(f: PlainColumn, g: PlainColumn, modulus: Int?) -> PlainClaim {
  outcome = first_failure([f, g], 0, at => {
    (a, b) = (f.terms[at], g.terms[at])
    m = modulus else return if a == b { none } else { "{a} is not {b}" }
    (r, s) = (remainder(a, m), remainder(b, m))
    if r == s { none } else { "{a} and {b} leave {r} and {s} mod {m}" }
  })

  ending = modulus.map(m => " mod {m}") else ""
  PlainClaim { line: "{f.name} = {g.name}{ending}", subjects: [f.name, g.name], outcome }
}

fn remainder(value: Integer, modulus: Int) -> Integer {
  signed = (value.div_rem_truncated(whole(modulus)) else panic("a modulus isn't 0")).remainder
  if signed.sign() < 0 { signed.add_int(modulus) } else { signed }
}

fn first_failure(subjects: [PlainColumn], start: Int, counterexample: fn(Int) -> Text?) -> Outcome {
  for column in subjects {
    if column.problem is not none { return :unchecked("{column.name} is undefined") }
  }

  end = subjects.map(column => column.terms.size).min() else panic("a claim has a subject")
  for at in start..end {
    if counterexample(at) is some(words) { return :refuted(at, words) }
  }

  if end > start { :holds(end - 1) } else { :unchecked("too few terms are known") }
}
