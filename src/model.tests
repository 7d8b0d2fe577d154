// What a formula means, worked out slowly from README.md and NOTES.md. It shares no code with the
// program, and has no formula for how far a result is known: blanks spread through the arithmetic.
import big { Integer }

pub type Expression =
  | number(Integer)
  | q
  | column(name: Text)
  | stretched(name: Text, step: Int)
  | guess(List<Int>)
  | sigma(exponent: Int, weights: List<Int>)
  // The product of 1 + sign * q^(a*n + b).
  | prod(sign: Int, a: Int, b: Int)
  | negated(Expression)
  | power(Expression, exponent: Int)
  | extracted(Expression, a: Int, b: Int)
  | deriv(Expression)
  | binary(Expression, Operation, Expression)

pub type Operation = plus | minus | times | over

// The coefficients up to the first blank.
pub type Series = List<Integer>
pub data Undefined { reason: Text }

// It's none if it's blank.
type Term = Integer?

fn whole(value: Int) -> Integer { Integer.from_int(value) }

fn plus(left: Term, right: Term) -> Term { (try left).add(try right) }

// Zero times a blank is zero.
fn times(left: Term, right: Term) -> Term {
  if left == whole(0) or right == whole(0) { whole(0) } else { (try left).mul(try right) }
}

fn minus(left: Term, right: Term) -> Term { plus(left, times(whole(-1), right)) }

fn series(rows: Int, term: fn(Int) -> Term) -> Series {
  var terms = Series()
  for n in 0..rows { terms.push(term(n) else break) }
  terms
}

fn one(rows: Int) -> Series {
  series(rows, n => whole(if n == 0 { 1 } else { 0 }))
}

fn product(a: Series, b: Series, rows: Int) -> Series {
  series(rows, n => {
    var total: Term = whole(0)
    for i in 0..=n { total = plus(total, times(a.get(i), b.get(n - i))) }
    total
  })
}

// Long division.
fn quotient(a: Series, b: Series, rows: Int) -> Series {
  shift = b.find_where(term => term != whole(0))
    else fail Undefined { reason: "the divisor has no known term other than 0" }
  for n in 0..shift {
    term = a.get(n)
      else fail Undefined { reason: "too few terms are known to rule out a negative power of q" }
    if term != whole(0) {
      fail Undefined { reason: "a quotient has a negative power of q" }
    }
  }

  var terms = Series()
  for n in 0..rows {
    var rest: Term = a.get(n + shift)
    for i in 0..n { rest = minus(rest, times(terms[i], b.get(n + shift - i))) }
    numerator = rest else break
    division = numerator.div_rem_truncated(b[shift]) else panic("that term isn't 0")
    if division.remainder != whole(0) {
      fail Undefined { reason: "a quotient has {numerator}/{b[shift]} at q^{n}, which isn't whole" }
    }

    terms.push(division.quotient)
  }

  terms
}

fn divisor_sum(exponent: Int, weights: [Int], n: Int) -> Integer {
  var total = whole(0)
  for d in 1..=n {
    if n % d == 0 {
      total = total.add(whole(d).pow(exponent).mul_int(weights[d % weights.size]))
    }
  }

  total
}

pub fn Expression.meaning(self, rows: Int, columns: Map<Text, Series>) -> Series {
  match self {
    :number(value) => series(rows, n => if n == 0 { value } else { whole(0) })
    :q => series(rows, n => whole(if n == 1 { 1 } else { 0 }))
    :column(name) => columns.get(name) else panic("{name} isn't there")
    :stretched(name, step) => {
      f = Expression.column(name).meaning(rows, columns)
      series(rows, n => if n % step == 0 { f.get(n / step) } else { whole(0) })
    }
    :guess(terms) => series(rows, n => whole(try terms.get(n)))
    :sigma(exponent, weights) => series(rows, n => divisor_sum(exponent, weights, n))
    :prod(sign, a, b) => {
      var total = one(rows)
      for n in 1..=rows {
        factor =
          series(rows, i => whole(if i == 0 { 1 } else if i == a * n + b { sign } else { 0 }))
        total = product(total, factor, rows)
      }

      total
    }
    :negated(inner) => {
      f = inner.meaning(rows, columns)
      series(rows, n => minus(whole(0), f.get(n)))
    }
    :power(base, exponent) => {
      f = base.meaning(rows, columns)
      var total = one(rows)
      for _ in 0..exponent.abs() { total = product(total, f, rows) }
      if exponent < 0 { quotient(one(rows), total, rows) } else { total }
    }
    :extracted(inner, a, b) => {
      f = inner.meaning(rows, columns)
      series(rows, n => f.get(a * n + b))
    }
    :deriv(inner) => {
      f = inner.meaning(rows, columns)
      series(rows, n => times(whole(n), f.get(n)))
    }
    :binary(left, operation, right) => {
      (f, g) = (left.meaning(rows, columns), right.meaning(rows, columns))
      match operation {
        :plus => series(rows, n => plus(f.get(n), g.get(n)))
        :minus => series(rows, n => minus(f.get(n), g.get(n)))
        :times => product(f, g, rows)
        :over => quotient(f, g, rows)
      }
    }
  }
}
