// Arithmetic on power series.
//
// A series is the list of its known coefficients, from q^0 up. What lies past the end of the list
// is unknown, and not 0, so each operation returns only the coefficients that can't depend on it.
import big { Integer }

part lemmas/powers, lemmas/quotients

// The coefficient of q^n in the polynomial that the known terms make.
pub spec fn term(series: [Integer], n: Int) -> Int {
  if 0 <= n < series.size { series[n].value() } else { 0 }
}

// The sum of a(i) * b(n - i), for i from 0 up to but not including `count`.
pub spec fn convolution(a: [Integer], b: [Integer], n: Int, count: Int) -> Int {
  if count <= 0 { return 0 }
  convolution(a, b, n, count - 1) + term(a, count - 1) * term(b, n - (count - 1))
}

// The coefficient of q^n in the product of two polynomials.
pub spec fn product_term(a: [Integer], b: [Integer], n: Int) -> Int { convolution(a, b, n, n + 1) }

// value * q^exponent, which is known as far as it's asked for.
pub fn monomial(value: Integer, exponent: Size, rows: Size) -> List<Integer> {
  claim result.size == rows
  claim every n in 0..rows {
    result[n].value() == if n == exponent { value.value() } else { 0 }
  }

  var terms = List.filled(rows, Integer.from_int(0))
  if exponent < rows { terms[exponent] = value }
  terms
}

pub fn add(a: [Integer], b: [Integer]) -> List<Integer> {
  claim result.size == min(a.size, b.size)
  claim every n in 0..result.size { result[n].value() == a[n].value() + b[n].value() }

  List.filled_by(min(a.size, b.size), n => a[n].add(b[n]))
}

pub fn negate(series: [Integer]) -> List<Integer> {
  claim result.size == series.size
  claim every n in 0..result.size { result[n].value() == -series[n].value() }

  series.map(value => value.neg())
}

// How many coefficients at the start are known to be 0.
pub fn leading_zeros(series: [Integer]) -> Size {
  claim result <= series.size
  claim every n in 0..result { series[n].value() == 0 }
  claim result == series.size or series[result].value() != 0

  series.find_where(value => not value.is_zero()) else series.size
}

// How many coefficients of a product are known. The first unknown term of one factor first counts
// where it meets the other's first term that may not be 0.
pub fn known_in_product(a: [Integer], b: [Integer]) -> Int {
  min(a.size + leading_zeros(b), b.size + leading_zeros(a))
}

// However the two factors go on, the product's known coefficients stay as they are.
pub proof fn product_ignores_unknown_terms(
  a: [Integer],
  b: [Integer],
  longer_a: [Integer],
  longer_b: [Integer],
  n: Int,
) {
  require a.is_prefix_of(longer_a), b.is_prefix_of(longer_b), 0 <= n < known_in_product(a, b)

  claim product_term(longer_a, longer_b, n) == product_term(a, b, n)
}

// The known coefficients of the product, up to `rows` of them.
pub fn multiply(a: [Integer], b: [Integer], rows: Size) -> List<Integer> {
  claim result.size == min(known_in_product(a, b), rows)
  claim every n in 0..result.size { result[n].value() == product_term(a, b, n) }

  // With these, multiplying by a number or a short polynomial takes linear time.
  (a_end, b_end) = (end_of_nonzero(a), end_of_nonzero(b))
  List.filled_by(min(known_in_product(a, b), rows), n => product_coefficient(a, a_end, b, b_end, n))
}

// Every known coefficient from this position on is 0.
fn end_of_nonzero(series: [Integer]) -> Size {
  claim is_zero_from(series, result)

  if series.find_last_where(value => not value.is_zero()) is some(last) { last + 1 } else { 0 }
}

spec fn is_zero_from(series: [Integer], end: Int) -> Bool {
  0 <= end <= series.size and every n in end..series.size { series[n].value() == 0 }
}

fn product_coefficient(a: [Integer], a_end: Size, b: [Integer], b_end: Size, n: Size) -> Integer {
  proved require is_zero_from(a, a_end), is_zero_from(b, b_end)

  claim result.value() == product_term(a, b, n)

  end = min(a_end, n + 1)
  start = min(max(n + 1 - b_end, 0), end)
  var total = Integer.from_int(0)
  for i in start..end {
    invariant total.value() == convolution(a, b, n, i)

    if not a[i].is_zero() and not b[n - i].is_zero() { total = total.add(a[i].mul(b[n - i])) }
  }

  proof skips_zeros(a, b, n, end, n + 1)
  total
}

proof fn skips_zeros(a: [Integer], b: [Integer], n: Int, from: Int, to: Int) {
  require 0 <= from <= to, every i in from..to { term(a, i) == 0 or term(b, n - i) == 0 }

  claim convolution(a, b, n, to) == convolution(a, b, n, from)
}

// Why a quotient isn't a power series with whole coefficients, or can't be known to be one.
pub type NoQuotient =
  | zero_divisor
  | negative_power
  | too_few_terms
  | not_whole(position: Size, numerator: Integer, denominator: Integer)

pub NoQuotient is Shown {
  fn text(self) -> Text {
    match self {
      :zero_divisor => "the divisor has no known term other than 0"
      :negative_power => "a quotient has a negative power of q"
      :too_few_terms => "too few terms are known to rule out a negative power of q"
      :not_whole(position, numerator, denominator) =>
        "a quotient has {numerator}/{denominator} at q^{position}, which isn't whole"
    }
  }
}

// How many coefficients of a / b are known. If b starts at q^k, that's k fewer than of a.
pub spec fn known_in_quotient(a: [Integer], b: [Integer]) -> Int {
  min(a.size, b.size + leading_zeros(a) - leading_zeros(b)) - leading_zeros(b)
}

// Whether quotient * b agrees with a below q^end.
pub spec fn multiplies_back(quotient: [Integer], a: [Integer], b: [Integer], end: Int) -> Bool {
  every n in 0..end { product_term(quotient, b, n) == term(a, n) }
}

// However the dividend and the divisor go on, the quotient's known coefficients stay as they are.
pub proof fn quotient_ignores_unknown_terms(
  a: [Integer],
  b: [Integer],
  longer_a: [Integer],
  longer_b: [Integer],
) {
  require a.is_prefix_of(longer_a), b.is_prefix_of(longer_b)

  claim if divide(a, b) returns shown and divide(longer_a, longer_b) returns fuller {
    shown.is_prefix_of(fuller)
  }

  // A later term may show that the quotient isn't whole, but only where it was blank.
  claim if divide(a, b) returns shown and divide(longer_a, longer_b) fails problem {
    problem is :not_whole(position, _, _) and position >= shown.size
  }

  if divide(a, b) returns shown {
    divisor_may_go_on(shown, a, b, longer_b)
    if divide(longer_a, longer_b) returns fuller {
      cancel_factor(shown, fuller, longer_b, leading_zeros(b), shown.size)
      prove every i in 0..shown.size { shown[i] == fuller[i] } by {
        shown[i].equals_by_value(fuller[i])
      }
    }
  }
}

// The known coefficients of a / b.
pub fn divide(a: [Integer], b: [Integer]) -> List<Integer> {
  spec a_start = leading_zeros(a)
  spec b_start = leading_zeros(b)

  claim if succeeds {
    result.size == known_in_quotient(a, b) and multiplies_back(result, a, b, result.size + b_start)
  }

  // It's refused for these reasons only.
  claim fails NoQuotient.zero_divisor == (b_start == b.size)
  claim fails NoQuotient.negative_power == (a_start < b_start < b.size and a_start < a.size)
  claim fails NoQuotient.too_few_terms == (a_start < b_start < b.size and a_start == a.size)
  claim if fails NoQuotient.not_whole(position, _, _) {
    position < known_in_quotient(a, b)
      and every whole: List<Integer> { not multiplies_back(whole, a, b, position + 1 + b_start) }
  }

  (shift, a_zeros) = (leading_zeros(b), leading_zeros(a))
  if shift == b.size { fail NoQuotient.zero_divisor }
  if a_zeros < shift {
    fail if a_zeros < a.size { NoQuotient.negative_power } else { NoQuotient.too_few_terms }
  }

  b_end = end_of_nonzero(b)
  var quotient = List<Integer>()
  prove every n in 0..shift { product_term(quotient, b, n) == 0 }

  for n in shift..min(a.size, b.size + a_zeros - shift) {
    invariant quotient.size == n - shift

    // Each new term of the quotient makes one more term of the product right, and spoils none.
    invariant every done in 0..n { product_term(quotient, b, done) == a[done].value() }

    rest = a[n].sub(product_coefficient(quotient, quotient.size, b, b_end, n))
    step = rest.div_rem_floor(b[shift]) else panic("the divisor's first term isn't 0")
    if not step.remainder.is_zero() {
      prove every whole: List<Integer> {
        if multiplies_back(whole, a, b, n + 1) { false }
      } by {
        next_term_is_forced(whole, quotient, a, b, shift)
        no_remainder(term(whole, quotient.size) - step.quotient.value(), b[shift].value())
      }

      fail NoQuotient.not_whole(quotient.size, rest, b[shift])
    }

    prove every k in 0..n + 1 {
      product_term(quotient + [step.quotient], b, k)
        == product_term(quotient, b, k) + step.quotient.value() * term(b, k - quotient.size)
    } by {
      one_more_term(quotient, step.quotient, b, k, k + 1)
    }

    quotient.push(step.quotient)
  }

  quotient
}

proof fn one_more_term(a: [Integer], next: Integer, b: [Integer], n: Int, count: Int) {
  claim convolution(a + [next], b, n, count)
    == convolution(a, b, n, count)
      + if count > a.size { next.value() * term(b, n - a.size) } else { 0 }
}

// The coefficient of q^n in a polynomial's power, which is base * base^(exponent - 1).
pub spec fn power_term(base: [Integer], exponent: Int, n: Int) -> Int {
  decreases exponent

  if exponent <= 0 {
    return if n == 0 { 1 } else { 0 }
  }

  range_list(0, base.size).sum(i => term(base, i) * power_term(base, exponent - 1, n - i))
}

// How many coefficients of a positive power are known. The base's first unknown term first counts
// where it meets the first term of every other factor that may not be 0.
pub spec fn known_in_power(base: [Integer], exponent: Int) -> Int {
  base.size + (exponent - 1) * leading_zeros(base)
}

// However the base goes on, its power's known coefficients stay as they are.
pub proof fn power_ignores_unknown_terms(
  base: [Integer],
  longer: [Integer],
  exponent: Int,
  n: Int,
) {
  require base.is_prefix_of(longer), exponent >= 0
  require exponent == 0 or n < known_in_power(base, exponent)
  decreases exponent

  claim power_term(longer, exponent, n) == power_term(base, exponent, n)

  if exponent > 0 {
    spec zeros = leading_zeros(base)
    prove every i in zeros..longer.size {
      power_term(longer, exponent - 1, n - i) == power_term(base, exponent - 1, n - i)
    } by {
      power_ignores_unknown_terms(base, longer, exponent - 1, n - i)
    }

    prove every i in base.size..longer.size { power_term(base, exponent - 1, n - i) == 0 } by {
      power_starts_late(base, zeros, exponent - 1, n - i)
    }

    sum_same(
      range_list(0, longer.size),
      i => term(longer, i) * power_term(longer, exponent - 1, n - i),
      i => term(base, i) * power_term(base, exponent - 1, n - i),
    )
  }
}

// The known coefficients of base^exponent, up to `rows` of them. Anything to the power 0 is 1.
pub fn power(base: [Integer], exponent: Size, rows: Size) -> List<Integer> {
  claim result.size == if exponent == 0 { rows } else { min(known_in_power(base, exponent), rows) }
  claim every n in 0..result.size { result[n].value() == power_term(base, exponent, n) }

  if exponent == 0 { return monomial(Integer.from_int(1), 0, rows) }
  half = power(base, exponent / 2, rows)
  square = multiply(half, half, rows)
  proof product_of_powers(half, exponent / 2, half, exponent / 2, base)
  proof zeros_of_power(half, base, exponent / 2)
  if exponent % 2 == 0 { return square }

  proof first_power(base)
  proof product_of_powers(square, exponent - 1, base, 1, base)
  multiply(square, base, rows)
}

pub type Step = Size where it >= 1

// The positions first, first + step, first + 2 * step and so on.
pub data Progression { first: Size, step: Step }

// f(q^step), up to `rows` coefficients.
pub fn stretch(series: [Integer], step: Step, rows: Size) -> List<Integer> {
  claim result.size == min(series.size * step, rows)
  claim every n in 0..result.size {
    result[n].value() == if n % step == 0 { series[n / step].value() } else { 0 }
  }

  known = Size(min(i128(series.size) * step, rows))
  List.filled_by(known, n => if n % step == 0 { series[n / step] } else { Integer.from_int(0) })
}

// The series made of the coefficients at these positions, for as long as they're known.
pub fn extract(series: [Integer], positions: Progression) -> List<Integer> {
  claim positions.first + result.size * positions.step >= series.size
  claim every n in 0..result.size {
    at = positions.first + n * positions.step
    at < series.size and result[n] == series[at]
  }

  var picked = List<Integer>(), position: Int = positions.first
  while position < series.size {
    invariant position == positions.first + picked.size * positions.step

    picked.push(series[position])
    position += positions.step
  }

  picked
}

// q * d/dq. The constant term is 0 even if the series' own isn't known.
pub fn derivative(series: [Integer]) -> List<Integer> {
  claim result.size == max(series.size, 1)
  claim every n in 0..result.size { result[n].value() == n * term(series, n) }

  if series.is_empty() { return [Integer.from_int(0)] }
  List.filled_by(series.size, n => series[n].mul_int(n))
}
