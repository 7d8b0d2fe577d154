// The identities that a sheet can check. Each looks at known coefficients only.
import big { Integer }
import ./coprime { are_coprime, is_coprime }
import ./hecke { Index, Space }

pub type Verdict =
  | unchecked  // no position that the claim is about is known
  | holds(through: Size)
  | refuted(position: Size, counterexample: Counterexample)

pub type Counterexample =
  | unequal(left: Integer, right: Integer)
  | incongruent(left: Integer, right: Integer, modulus: Modulus)
  // a(m * n) is `actual`, and a(m) and a(n) are the factors.
  | wrong_product(m: Size, n: Size, actual: Integer, factors: (Integer, Integer))
  | zero_at_one
  // `scaled` is a(1) and Tm(n), `factors` is a(m) and a(n), and their products differ.
  | wrong_eigenvalue(m: Index, n: Size, scaled: (Integer, Integer), factors: (Integer, Integer))

pub type Modulus = Integer where it.sign() > 0

// With no modulus, they have to be equal.
pub spec fn agree(left: Integer, right: Integer, modulus: Modulus?) -> Bool {
  m = modulus else return left.value() == right.value()
  big.is_congruent(left.value(), right.value(), m.value())
}

// Compares two series from q^0, for as long as both are known.
pub fn compare(a: [Integer], b: [Integer], modulus: Modulus?) -> Verdict {
  claim match result {
    :unchecked => a.size == 0 or b.size == 0
    :holds(through) => through + 1 == min(a.size, b.size)
      and every n in 0..=through { agree(a[n], b[n], modulus) }
    :refuted(at, _) => at < min(a.size, b.size)
      and not agree(a[at], b[at], modulus)
      and every n in 0..at { agree(a[n], b[n], modulus) }
  }

  // The counterexample quotes the numbers that are really there.
  claim if result is :refuted(at, counterexample) {
    counterexample
      == if modulus is some(m) {
        Counterexample.incongruent(a[at], b[at], m)
      } else {
        Counterexample.unequal(a[at], b[at])
      }
  }

  known = min(a.size, b.size)
  if known == 0 { return :unchecked }
  for n in 0..known {
    difference = a[n].sub(b[n])
    if modulus is some(m) {
      if not residue(difference, m).is_zero() { return :refuted(n, :incongruent(a[n], b[n], m)) }
    } else if not difference.is_zero() {
      return :refuted(n, :unequal(a[n], b[n]))
    }
  }

  :holds(known - 1)
}

// The least residue that isn't negative.
fn residue(value: Integer, modulus: Modulus) -> Integer {
  claim 0 <= result.value() < modulus.value()
  claim big.is_congruent(value.value(), result.value(), modulus.value())
  claim (result.value() == 0) == (value.value() % modulus.value() == 0)

  division = value.div_rem_floor(modulus) else panic("a modulus isn't 0")
  division.remainder
}

// Whether a(m * n) = a(m) * a(n) for all coprime m and n whose product is below `end`.
pub spec fn is_multiplicative_below(a: [Integer], end: Int) -> Bool {
  end <= a.size and every m in 1..end {
    every n in m..end {
      if m * n < end and are_coprime(m, n) { a[m * n].value() == a[m].value() * a[n].value() }
    }
  }
}

// Checks that a(m * n) = a(m) * a(n) for coprime m and n, in order of m * n from 1.
pub fn multiplicative(a: [Integer]) -> Verdict {
  claim match result {
    :unchecked => a.size < 2
    :holds(through) => through + 1 == a.size and is_multiplicative_below(a, a.size)
    :refuted(at, counterexample) => is_multiplicative_below(a, at)
      and counterexample is :wrong_product(m, n, actual, factors)
      and 1 <= m <= n <= at < a.size
      and actual == a[at]
      and factors == (a[m], a[n])
      and m * n == at
      and are_coprime(m, n)
      and a[at].value() != a[m].value() * a[n].value()
  }

  if a.size < 2 { return :unchecked }
  for position in 1..a.size {
    if wrong_split(a, position) is some((m, n)) {
      return :refuted(position, :wrong_product(m, n, a[position], (a[m], a[n])))
    }
  }

  :holds(a.size - 1)
}

// Finds coprime m <= n whose product is `position`, and whose coefficients multiply wrongly.
fn wrong_split(a: [Integer], position: Size) -> (Size, Size)? {
  require 1 <= position < a.size

  claim if result is some((m, n)) {
    1 <= m <= n <= position
      and m * n == position
      and are_coprime(m, n)
      and a[position].value() != a[m].value() * a[n].value()
  } else {
    splits_are_right(a, position, position + 1)
  }

  var m: Size = 1
  while m * m <= position {
    invariant m >= 1 and splits_are_right(a, position, m)

    n = position / m
    if position % m == 0 and is_coprime(m, n) and not a[position].sub(a[m].mul(a[n])).is_zero() {
      return (m, n)
    }

    m += 1
  }

  none
}

spec fn splits_are_right(a: [Integer], position: Int, below: Int) -> Bool {
  position < a.size and every m in 1..below {
    every n in m..=position {
      if m * n == position and are_coprime(m, n) {
        a[position].value() == a[m].value() * a[n].value()
      }
    }
  }
}

// Checks that a(1) * Tm(n) = a(m) * a(n) for m and n from 2, in order of m * n. Unless a(0) is 0,
// it also checks n = 0, at position m.
pub fn eigenform(a: [Integer], space: Space) -> Verdict {
  if a.size < 2 { return :unchecked }
  if a[1].is_zero() { return :refuted(1, :zero_at_one) }
  first_test = if a[0].is_zero() { 4 } else { 2 }
  if a.size <= first_test { return :unchecked }
  for position in first_test..a.size {
    if failing_test(a, space, position) is some((m, n)) {
      scaled = (a[1], hecke.coefficient(a, space, m, n))
      return :refuted(position, :wrong_eigenvalue(m, n, scaled, (a[m], a[n])))
    }
  }

  :holds(a.size - 1)
}

// Finds the m and n of the test at this position that fails with the smallest m.
fn failing_test(a: [Integer], space: Space, position: Size) -> (Index, Size)? {
  require 2 <= position < a.size

  // Tm(n) is Tn(m), so a larger m would only repeat one of these tests.
  var m: Index = 2
  while m * m <= position {
    n = position / m
    if position % m == 0 and not is_passed(a, space, m, n) { return (m, n) }
    m += 1
  }

  if a[0].is_zero() or is_passed(a, space, position, 0) { none } else { (position, 0) }
}

fn is_passed(a: [Integer], space: Space, m: Index, n: Size) -> Bool {
  require m < a.size, m * n < a.size

  a[1].mul(hecke.coefficient(a, space, m, n)).sub(a[m].mul(a[n])).is_zero()
}

// Spells out the counterexample, with every digit.
pub fn Counterexample.describe(self) -> Text {
  // Each figure is the exact one, including those that are only worked out here.
  claim if self is :unequal(left, right) { result == "{left.value()} is not {right.value()}" }
  claim if self is :incongruent(left, right, modulus) {
    (a, b, m) = (left.value(), right.value(), modulus.value())
    result == "{a} and {b} leave {a.floor_mod(m)} and {b.floor_mod(m)} mod {m}"
  }

  claim if self is :wrong_product(m, n, actual, factors) {
    (a_m, a_n) = (factors.0.value(), factors.1.value())
    result == "a({m * n}) = {actual.value()}, but a({m}) * a({n}) = {a_m} * {a_n} = {a_m * a_n}"
  }

  match self {
    :unequal(left, right) => "{left} is not {right}"
    :incongruent(left, right, modulus) => "{left} and {right} leave {residue(left, modulus)} and {residue(right, modulus)} mod {modulus}"
    :wrong_product(m, n, actual, (a_m, a_n)) =>
      "a({m * n}) = {actual}, but a({m}) * a({n}) = {a_m} * {a_n} = {a_m.mul(a_n)}"
    :zero_at_one => "a(1) is 0"
    :wrong_eigenvalue(m, n, (a_1, t), (a_m, a_n)) => "a(1) * T{m}({n}) = {a_1} * {t} = {a_1.mul(t)}, but a({m}) * a({n}) = {a_m} * {a_n} = {a_m.mul(a_n)}"
  }
}

pub fn Verdict.describe(self) -> Text {
  claim if self is :holds(through) { result.starts_with("holds through q^{through},") }
  claim if self is :refuted(position, counterexample) {
    result == "fails first at q^{position}: {counterexample.describe()}"
  }

  match self {
    :unchecked => "not checked: too few terms are known"
    :holds(through) => "holds through q^{through}, not checked further"
    :refuted(position, counterexample) => "fails first at q^{position}: {counterexample.describe()}"
  }
}
