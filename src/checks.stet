// The identities that a sheet can check. Each looks at known coefficients only.
import big { Integer }
import ./coprime { are_coprime, is_coprime }
import ./hecke { Index, Space, hecke_term }
import ./series { term }

part lemmas/eigenforms

pub type Verdict =
  | unchecked  // no position that the claim is about is known
  | holds(through: Size)
  | refuted(position: Size, counterexample: Counterexample)

pub type Counterexample =
  | unequal(left: Integer, right: Integer)
  | incongruent(left: Integer, right: Integer, modulus: Modulus)
  // a(m * n) is `actual`, and a(m) and a(n) are the factors.
  | wrong_product(m: Size, n: Size, actual: Integer, factors: (Integer, Integer))
  | zero_at_one
  // `scaled` is a(1) and Tm(n), `factors` is a(m) and a(n), and their products differ.
  | wrong_eigenvalue(m: Index, n: Size, scaled: (Integer, Integer), factors: (Integer, Integer))

pub type Modulus = Integer where it.sign() > 0

// With no modulus, they have to be equal.
pub spec fn agree(left: Integer, right: Integer, modulus: Modulus?) -> Bool {
  m = modulus else return left.value() == right.value()
  big.is_congruent(left.value(), right.value(), m.value())
}

// Compares two series from q^0, for as long as both are known.
pub fn compare(a: [Integer], b: [Integer], modulus: Modulus?) -> Verdict {
  claim match result {
    :unchecked => a.size == 0 or b.size == 0
    :holds(through) => through + 1 == min(a.size, b.size)
      and every n in 0..=through { agree(a[n], b[n], modulus) }
    :refuted(at, _) => at < min(a.size, b.size)
      and not agree(a[at], b[at], modulus)
      and every n in 0..at { agree(a[n], b[n], modulus) }
  }

  // The counterexample quotes the numbers that are really there.
  claim if result is :refuted(at, counterexample) {
    counterexample
      == if modulus is some(m) {
        Counterexample.incongruent(a[at], b[at], m)
      } else {
        Counterexample.unequal(a[at], b[at])
      }
  }

  known = min(a.size, b.size)
  if known == 0 { return :unchecked }
  for n in 0..known {
    difference = a[n].sub(b[n])
    if modulus is some(m) {
      if not residue(difference, m).is_zero() { return :refuted(n, :incongruent(a[n], b[n], m)) }
    } else if not difference.is_zero() {
      return :refuted(n, :unequal(a[n], b[n]))
    }
  }

  :holds(known - 1)
}

// The least residue that isn't negative.
fn residue(value: Integer, modulus: Modulus) -> Integer {
  claim 0 <= result.value() < modulus.value()
  claim big.is_congruent(value.value(), result.value(), modulus.value())
  claim (result.value() == 0) == (value.value() % modulus.value() == 0)

  division = value.div_rem_floor(modulus) else panic("a modulus isn't 0")
  division.remainder
}

// Whether a(m * n) = a(m) * a(n) for all coprime m and n whose product is below `end`.
pub spec fn is_multiplicative_below(a: [Integer], end: Int) -> Bool {
  end <= a.size and every m in 1..end {
    every n in m..end {
      if m * n < end and are_coprime(m, n) { a[m * n].value() == a[m].value() * a[n].value() }
    }
  }
}

// Checks that a(m * n) = a(m) * a(n) for coprime m and n, in order of m * n from 1.
pub fn multiplicative(a: [Integer]) -> Verdict {
  claim match result {
    :unchecked => a.size < 2
    :holds(through) => through + 1 == a.size and is_multiplicative_below(a, a.size)
    :refuted(at, counterexample) => is_multiplicative_below(a, at)
      and counterexample is :wrong_product(m, n, actual, factors)
      and 1 <= m <= n <= at < a.size
      and actual == a[at]
      and factors == (a[m], a[n])
      and m * n == at
      and are_coprime(m, n)
      and a[at].value() != a[m].value() * a[n].value()
  }

  if a.size < 2 { return :unchecked }
  for position in 1..a.size {
    if wrong_split(a, position) is some((m, n)) {
      return :refuted(position, :wrong_product(m, n, a[position], (a[m], a[n])))
    }
  }

  :holds(a.size - 1)
}

// Finds coprime m <= n whose product is `position`, and whose coefficients multiply wrongly.
fn wrong_split(a: [Integer], position: Size) -> (Size, Size)? {
  require 1 <= position < a.size

  claim if result is some((m, n)) {
    1 <= m <= n <= position
      and m * n == position
      and are_coprime(m, n)
      and a[position].value() != a[m].value() * a[n].value()
  } else {
    splits_are_right(a, position, position + 1)
  }

  var m: Size = 1
  while m * m <= position {
    invariant m >= 1 and splits_are_right(a, position, m)

    n = position / m
    if position % m == 0 and is_coprime(m, n) and not a[position].sub(a[m].mul(a[n])).is_zero() {
      return (m, n)
    }

    m += 1
  }

  none
}

spec fn splits_are_right(a: [Integer], position: Int, below: Int) -> Bool {
  position < a.size and every m in 1..below {
    every n in m..=position {
      if m * n == position and are_coprime(m, n) {
        a[position].value() == a[m].value() * a[n].value()
      }
    }
  }
}

// Whether an eigenform has a test for this m and n.
pub spec fn is_test(a: [Integer], m: Int, n: Int) -> Bool {
  m >= 2 and (n >= 2 or (n == 0 and term(a, 0) != 0))
}

pub spec fn test_position(m: Int, n: Int) -> Int {
  if n == 0 { m } else { m * n }
}

pub spec fn passes(a: [Integer], space: Space, m: Int, n: Int) -> Bool {
  term(a, 1) * hecke_term(a, space, m, n) == term(a, m) * term(a, n)
}

// Whether every test at this position whose m is less than `below` passes.
pub spec fn passes_at(a: [Integer], space: Space, position: Int, below: Int) -> Bool {
  every m in 2..below {
    every n in 0..=position {
      if is_test(a, m, n) and test_position(m, n) == position { passes(a, space, m, n) }
    }
  }
}

// Whether every test passes whose position is less than `end`.
pub spec fn passes_below(a: [Integer], space: Space, end: Int) -> Bool {
  every position in 0..end { passes_at(a, space, position, position + 1) }
}

pub spec fn has_known_test(a: [Integer]) -> Bool {
  any m in 0..a.size {
    any n in 0..a.size { is_test(a, m, n) and test_position(m, n) < a.size }
  }
}

// Checks that a(1) * Tm(n) = a(m) * a(n) for m and n from 2, in order of m * n. Unless a(0) is 0,
// it also checks n = 0, at position m.
pub fn eigenform(a: [Integer], space: Space) -> Verdict {
  claim (result == :refuted(1, :zero_at_one)) == (a.size >= 2 and term(a, 1) == 0)
  claim match result {
    :unchecked => not has_known_test(a)
    :holds(through) =>
      through + 1 == a.size and has_known_test(a) and passes_below(a, space, a.size)
    :refuted(at, :zero_at_one) => at == 1
    :refuted(at, counterexample) => passes_below(a, space, at)
      and counterexample is :wrong_eigenvalue(m, n, (a_1, t), factors)
      and is_test(a, m, n)
      and test_position(m, n) == at < a.size
      and not passes(a, space, m, n)
      and passes_at(a, space, at, m)
      and a_1 == a[1]
      and t.value() == hecke_term(a, space, m, n)
      and factors == (a[m], a[n])
  }

  if a.size < 2 { return :unchecked }
  if a[1].is_zero() { return :refuted(1, :zero_at_one) }
  first_test = if a[0].is_zero() { 4 } else { 2 }
  if a.size <= first_test { return :unchecked }
  prove is_test(a, 2, first_test - 2) and test_position(2, first_test - 2) == first_test
  for position in first_test..a.size {
    if failing_test(a, space, position) is some((m, n)) {
      scaled = (a[1], hecke.coefficient(a, space, m, n))
      return :refuted(position, :wrong_eigenvalue(m, n, scaled, (a[m], a[n])))
    }
  }

  :holds(a.size - 1)
}

// Finds the m and n of the test at this position that fails with the smallest m.
fn failing_test(a: [Integer], space: Space, position: Size) -> (Index, Size)? {
  require 2 <= position < a.size

  claim if result is some((m, n)) {
    is_test(a, m, n)
      and test_position(m, n) == position
      and not passes(a, space, m, n)
      and passes_at(a, space, position, m)
  } else {
    passes_at(a, space, position, position + 1)
  }

  // Tm(n) is Tn(m), so a larger m would only repeat one of these tests.
  var m: Index = 2
  while m * m <= position {
    invariant m >= 2 and passes_at(a, space, position, m)

    n = position / m
    if position % m == 0 and not is_passed(a, space, m, n) { return (m, n) }
    m += 1
  }

  proof larger_m_repeats(a, space, position, m)
  if a[0].is_zero() or is_passed(a, space, position, 0) { none } else { (position, 0) }
}

fn is_passed(a: [Integer], space: Space, m: Index, n: Size) -> Bool {
  require m < a.size, m * n < a.size

  claim result == passes(a, space, m, n)

  a[1].mul(hecke.coefficient(a, space, m, n)).sub(a[m].mul(a[n])).is_zero()
}

// If the claim holds, a(1) times an operator's column is a(m) times the series, wherever both are
// known. That includes m = 1, n = 1 and a constant term of 0, which have no test.
pub proof fn eigenform_agrees_with_operators(a: [Integer], space: Space, m: Index, n: Size) {
  require m < a.size

  claim if eigenform(a, space) is :holds(_) and hecke.apply(a, space, m).get(n) is some(t) {
    a[1].value() * t.value() == a[m].value() * a[n].value()
  }

  if passes_below(a, space, a.size) and m * n < a.size { every_pair_passes(a, space, m, n) }
}

// A multiple of a series gets the same verdict, at the same position.
pub proof fn eigenform_ignores_scale(a: [Integer], b: [Integer], scale: Int, space: Space) {
  require scale != 0,
    b.size == a.size,
    every n in 0..a.size { b[n].value() == scale * a[n].value() }

  claim match eigenform(a, space) {
    :unchecked => eigenform(b, space) is :unchecked
    :holds(through) => eigenform(b, space) == :holds(through)
    :refuted(at, _) => eigenform(b, space) is :refuted(same, _) and same == at
  }

  prove (term(b, 0) == 0) == (term(a, 0) == 0) and (term(b, 1) == 0) == (term(a, 1) == 0)

  if eigenform(a, space) is :refuted(_, :wrong_eigenvalue(m, n, _, _)) {
    same_test_passes(a, b, scale, space, m, n)
    failure_is_found(b, space, m, n)
  }

  if eigenform(b, space) is :refuted(_, :wrong_eigenvalue(m, n, _, _)) {
    same_test_passes(a, b, scale, space, m, n)
    failure_is_found(a, space, m, n)
  }
}

// Spells out the counterexample, with every digit.
pub fn Counterexample.describe(self) -> Text {
  // Each figure is the exact one, including those that are only worked out here.
  claim if self is :unequal(left, right) { result == "{left.value()} is not {right.value()}" }
  claim if self is :incongruent(left, right, modulus) {
    (a, b, m) = (left.value(), right.value(), modulus.value())
    result == "{a} and {b} leave {a.floor_mod(m)} and {b.floor_mod(m)} mod {m}"
  }

  claim if self is :wrong_product(m, n, actual, factors) {
    (a_m, a_n) = (factors.0.value(), factors.1.value())
    result == "a({m * n}) = {actual.value()}, but a({m}) * a({n}) = {a_m} * {a_n} = {a_m * a_n}"
  }

  claim if self is :wrong_eigenvalue(m, n, scaled, factors) {
    (a_1, t, a_m, a_n) = (scaled.0.value(), scaled.1.value(), factors.0.value(), factors.1.value())
    result
      == "a(1) * T{m}({n}) = {a_1} * {t} = {a_1 * t}, but a({m}) * a({n}) = {a_m} * {a_n} = {a_m * a_n}"
  }

  match self {
    :unequal(left, right) => "{left} is not {right}"
    :incongruent(left, right, modulus) => "{left} and {right} leave {residue(left, modulus)} and {residue(right, modulus)} mod {modulus}"
    :wrong_product(m, n, actual, (a_m, a_n)) =>
      "a({m * n}) = {actual}, but a({m}) * a({n}) = {a_m} * {a_n} = {a_m.mul(a_n)}"
    :zero_at_one => "a(1) is 0"
    :wrong_eigenvalue(m, n, (a_1, t), (a_m, a_n)) => "a(1) * T{m}({n}) = {a_1} * {t} = {a_1.mul(t)}, but a({m}) * a({n}) = {a_m} * {a_n} = {a_m.mul(a_n)}"
  }
}

pub fn Verdict.describe(self) -> Text {
  claim if self is :holds(through) { result.starts_with("holds through q^{through},") }
  claim if self is :refuted(position, counterexample) {
    result == "fails first at q^{position}: {counterexample.describe()}"
  }

  match self {
    :unchecked => "not checked: too few terms are known"
    :holds(through) => "holds through q^{through}, not checked further"
    :refuted(position, counterexample) => "fails first at q^{position}: {counterexample.describe()}"
  }
}
