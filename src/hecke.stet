// Hecke operators, on the known coefficients of a series.
import big { Integer }
import ./character { Character }
import ./coprime { are_coprime, is_coprime }
import ./series { term }

part lemmas/divisors

pub type Weight = Size where it >= 1
pub type Level = Integer where it.sign() > 0

// The m of an operator T_m.
pub type Index = Size where it >= 1

// The space of forms that an operator is meant for. Nothing checks that a series is in it.
pub data Space { weight: Weight, level: Level? = none, character: Character? = none }

// As it's typed.
pub fn Space.words(self) -> Text {
  var words = "weight {@weight}"
  if @level is some(level) { words.add(", level {level}") }
  if @character is some(character) { words.add(", character {character.values}") }
  words
}

pub spec fn chi_of(space: Space, d: Int) -> Int {
  if space.level is some(level) and not are_coprime(d, level.value()) { return 0 }
  if space.character is some(character) { character.values[d % character.values.size] } else { 1 }
}

// What d adds to Tm(n).
pub spec fn share(a: [Integer], space: Space, m: Int, n: Int, d: Int) -> Int {
  if d < 1 or m % d != 0 or n % d != 0 { return 0 }
  chi_of(space, d) * big.power(d, space.weight - 1) * term(a, m * n / (d * d))
}

pub spec fn shares_through(a: [Integer], space: Space, m: Int, n: Int, last: Int) -> Int {
  if last < 1 {
    0
  } else {
    shares_through(a, space, m, n, last - 1) + share(a, space, m, n, last)
  }
}

// Tm(n), by its definition.
pub spec fn hecke_term(a: [Integer], space: Space, m: Int, n: Int) -> Int {
  shares_through(a, space, m, n, m)
}

fn Space.chi(self, d: Index) -> Int {
  claim result == chi_of(self, d)

  if @level is some(level) and not is_coprime_to_level(d, level) { return 0 }
  if @character is some(character) { character.at(d) } else { 1 }
}

fn is_coprime_to_level(d: Index, level: Level) -> Bool {
  claim result == are_coprime(d, level.value())

  division = level.div_rem_floor(Integer.from_int(d)) else panic("d isn't 0")
  is_coprime(d, division.remainder.to_int() else panic("the remainder is less than d"))
}

// The known coefficients of T_m applied to the series. That of q^n is known if a(m * n) is.
pub fn apply(a: [Integer], space: Space, m: Index) -> List<Integer> {
  claim every n: Size { (n < result.size) == (m * n < a.size) }
  claim every n in 0..result.size { result[n].value() == hecke_term(a, space, m, n) }

  List.filled_by(a.size.ceil_div(m), n => coefficient(a, space, m, n))
}

// Tm(n), which is a sum over the common divisors of m and n.
pub fn coefficient(a: [Integer], space: Space, m: Index, n: Size) -> Integer {
  require m * n < a.size

  claim result.value() == hecke_term(a, space, m, n)

  // Divisors come in pairs, so n = 0 takes about the square root of m steps, and not m.
  common = m.gcd(n)
  var total = Integer.from_int(0), d: Index = 1
  proof only_common_divisors(a, space, m, n, common, common, m)
  while d * d < common {
    // All that's left is from d to common / d.
    invariant total.value()
      == hecke_term(a, space, m, n)
        - (shares_through(a, space, m, n, common / d) - shares_through(a, space, m, n, d - 1))

    proof next_cofactor(a, space, m, n, common, d)
    if common % d == 0 {
      total = total.add(summand(a, space, m, n, d)).add(summand(a, space, m, n, common / d))
    }

    d += 1
  }

  proof middle_divisor(a, space, m, n, common, d)
  if d * d == common { total.add(summand(a, space, m, n, d)) } else { total }
}

fn summand(a: [Integer], space: Space, m: Index, n: Size, d: Index) -> Integer {
  proved require m % d == 0, n % d == 0, m * n < a.size

  claim result.value() == share(a, space, m, n, d)

  multiple = a[m * n / (d * d)].mul_int(space.chi(d))

  // The power can be huge, so it isn't worked out just to be multiplied by 0.
  if multiple.is_zero() { return multiple }
  multiple.mul(Integer.from_int(d).pow(space.weight - 1))
}

// Tm(n) = Tn(m)
pub proof fn is_symmetric(a: [Integer], space: Space, m: Int, n: Int) {
  require m >= 1, n >= 1

  claim hecke_term(a, space, m, n) == hecke_term(a, space, n, m)

  same_shares(a, space, m, n, max(m, n))

  // The shorter sum gains nothing by running as far as the longer.
  no_larger_divisor(a, space, min(m, n), max(m, n), max(m, n))
}

// T1 changes nothing, since χ(1) is 1.
pub proof fn first_is_identity(a: [Integer], space: Space, n: Int) {
  claim hecke_term(a, space, 1, n) == term(a, n)

  if space.character is some(character) { character.is_one_at_one() }
}

pub proof fn keeps_zero_constant(a: [Integer], space: Space, m: Int, last: Int) {
  require term(a, 0) == 0

  claim shares_through(a, space, m, 0, last) == 0

  if last >= 1 { keeps_zero_constant(a, space, m, last - 1) }
}

pub spec fn is_multiple(b: [Integer], a: [Integer], scale: Int) -> Bool {
  b.size == a.size and every n in 0..a.size { b[n].value() == scale * a[n].value() }
}

pub proof fn is_linear(
  a: [Integer],
  b: [Integer],
  scale: Int,
  space: Space,
  m: Int,
  n: Int,
  last: Int,
) {
  require is_multiple(b, a, scale)

  claim shares_through(b, space, m, n, last) == scale * shares_through(a, space, m, n, last)

  if last >= 1 { is_linear(a, b, scale, space, m, n, last - 1) }
}
