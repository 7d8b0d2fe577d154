// Hecke operators, on the known coefficients of a series.
import big { Integer }
import ./character { Character }
import ./coprime { is_coprime }

pub type Weight = Size where it >= 1
pub type Level = Integer where it.sign() > 0

// The m of an operator T_m.
pub type Index = Size where it >= 1

// The space of forms that an operator is meant for. Nothing checks that a series is in it.
pub data Space { weight: Weight, level: Level? = none, character: Character? = none }

// As it's typed.
pub fn Space.words(self) -> Text {
  var words = "weight {@weight}"
  if @level is some(level) { words.add(", level {level}") }
  if @character is some(character) { words.add(", character {character.values}") }
  words
}

fn Space.chi(self, d: Index) -> Int {
  if @level is some(level) and not is_coprime_to_level(d, level) { return 0 }
  if @character is some(character) { character.at(d) } else { 1 }
}

fn is_coprime_to_level(d: Index, level: Level) -> Bool {
  division = level.div_rem_floor(Integer.from_int(d)) else panic("d isn't 0")
  is_coprime(d, division.remainder.to_int() else panic("the remainder is less than d"))
}

// The known coefficients of T_m applied to the series. That of q^n is known if a(m * n) is.
pub fn apply(a: [Integer], space: Space, m: Index) -> List<Integer> {
  List.filled_by(a.size.ceil_div(m), n => coefficient(a, space, m, n))
}

// Tm(n), which is a sum over the common divisors of m and n.
pub fn coefficient(a: [Integer], space: Space, m: Index, n: Size) -> Integer {
  require m * n < a.size

  // Divisors come in pairs, so n = 0 takes about the square root of m steps, and not m.
  common = m.gcd(n)
  var total = Integer.from_int(0), d: Index = 1
  while d * d < common {
    if common % d == 0 {
      total = total.add(summand(a, space, m, n, d)).add(summand(a, space, m, n, common / d))
    }

    d += 1
  }

  if d * d == common { total.add(summand(a, space, m, n, d)) } else { total }
}

fn summand(a: [Integer], space: Space, m: Index, n: Size, d: Index) -> Integer {
  multiple = a[m * n / (d * d)].mul_int(space.chi(d))

  // The power can be huge, so it isn't worked out just to be multiplied by 0.
  if multiple.is_zero() { return multiple }
  multiple.mul(Integer.from_int(d).pow(space.weight - 1))
}
