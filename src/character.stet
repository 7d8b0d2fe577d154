// Real Dirichlet characters, each given as a list of its values from 0.
import big { Integer }
import ./coprime { are_coprime, is_coprime }

pub spec fn is_real_character(values: [Int]) -> Bool {
  values.size > 0
    and every a in 0..values.size { is_zero_or_sign(values, a) }
    and every a in 0..values.size {
      every b in 0..values.size { multiplies(values, a, b) }
    }
}

// Whether it's 0 if `a` shares a factor with the length, and otherwise 1 or -1.
pub spec fn is_zero_or_sign(values: [Int], a: Int) -> Bool {
  0 <= a < values.size and values[a].abs() == if are_coprime(values.size, a) { 1 } else { 0 }
}

pub spec fn multiplies(values: [Int], a: Int, b: Int) -> Bool {
  0 <= a < values.size
    and 0 <= b < values.size
    and values[a * b % values.size] == values[a] * values[b]
}

pub type Character { pub readonly values: List<Int> }
  claim is_real_character(@values)

// Why a list isn't a real Dirichlet character.
pub type NotCharacter =
  | empty
  | not_zero(position: Size, length: Size)
  | not_sign(position: Size, length: Size)
  | not_multiplicative(a: Size, b: Size, actual: Int, factors: (Int, Int))

pub NotCharacter is Shown {
  fn text(self) -> Text {
    match self {
      :empty => "a character needs at least one entry"
      :not_zero(position, length) => "χ({position}) has to be 0, since {position} shares a factor with the character's length, {length}"
      :not_sign(position, length) => "χ({position}) has to be 1 or -1, since {position} shares no factor with the character's length, {length}"
      :not_multiplicative(a, b, actual, (of_a, of_b)) => "the character has χ({a} * {b}) = {actual}, but χ({a}) * χ({b}) = {of_a} * {of_b} = {of_a * of_b}"
    }
  }
}

pub fn Character.of(entries: [Integer]) -> Character {
  spec given = entries.map(entry => entry.value())

  claim succeeds == is_real_character(given)
  claim if succeeds { result.values == given }

  length = entries.size
  if length == 0 { fail NotCharacter.empty }
  var values = List<Int>()
  for position, entry in entries {
    invariant values == given[..position]
    invariant every a in 0..position { is_zero_or_sign(given, a) }

    if is_coprime(length, position) {
      if entry.to_int() is not some(1 | -1) { fail NotCharacter.not_sign(position, length) }
    } else if not entry.is_zero() {
      fail NotCharacter.not_zero(position, length)
    }

    values.push(entry.sign())
  }

  prove values == given
  for a in 0..length {
    invariant every x in 0..a {
      every y in 0..length { multiplies(values, x, y) }
    }

    for b in a..length {
      invariant every y in 0..b { multiplies(values, a, y) }

      actual = values[a * b % length]
      if actual != values[a] * values[b] {
        fail NotCharacter.not_multiplicative(a, b, actual, (values[a], values[b]))
      }
    }
  }

  Character { values }
}

pub fn Character.at(self, d: Size) -> Int { @values[d % @values.size] }

pub proof fn Character.is_one_at_one(self) {
  spec one = 1 % @values.size

  claim @values[one] == 1

  // It isn't 0, and it's its own square.
  prove is_zero_or_sign(@values, one) and multiplies(@values, one, one)
}
