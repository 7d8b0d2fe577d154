// Real Dirichlet characters, each given as a list of its values from 0.
import big { Integer }
import ./coprime { is_coprime }

// Only `Character.of` makes one.
pub type Character { pub readonly values: List<Int> }

// Why a list isn't a real Dirichlet character.
pub type NotCharacter =
  | empty
  | not_zero(position: Size, length: Size)
  | not_sign(position: Size, length: Size)
  | not_multiplicative(a: Size, b: Size, actual: Int, factors: (Int, Int))

pub NotCharacter is Shown {
  fn text(self) -> Text {
    match self {
      :empty => "a character needs at least one entry"
      :not_zero(position, length) => "χ({position}) has to be 0, since {position} shares a factor with the character's length, {length}"
      :not_sign(position, length) => "χ({position}) has to be 1 or -1, since {position} shares no factor with the character's length, {length}"
      :not_multiplicative(a, b, actual, (of_a, of_b)) => "the character has χ({a} * {b}) = {actual}, but χ({a}) * χ({b}) = {of_a} * {of_b} = {of_a * of_b}"
    }
  }
}

pub fn Character.of(entries: [Integer]) -> Character {
  length = entries.size
  if length == 0 { fail NotCharacter.empty }
  var values = List<Int>()
  for position, entry in entries {
    if is_coprime(length, position) {
      if entry.to_int() is not some(1 | -1) { fail NotCharacter.not_sign(position, length) }
    } else if not entry.is_zero() {
      fail NotCharacter.not_zero(position, length)
    }

    values.push(entry.sign())
  }

  for a in 0..length {
    for b in a..length {
      actual = values[a * b % length]
      if actual != values[a] * values[b] {
        fail NotCharacter.not_multiplicative(a, b, actual, (values[a], values[b]))
      }
    }
  }

  Character { values }
}

pub fn Character.at(self, d: Size) -> Int { @values[d % @values.size] }
