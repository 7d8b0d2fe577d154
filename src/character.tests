import ./helpers { integers }

fn complaint(entries: [Int]) -> Text {
  _ = Character.of(integers(entries)) catch problem { return "{problem}" }
  "accepted"
}

test "a character repeats from 0" {
  mod_5 = Character.of(integers([0, 1, -1, -1, 1]))
  expect List.filled_by(8, d => mod_5.at(d)) == [0, 1, -1, -1, 1, 0, 1, -1]
  expect Character.of(integers([1])).at(each(0..3)) == 1
}

test "any other list is refused, with the reason" {
  expect complaint([]) == "a character needs at least one entry"
  expect complaint([0, 1, 1, -1])
    == "χ(2) has to be 0, since 2 shares a factor with the character's length, 4"
  expect complaint([0, 1, each(0, 2, -2)])
    == "χ(2) has to be 1 or -1, since 2 shares no factor with the character's length, 3"
  expect complaint([0, 1, -1, 1, -1])
    == "the character has χ(2 * 2) = -1, but χ(2) * χ(2) = -1 * -1 = 1"
  expect complaint([-1]) == "the character has χ(0 * 0) = -1, but χ(0) * χ(0) = -1 * -1 = 1"
  expect Character.of([Integer.from_int(2).pow(64).add_int(1)]) fails NotCharacter.not_sign(0, 1)
}

// There are as many real characters mod n as there are square roots of 1.
test "of all the short lists of -1, 0 and 1, the right number are characters" {
  length = each(1..=8)
  var accepted = 0
  for code in 0..3.pow(length) {
    entries = List.filled_by(length, position => code / 3.pow(position) % 3 - 1)
    if complaint(entries) == "accepted" { accepted += 1 }
  }

  expect accepted == [1, 1, 2, 2, 2, 2, 2, 4][length - 1]
}
