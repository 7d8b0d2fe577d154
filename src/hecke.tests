import ./helpers { integers }

const ones = [1; 40]

fn mod_4() -> Character { Character.of(integers([0, 1, 0, -1])) }

test "T2 multiplies Delta by -24, for half as many terms" {
  tau = integers([0, 1, -24, 252, -1472, 4830, -6048, -16744, 84480])
  expect apply(tau, Space { weight: 12 }, 2) == integers([0, -24, 576, -6048, 35328])
  expect apply(tau[..8], Space { weight: 12 }, 2) == integers([0, -24, 576, -6048])
  expect apply(tau, Space { weight: 12 }, 1) == tau
  expect apply([], Space { weight: 12 }, 2) == []
}

test "the constant term has every divisor of m, however few terms are known" {
  expect apply(integers([1]), Space { weight: 1 }, 36) == integers([9])
  expect apply(integers([-2]), Space { weight: 2 }, 1_000_000) == integers([-2 * 2_480_437])
}

test "the level drops the divisors that share a factor with it, and the character gives signs" {
  // T6(6) has the divisors 1, 2, 3 and 6.
  huge = Integer.from_int(3).pow(100)
  cases: List<(Space, Int)> = [
    (Space { weight: 2 }, 1 + 2 + 3 + 6),
    (Space { weight: 2, level: Integer.from_int(10) }, 1 + 3),
    (Space { weight: 2, level: huge }, 1 + 2),
    (Space { weight: 2, character: mod_4() }, 1 - 3),
    (Space { weight: 2, level: huge, character: mod_4() }, 1),
  ]
  for (space, total) in cases {
    expect coefficient(integers(ones), space, 6, 6) == Integer.from_int(total)
  }
}

test "a huge weight costs nothing where its power is multiplied by 0" {
  expect apply(integers([0, 1, 7]), Space { weight: 1 << 56 }, 2) == integers([0, 7])
}

test "a space is written as it's typed" {
  expect Space { weight: 12 }.words() == "weight 12"
  expect Space { weight: 3, level: Integer.from_int(16), character: mod_4() }.words()
    == "weight 3, level 16, character [0, 1, 0, -1]"
}
