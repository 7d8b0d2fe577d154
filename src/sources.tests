import ./helpers { integers }

test "divisors are counted and added" {
  expect divisor_sums(0, integers([1]), 7) == integers([0, 1, 2, 2, 3, 2, 4])
  expect divisor_sums(3, integers([1]), 5) == integers([0, 1, 9, 28, 73])
  expect divisor_sums(1, integers([1]), 0) == []
}

test "weights repeat, starting from the multiples of their period" {
  // A quarter of the number of ways to write n as a sum of two squares.
  expect divisor_sums(0, integers([0, 1, 0, -1]), 11) == integers([0, 1, 1, 0, 1, 2, 0, 0, 1, 1, 2])
}

test "a sum outgrows 128 bits" {
  expect divisor_sums(130, integers([1]), 3)[2].decimal()
    == "1361129467683753853853498429727072845825"
}

test "Euler's product has only the pentagonal numbers" {
  var expected = List.filled(300, 0)
  for k in -20..=20 {
    pentagonal = k * (3 * k - 1) / 2
    if pentagonal < 300 {
      expected[pentagonal] = if k % 2 == 0 { 1 } else { -1 }
    }
  }

  expect infinite_product(:minus, Progression { first: 1, step: 1 }, 300) == integers(expected)
}

type Small = Int where 1 <= it <= 8

test "a product counts the sets of exponents with each total" (
  sign: Sign,
  first: Small,
  step: Small,
) {
  // The ninth factor and those after it only matter beyond these rows.
  rows = first + 8 * step
  var expected = List.filled(rows, 0)
  for set in 0..256 {
    var total = 0, weight = 1
    for index in 0..8 {
      if ((set >> index) & 1) == 0 { continue }
      total += first + index * step
      if sign is :minus { weight = -weight }
    }

    if total < rows { expected[total] += weight }
  }

  expect infinite_product(sign, Progression { first, step }, rows) == integers(expected)
}
