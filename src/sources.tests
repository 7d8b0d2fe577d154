import ./helpers { integers }

test "divisors are counted and added" {
  expect divisor_sums(0, integers([1]), 7) == integers([0, 1, 2, 2, 3, 2, 4])
  expect divisor_sums(3, integers([1]), 5) == integers([0, 1, 9, 28, 73])
  expect divisor_sums(1, integers([1]), 0) == []
}

test "weights repeat, starting from the multiples of their period" {
  // A quarter of the number of ways to write n as a sum of two squares.
  expect divisor_sums(0, integers([0, 1, 0, -1]), 11) == integers([0, 1, 1, 0, 1, 2, 0, 0, 1, 1, 2])
}

test "a sum outgrows 128 bits" {
  expect divisor_sums(130, integers([1]), 3)[2].decimal()
    == "1361129467683753853853498429727072845825"
}
