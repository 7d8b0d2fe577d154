import ./helpers { integers }

test "a sum is known only as far as both of its terms are" {
  expect add(integers([1, 2, 3]), negate(integers([10, 20]))) == integers([-9, -18])
  expect add(integers([1]), []) == []
}

test "a product is known as far as its shorter factor" {
  expect multiply(integers([1, 1, 0, 0]), integers([1, 2, 3]), 9) == integers([1, 3, 5])
  expect multiply(integers([1, 1, 0, 0]), integers([1, 2, 3]), 2) == integers([1, 3])
}

test "leading zeros let a product be known further" {
  q = monomial(Integer.from_int(1), 1, 9)
  expect multiply(q, integers([1, 2]), 9) == integers([0, 1, 2])
  expect multiply(integers([0, 1]), integers([0, 1]), 9) == integers([0, 0, 1])
  expect multiply(integers([0, 0, 0]), [], 9) == integers([0, 0, 0])
}

test "a product's first blank really does depend on an unknown term" (a: List<i8>, b: List<i8>) {
  (left, right) = (integers(a.map(x => Int(x))), integers(b.map(x => Int(x))))
  rows = a.size + b.size + 1
  blank = multiply(left, right, rows).size
  outcomes = [(0, 0), (0, 1), (1, 0), (1, 1)].map(((next_left, next_right)) => {
    longer_left = left + integers(List.filled(rows, next_left))
    longer_right = right + integers(List.filled(rows, next_right))
    multiply(longer_left, longer_right, rows)[blank]
  })

  expect outcomes.any(outcome => outcome != outcomes[0])
}
