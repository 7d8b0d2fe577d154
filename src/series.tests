import ./helpers { integers }

test "a sum is known only as far as both of its terms are" {
  expect add(integers([1, 2, 3]), negate(integers([10, 20]))) == integers([-9, -18])
  expect add(integers([1]), []) == []
}

test "a product is known as far as its shorter factor" {
  expect multiply(integers([1, 1, 0, 0]), integers([1, 2, 3]), 9) == integers([1, 3, 5])
  expect multiply(integers([1, 1, 0, 0]), integers([1, 2, 3]), 2) == integers([1, 3])
}

test "leading zeros let a product be known further" {
  q = monomial(Integer.from_int(1), 1, 9)
  expect multiply(q, integers([1, 2]), 9) == integers([0, 1, 2])
  expect multiply(integers([0, 1]), integers([0, 1]), 9) == integers([0, 0, 1])
  expect multiply(integers([0, 0, 0]), [], 9) == integers([0, 0, 0])
}

test "a product's first blank really does depend on an unknown term" (a: List<i8>, b: List<i8>) {
  (left, right) = (integers(a.map(x => Int(x))), integers(b.map(x => Int(x))))
  rows = a.size + b.size + 1
  blank = multiply(left, right, rows).size
  outcomes = [(0, 0), (0, 1), (1, 0), (1, 1)].map(((next_left, next_right)) => {
    longer_left = left + integers(List.filled(rows, next_left))
    longer_right = right + integers(List.filled(rows, next_right))
    multiply(longer_left, longer_right, rows)[blank]
  })

  expect outcomes.any(outcome => outcome != outcomes[0])
}

test "dividing by 1 - q adds up the terms so far" {
  expect divide(integers([1, 2, 3, 4]), integers([1, -1, 0])) == integers([1, 3, 6])
  expect divide(integers([-6, 4]), integers([-2, 0])) == integers([3, -2])
}

test "dividing by q costs a term" {
  expect divide(integers([0, 5, 6]), integers([0, 1, 0])) == integers([5, 6])
  expect divide(integers([0]), integers([0, 1])) == []
}

test "a quotient that isn't a whole power series is refused" {
  expect divide(integers([1, 2]), integers([0, 0])) fails :zero_divisor
  expect divide(integers([1, 2]), []) fails :zero_divisor
  expect divide(integers([1, 2]), integers([0, 1])) fails :negative_power
  expect divide(integers([0]), integers([0, 0, 1])) fails :too_few_terms
  expect divide(integers([2, 4, 5, 7]), integers([2, 0, 0, 0])) fails :not_whole(2, _, _)
}

test "a product can be divided by either factor" (a: List<i8>, b: List<i8>) {
  (left, right) = (integers(a.map(x => Int(x))), integers(b.map(x => Int(x))))
  if b.all(x => x == 0) { return }
  quotient = divide(multiply(left, right, a.size + b.size), right)
  expect quotient == left[..quotient.size]
}

type SmallExponent = Int where 0 <= it <= 9

test "a power is a repeated product" (terms: List<i8>, exponent: SmallExponent) {
  base = integers(terms.map(x => Int(x)))
  var product = monomial(Integer.from_int(1), 0, 12)
  for _ in 0..exponent { product = multiply(product, base, 12) }
  expect power(base, exponent, 12) == product
}

test "leading zeros let a power be known further, however large its exponent" {
  expect power(integers([0, 2, 1]), 3, 9) == integers([0, 0, 0, 8, 12])
  expect power(integers([0, 2, 1]), 1 << 56, 3) == integers([0, 0, 0])
  expect power(integers([-1, 1]), 1 << 56, 3) == integers([1, -(1 << 56)])
  expect power([], 2, 3) == [] and power([], 0, 3) == integers([1, 0, 0])
}

test "putting q^3 for q spreads the known terms out" {
  expect stretch(integers([1, 2]), 3, 9) == integers([1, 0, 0, 2, 0, 0])
  expect stretch(integers([1, 2]), 3, 4) == integers([1, 0, 0, 2])
  expect stretch(integers(List.filled(200, 7)), 1 << 56, 2) == integers([7, 0])
}

test "every other term is known half as far" {
  terms = integers([10, 11, 12, 13, 14])
  expect extract(terms, Progression { first: 0, step: 2 }) == integers([10, 12, 14])
  expect extract(terms, Progression { first: 1, step: 2 }) == integers([11, 13])
  expect extract(terms, Progression { first: 5, step: 1 }) == []
}

expect derivative(integers([7, 7, -7])) == integers([0, 7, -14])
expect derivative([]) == integers([0])
