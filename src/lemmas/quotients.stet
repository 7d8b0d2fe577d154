// Why a quotient is unique, and so can't depend on terms that aren't known.
part of series

// If x and y agree below q^i, their products with b first differ where x(i) and y(i) meet the
// first term of b that isn't 0.
proof fn first_difference(
  x: [Integer],
  y: [Integer],
  b: [Integer],
  shift: Int,
  i: Int,
  count: Int,
) {
  require starts_at(b, shift), 0 <= i, every j in 0..i { term(x, j) == term(y, j) }

  claim convolution(x, b, i + shift, count) - convolution(y, b, i + shift, count)
    == if count > i { (term(x, i) - term(y, i)) * term(b, shift) } else { 0 }

  if count > 0 { first_difference(x, y, b, shift, i, count - 1) }
}

// A common factor b can be canceled, for `shift` terms fewer than the products agree.
proof fn cancel_factor(x: [Integer], y: [Integer], b: [Integer], shift: Int, count: Int) {
  require starts_at(b, shift)
  require every n in 0..count + shift { product_term(x, b, n) == product_term(y, b, n) }

  claim every i in 0..count { term(x, i) == term(y, i) }

  if count > 0 {
    cancel_factor(x, y, b, shift, count - 1)
    first_difference(x, y, b, shift, count - 1, count + shift)
  }
}

// Whether the first term that isn't 0 is that of q^shift.
spec fn starts_at(series: [Integer], shift: Int) -> Bool {
  0 <= shift and term(series, shift) != 0 and every n in 0..shift { term(series, n) == 0 }
}

// Any series that's right for one more term than `quotient` has the next term of long division.
proof fn next_term_is_forced(
  other: [Integer],
  quotient: [Integer],
  a: [Integer],
  b: [Integer],
  shift: Int,
) {
  spec n = quotient.size + shift

  require starts_at(b, shift), multiplies_back(quotient, a, b, n)
  require multiplies_back(other, a, b, n + 1)

  claim term(a, n) - product_term(quotient, b, n) == term(other, quotient.size) * term(b, shift)

  cancel_factor(other, quotient, b, shift, quotient.size)
  first_difference(other, quotient, b, shift, quotient.size, n + 1)
}

// A multiple of the divisor is too large to be a remainder, unless it's 0.
proof fn no_remainder(times: Int, divisor: Int) {
  claim times == 0 or (times * divisor).abs() >= divisor.abs()
}

// The divisor's unknown terms only meet zeros at the start of the quotient.
proof fn divisor_may_go_on(quotient: [Integer], a: [Integer], b: [Integer], longer_b: [Integer]) {
  spec shift = leading_zeros(b)

  require b.is_prefix_of(longer_b), shift < b.size, shift <= leading_zeros(a)
  require quotient.size == known_in_quotient(a, b)
  require multiplies_back(quotient, a, b, quotient.size + shift)

  claim multiplies_back(quotient, a, longer_b, quotient.size + shift)

  spec zeros = min(leading_zeros(a) - shift, quotient.size)
  prove every n in 0..zeros + shift { product_term([], b, n) == 0 }
  cancel_factor(quotient, [], b, shift, zeros)
  prove every n in 0..quotient.size + shift {
    product_term(quotient, longer_b, n) == product_term(quotient, b, n)
  } by {
    same_products(quotient, longer_b, quotient, b, n, n + 1)
  }
}

proof fn same_products(a: [Integer], b: [Integer], x: [Integer], y: [Integer], n: Int, count: Int) {
  require every i in 0..count { term(a, i) * term(b, n - i) == term(x, i) * term(y, n - i) }

  claim convolution(a, b, n, count) == convolution(x, y, n, count)
}
