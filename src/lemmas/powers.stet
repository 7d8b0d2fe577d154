// Why squaring gives the same power as multiplying by the base again and again.
part of series

// Whether each known term of the series is that of base^exponent.
spec fn is_power(series: [Integer], base: [Integer], exponent: Int) -> Bool {
  every n in 0..series.size { series[n].value() == power_term(base, exponent, n) }
}

// If the base starts at q^zeros or later, its power starts at q^(exponent * zeros) or later.
proof fn power_starts_late(base: [Integer], zeros: Int, exponent: Int, n: Int) {
  require 0 <= zeros <= base.size, every i in 0..zeros { base[i].value() == 0 }
  require exponent >= 0, n < exponent * zeros
  decreases exponent

  claim power_term(base, exponent, n) == 0

  if exponent > 0 {
    prove every i in zeros..base.size { power_term(base, exponent - 1, n - i) == 0 } by {
      power_starts_late(base, zeros, exponent - 1, n - i)
    }
  }
}

// The sum of (base^j)(m) * (base^k)(n - m), for m from 0 up to but not including `count`.
spec fn powers_convolution(base: [Integer], j: Int, k: Int, n: Int, count: Int) -> Int {
  range_list(0, count).sum(m => power_term(base, j, m) * power_term(base, k, n - m))
}

// base^j * base^k = base^(j + k)
proof fn exponents_add(base: [Integer], j: Int, k: Int, n: Int, count: Int) {
  require j >= 0, k >= 0, count > n
  decreases k

  claim powers_convolution(base, j, k, n, count) == power_term(base, j + k, n)

  if k == 0 {
    power_starts_late(base, 0, j, min(n, -1))
    times_one(base, j, n, count)
  } else {
    prove every i in 0..base.size {
      powers_convolution(base, j, k - 1, n - i, count) == power_term(base, j + k - 1, n - i)
    } by {
      exponents_add(base, j, k - 1, n - i, count)
    }

    one_more_factor(base, j, k, n, count)
  }
}

proof fn times_one(base: [Integer], j: Int, n: Int, count: Int) {
  claim powers_convolution(base, j, 0, n, count)
    == if 0 <= n < count { power_term(base, j, n) } else { 0 }

  if count > 0 { times_one(base, j, n, count - 1) }
}

// base^j * (base * base^(k - 1)) = base * (base^j * base^(k - 1))
proof fn one_more_factor(base: [Integer], j: Int, k: Int, n: Int, count: Int) {
  require k >= 1

  claim powers_convolution(base, j, k, n, count) == range_list(0, base.size)
    .sum(i => term(base, i) * powers_convolution(base, j, k - 1, n - i, count))

  spec positions = range_list(0, count)
  spec indexes = range_list(0, base.size)
  prove every m in positions {
    power_term(base, j, m) * power_term(base, k, n - m)
      == indexes.sum(i => triple(base, j, k, n, m, i))
  } by {
    sum_scaled(
      indexes,
      power_term(base, j, m),
      i => term(base, i) * power_term(base, k - 1, n - m - i),
      i => triple(base, j, k, n, m, i),
    )
  }

  prove every i in indexes {
    term(base, i) * powers_convolution(base, j, k - 1, n - i, count)
      == positions.sum(m => triple(base, j, k, n, m, i))
  } by {
    sum_scaled(
      positions,
      term(base, i),
      m => power_term(base, j, m) * power_term(base, k - 1, n - i - m),
      m => triple(base, j, k, n, m, i),
    )
  }

  sum_by_rows_or_columns(
    positions,
    indexes,
    (m, i) => triple(base, j, k, n, m, i),
    m => power_term(base, j, m) * power_term(base, k, n - m),
    i => term(base, i) * powers_convolution(base, j, k - 1, n - i, count),
  )
}

// One term of that double sum.
spec fn triple(base: [Integer], j: Int, k: Int, n: Int, m: Int, i: Int) -> Int {
  power_term(base, j, m) * term(base, i) * power_term(base, k - 1, n - m - i)
}

// The known terms of a product of two powers are those of a power.
proof fn product_of_powers(a: [Integer], j: Int, b: [Integer], k: Int, base: [Integer]) {
  require j >= 0, k >= 0, is_power(a, base, j), is_power(b, base, k)

  claim every n in 0..known_in_product(a, b) {
    product_term(a, b, n) == power_term(base, j + k, n)
  } by {
    exponents_add(base, j, k, n, n + 1)
  }
}

proof fn first_power(base: [Integer]) {
  claim is_power(base, base, 1)

  prove every n in 0..base.size { power_term(base, 1, n) == base[n].value() } by {
    sum_differs_at(
      range_list(0, base.size),
      n,
      i => term(base, i) * power_term(base, 0, n - i),
      i => 0,
    )
  }
}

// The power's first term is a power of the base's, so it isn't 0.
proof fn power_starts_exactly(base: [Integer], zeros: Int, exponent: Int) {
  require starts_at(base, zeros), exponent >= 0
  decreases exponent

  claim power_term(base, exponent, exponent * zeros) != 0

  if exponent > 0 {
    spec n = exponent * zeros
    power_starts_exactly(base, zeros, exponent - 1)
    prove every i in zeros + 1..base.size { power_term(base, exponent - 1, n - i) == 0 } by {
      power_starts_late(base, zeros, exponent - 1, n - i)
    }

    sum_differs_at(
      range_list(0, base.size),
      zeros,
      i => term(base, i) * power_term(base, exponent - 1, n - i),
      i => 0,
    )
  }
}

// This is what decides how far a product with the power is known.
proof fn zeros_of_power(series: [Integer], base: [Integer], exponent: Int) {
  require exponent >= 0, is_power(series, base, exponent)
  require exponent == 0 or series.size <= known_in_power(base, exponent)

  claim leading_zeros(series) == min(exponent * leading_zeros(base), series.size)

  spec zeros = leading_zeros(base)
  prove every n in 0..exponent * zeros { power_term(base, exponent, n) == 0 } by {
    power_starts_late(base, zeros, exponent, n)
  }

  if zeros < base.size { power_starts_exactly(base, zeros, exponent) }
}
