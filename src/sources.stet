// The series that a sheet starts from. Each is known as far as it's asked for.
import big { Integer }
import ./series { Progression }

// The sum of weight(d) * d^exponent over the divisors d of n that are less than `below`.
pub spec fn divisor_total(exponent: Int, weights: [Integer], n: Int, below: Int) -> Int {
  d = below - 1
  if d < 1 or weights.size == 0 { return 0 }
  term = weights[d % weights.size].value() * big.power(d, exponent)
  divisor_total(exponent, weights, n, d) + if d <= n and n % d == 0 { term } else { 0 }
}

// The series whose coefficient of q^n is the sum of weight(d) * d^exponent over the divisors d of
// n. The weights repeat, so weight(d) is weights[d mod weights.size]. The constant term is 0.
pub fn divisor_sums(exponent: Size, weights: [Integer], rows: Size) -> List<Integer> {
  require weights.size > 0

  claim result.size == rows
  claim every n in 0..rows {
    result[n].value() == divisor_total(exponent, weights, n, rows)
  }

  var sums = List.filled(rows, Integer.from_int(0))
  for d in 1..rows {
    invariant every n in 0..rows { sums[n].value() == divisor_total(exponent, weights, n, d) }

    add_at_multiples(edit sums, d, weights[d % weights.size].mul(Integer.from_int(d).pow(exponent)))
  }

  sums
}

fn add_at_multiples(edit sums: List<Integer>, d: Size, term: Integer) {
  require d >= 1

  claim sums.size == (old sums).size
  claim every n in 0..sums.size {
    sums[n].value() == (old sums)[n].value() + if d <= n and n % d == 0 { term.value() } else { 0 }
  }

  var multiple = d
  while multiple < sums.size {
    invariant sums.size == (old sums).size and multiple >= d and multiple % d == 0
    invariant every n in 0..sums.size {
      sums[n].value()
        == (old sums)[n].value() + if d <= n < multiple and n % d == 0 { term.value() } else { 0 }
    }

    sums[multiple] = sums[multiple].add(term)
    multiple += d
  }
}

pub type Sign = plus | minus

// The coefficient of q^n in the product of the first `count` factors 1 + q^k, or 1 - q^k, where k
// runs through `exponents`.
pub spec fn partial_product_term(sign: Sign, exponents: Progression, count: Int, n: Int) -> Int {
  claim if n < 0 { result == 0 }

  if count <= 0 {
    return if n == 0 { 1 } else { 0 }
  }

  k = exponents.first + (count - 1) * exponents.step
  times_one = partial_product_term(sign, exponents, count - 1, n)
  times_q_to_k = partial_product_term(sign, exponents, count - 1, n - k)
  if sign is :plus { times_one + times_q_to_k } else { times_one - times_q_to_k }
}

// Once the factors' powers of q have passed q^n, no more of them change its coefficient. The value
// that it settles on is the infinite product's.
pub proof fn product_settles(sign: Sign, exponents: Progression, count: Int, more: Int, n: Int) {
  require 0 <= count <= more, exponents.first + count * exponents.step > n

  claim partial_product_term(sign, exponents, more, n)
    == partial_product_term(sign, exponents, count, n)

  if more > count { product_settles(sign, exponents, count, more - 1, n) }
}

// The product of 1 + q^k, or of 1 - q^k, over every k in `exponents`. A factor whose k is beyond
// the last row can't change a coefficient that's returned.
pub fn infinite_product(sign: Sign, exponents: Progression, rows: Size) -> List<Integer> {
  require exponents.first >= 1

  claim result.size == rows

  // The first `rows` factors are enough, by `product_settles`.
  claim every n in 0..rows {
    result[n].value() == partial_product_term(sign, exponents, rows, n)
  }

  var terms = series.monomial(Integer.from_int(1), 0, rows), k: Int = exponents.first
  spec var count = 0
  while k < rows {
    invariant terms.size == rows
      and 0 <= count <= rows
      and k == exponents.first + count * exponents.step

    // The terms are those of the product of the factors so far.
    invariant every n in 0..rows {
      terms[n].value() == partial_product_term(sign, exponents, count, n)
    }

    // Going down, terms[n - k] doesn't yet include this factor.
    for n in reverse k..rows {
      invariant every i in 0..rows {
        terms[i].value()
          == partial_product_term(sign, exponents, if i < n { count } else { count + 1 }, i)
      }

      if terms[n - k].is_zero() { continue }
      terms[n] = match sign {
        :plus => terms[n].add(terms[n - k])
        :minus => terms[n].sub(terms[n - k])
      }
    }

    k += exponents.step
    spec count += 1
  }

  prove every n in 0..rows {
    partial_product_term(sign, exponents, rows, n)
      == partial_product_term(sign, exponents, count, n)
  } by {
    product_settles(sign, exponents, count, rows, n)
  }

  terms
}
