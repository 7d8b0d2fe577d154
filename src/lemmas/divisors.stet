// Why Tm(n) can be added up over pairs of divisors of gcd(m, n).
part of hecke

spec fn is_gcd(common: Int, m: Int, n: Int) -> Bool {
  common >= 1 and every d: Int {
    if d >= 1 { (common % d == 0) == (m % d == 0 and n % d == 0) }
  }
}

proof fn only_common_divisors(
  a: [Integer],
  space: Space,
  m: Int,
  n: Int,
  common: Int,
  from: Int,
  to: Int,
) {
  require is_gcd(common, m, n), 0 <= from <= to, every d in from + 1..=to { common % d != 0 }

  claim shares_through(a, space, m, n, to) == shares_through(a, space, m, n, from)

  if to > from { only_common_divisors(a, space, m, n, common, from, to - 1) }
}

// The only divisor that can be above common / (d + 1), and not above common / d, is d's partner.
proof fn next_cofactor(a: [Integer], space: Space, m: Int, n: Int, common: Int, d: Int) {
  require is_gcd(common, m, n), 1 <= d <= common

  claim shares_through(a, space, m, n, common / d)
      - shares_through(a, space, m, n, common / (d + 1))
    == if common % d == 0 { share(a, space, m, n, common / d) } else { 0 }

  spec last = if common % d == 0 { common / d - 1 } else { common / d }
  prove every e in common / (d + 1) + 1..=last { common % e != 0 } by { is_partner(common, d, e) }
  only_common_divisors(a, space, m, n, common, common / (d + 1), last)
}

proof fn is_partner(common: Int, d: Int, e: Int) {
  require common >= 1, d >= 1, common / (d + 1) < e <= common / d

  claim if common % e == 0 { e * d == common }
}

// Once d has reached the square root, only that can be left.
proof fn middle_divisor(a: [Integer], space: Space, m: Int, n: Int, common: Int, d: Int) {
  require is_gcd(common, m, n), d >= 1, (d - 1) * (d - 1) < common <= d * d

  claim shares_through(a, space, m, n, common / d) - shares_through(a, space, m, n, d - 1)
    == if d * d == common { share(a, space, m, n, d) } else { 0 }

  if d * d != common {
    // The two ends have met, or have both passed d - 1, which then isn't a divisor.
    prove d - 2 <= common / d <= d - 1

    // This is the second of those cases.
    prove if common / d == d - 2 { common % (d - 1) != 0 }

    // So nothing lies between them.
    only_common_divisors(a, space, m, n, common, common / d, d - 1)
  }
}

proof fn same_shares(a: [Integer], space: Space, m: Int, n: Int, last: Int) {
  claim shares_through(a, space, m, n, last) == shares_through(a, space, n, m, last)

  if last >= 1 { same_shares(a, space, m, n, last - 1) }
}

proof fn no_larger_divisor(a: [Integer], space: Space, m: Int, n: Int, last: Int) {
  require 1 <= m <= last

  claim shares_through(a, space, m, n, last) == hecke_term(a, space, m, n)

  if last > m { no_larger_divisor(a, space, m, n, last - 1) }
}
