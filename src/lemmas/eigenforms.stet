// Why the eigenform check can leave some tests out, and isn't affected by scale.
part of checks

// Past the square root, each test with n >= 2 is an earlier one with m and n swapped.
proof fn larger_m_repeats(a: [Integer], space: Space, position: Int, below: Int) {
  require below >= 2, below * below > position, passes_at(a, space, position, below)

  claim passes_at(a, space, position, position)

  prove every m in below..position {
    every n in 2..=position {
      if m * n == position { passes(a, space, m, n) }
    }
  } by {
    hecke.is_symmetric(a, space, m, n)
  }
}

// The pairs that have no test can't fail.
proof fn every_pair_passes(a: [Integer], space: Space, m: Int, n: Int) {
  require passes_below(a, space, a.size), 1 <= m < a.size, n >= 0, m * n < a.size

  claim passes(a, space, m, n)

  if is_test(a, m, n) {
    prove passes_at(a, space, test_position(m, n), test_position(m, n) + 1)
  } else if m == 1 {
    hecke.first_is_identity(a, space, n)
  } else if n == 1 {
    hecke.is_symmetric(a, space, m, 1)
    hecke.first_is_identity(a, space, m)
  } else {
    hecke.keeps_zero_constant(a, space, m, m)
  }
}

// Both sides of each test are multiplied by the square of the scale.
proof fn same_test_passes(a: [Integer], b: [Integer], scale: Int, space: Space, m: Int, n: Int) {
  require scale != 0, hecke.is_multiple(b, a, scale)

  claim passes(b, space, m, n) == passes(a, space, m, n)

  hecke.is_linear(a, b, scale, space, m, n, m)
  spec error = term(a, 1) * hecke_term(a, space, m, n) - term(a, m) * term(a, n)
  prove term(b, 1) * hecke_term(b, space, m, n) - term(b, m) * term(b, n) == scale * scale * error
}

// The check can't get past a known test that fails.
proof fn failure_is_found(a: [Integer], space: Space, m: Int, n: Int) {
  spec position = test_position(m, n)

  require is_test(a, m, n), position < a.size, not passes(a, space, m, n)

  claim has_known_test(a)
  claim every end: Int {
    if passes_below(a, space, end) { end <= position }
  }

  prove not passes_at(a, space, position, position + 1)
}
