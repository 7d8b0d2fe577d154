// Whether two numbers share no factor. The first is 1 or more.
pub spec fn are_coprime(m: Int, n: Int) -> Bool {
  every d in 2..=m { m % d != 0 or n % d != 0 }
}

pub fn is_coprime(m: Size, n: Size) -> Bool {
  require m >= 1

  claim result == are_coprime(m, n)

  m.gcd(n) == 1
}
