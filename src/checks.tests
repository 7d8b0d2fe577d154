import ./helpers { integers }

const tau = [0, 1, -24, 252, -1472, 4830, -6048, -16744, 84480, -113643, -115920, 534612, -370944]

fn modulo(m: Int) -> Modulus? { Modulus.of(Integer.from_int(m)) }

fn outcome(verdict: Verdict) -> Text {
  match verdict {
    :unchecked => "unchecked"
    :holds(through) => "holds through {through}"
    :refuted(position, counterexample) => "{position}: {counterexample.describe()}"
  }
}

test "agreement goes only as far as the shorter series" {
  expect compare(integers([1, 2, 3]), integers([1, 2]), none) == :holds(1)
  expect compare(integers([1, 2, 3]), [], none) == :unchecked
}

test "the earliest disagreement is named, even at the constant term" {
  expect outcome(compare(integers([1, 2, 3]), integers([1, 5, 6]), none)) == "1: 2 is not 5"
  expect outcome(compare(integers([0, 2]), integers([1, 2]), none)) == "0: 0 is not 1"
}

test "negative numbers are congruent to positive ones" {
  expect compare(integers([-24]), integers([2049]), modulo(691)) == :holds(0)
  expect outcome(compare(integers([-24]), integers([2049]), modulo(5)))
    == "0: -24 and 2049 leave 1 and 4 mod 5"
  expect compare(integers([3]), integers([8]), modulo(1)) == :holds(0)
}

test "tau is multiplicative, though tau(4) isn't tau(2) squared" {
  expect multiplicative(integers(tau)) == :holds(12)
}

test "a wrong coefficient shows first where it's a factor or a product" {
  var terms = integers(tau)
  terms[4] = Integer.from_int(576)
  expect outcome(multiplicative(terms))
    == "12: a(12) = -370944, but a(3) * a(4) = 252 * 576 = 145152"
  terms[10] = Integer.from_int(0)
  expect multiplicative(terms) is :refuted(10, _)
}

test "position 1 is coprime to everything, and the constant term is ignored" {
  expect outcome(multiplicative(integers([1, 240, 2160])))
    == "1: a(1) = 240, but a(1) * a(1) = 240 * 240 = 57600"
  expect multiplicative(integers([5, 0, 0, 7])) is :refuted(3, :wrong_product(1, 3, _, _))
  expect multiplicative(integers([5, 0, 0, 0])) == :holds(3)
  expect multiplicative(integers([5])) == :unchecked
}

fn eigenform_outcome(terms: [Int], weight: hecke.Weight) -> Text {
  outcome(eigenform(integers(terms), Space { weight }))
}

test "tau is an eigenform, and a wrong a(4) shows at once" {
  expect eigenform_outcome(tau, 12) == "holds through 12"
  expect eigenform_outcome([0, 1, -24, 252, 576], 12)
    == "4: a(1) * T2(2) = 1 * 2624 = 2624, but a(2) * a(2) = -24 * -24 = 576"
}

test "an eigenform's first test is at q^4, or at q^2 if it has a constant term" {
  expect eigenform_outcome(tau[..each(0..=4)], 12) == "unchecked"
  expect eigenform_outcome(tau[..5], 12) == "holds through 4"
  expect eigenform_outcome([1, 240], 4) == "unchecked"
  expect eigenform_outcome([1, 240, 2160], 4) == "holds through 2"
}

test "an a(1) of 0 fails as soon as it's known" {
  expect eigenform_outcome([each(0, 5), 0], 12) == "1: a(1) is 0"
  expect eigenform_outcome([0; 20], 12) == "1: a(1) is 0"
}

test "the constant term's test has the largest m at its position" {
  expect eigenform_outcome([1, 1, 2, 2, 9], 1)
    == "4: a(1) * T2(2) = 1 * 10 = 10, but a(2) * a(2) = 2 * 2 = 4"
  expect eigenform_outcome([1, 1, 2, 2, 3, 9], 1)
    == "5: a(1) * T5(0) = 1 * 2 = 2, but a(5) * a(0) = 9 * 1 = 9"
}
