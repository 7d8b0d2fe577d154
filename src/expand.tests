import random
import ./drawn
import ./helpers { integers }
import ./model

fn expansion(text: Str, rows: Size) -> List<Integer> {
  coefficients(formula.parse(text), rows, Inputs())
}

const e2 = "(1 - 24*sigma(1))"
const e4 = "(1 + 240*sigma(3))"
const e6 = "(1 - 504*sigma(5))"
const delta = "(q*prod(1 - q^n)^24)"

test "published coefficients come out" {
  expect expansion(delta, 7) == integers([0, 1, -24, 252, -1472, 4830, -6048])
  expect expansion("q*{e4}^3/{delta}", 5) == integers([1, 744, 196884, 21493760])
  expect expansion("q*prod(1-q^n)^2*prod(1-q^(11n))^2", 12)
    == integers([0, 1, -2, -1, 2, 1, 2, -2, 0, -2, -2, 1])
  expect expansion("prod(1 - q^n)^-1", 501)[500].decimal() == "2300165032574323995027"
}

test "classical identities hold" {
  identities: List<(Text, Text)> = [
    ("({e4}^3 - {e6}^2)/1728", delta),
    ("{e4}^2", "1 + 480*sigma(7)"),
    ("deriv({delta})", "{e2}*{delta}"),
    ("prod(1 + q^n)", "1/prod(1 - q^(2n-1))"),
    ("(prod(1 - q^(2n)) * prod(1 + q^(2n-1))^2)^2", "1 + 4*sigma(0, [0, 1, 0, -1])"),
  ]
  for (left, right) in identities {
    expect expansion(left, 60).size == 60 and expansion(left, 60) == expansion(right, 60)
  }
}

test "a sign, a step and a negative exponent each count" {
  expect expansion("-q^2 + 1", 4) == integers([1, 0, -1, 0])
  expect with_f("f(q^3)", [1, 2], 8) == integers([1, 0, 0, 2, 0, 0])
  expect expansion("(1 - q)^-2", 4) == integers([1, 2, 3, 4])
}

test "a formula's text gives the coefficients, blanks or refusal that it means" (seed: u64) {
  var rng = random.new(seed)
  rows = drawn.between(edit rng, 1, 12)
  var columns = Map<Text, model.Series>(), inputs = Inputs()
  for name in ["f", "q2", "hecke"] {
    terms = integers(drawn.small_terms(edit rng, drawn.between(edit rng, 0, rows)))
    (columns[name], inputs[name]) = (terms, Frozen.of(terms))
  }

  for _ in 0..20 {
    source = drawn.expression(edit rng, columns.keys(), drawn.between(edit rng, 1, 3))
    text = drawn.spelling(edit rng, source)
    parsed = formula.parse(text)
    found = "{coefficients(parsed, rows, inputs)}" catch problem { "{problem}" }
    meant = "{source.meaning(rows, columns)}" catch undefined { undefined.reason }
    expect "{text} = {found}" == "{text} = {meant}"
  }
}

test "a guess is blank after its last term, and cut at the last row" {
  expect expansion("[1, 2] + q", 9) == integers([1, 3])
  expect expansion("[1, 2, 3]", 2) == integers([1, 2])
}

test "a pole isn't mistaken for a blank that q could shift away" {
  expect expansion("q * (1/q)", 9) fails series.NoQuotient.negative_power
  expect expansion("q * ([]/q)", 9) fails series.NoQuotient.too_few_terms
}

type Digit = Int where -2 <= it <= 2

type Wrap =
  | plus
  | minus
  | times
  | over
  | squared
  | inverted
  | shifted
  | unshifted
  | odd
  | derived
  | hecke

// Applies each step to the formula so far. Those that need a second operand take f(q^2) or f.
fn build(steps: [(Wrap, Bool)]) -> Text {
  var text = "f"
  for (wrap, is_stretched) in steps.first_items(5) {
    other = if is_stretched { "f(q^2)" } else { "f" }
    text = match wrap {
      :plus => "({text} + {other})"
      :minus => "(1 - {text})"
      :times => "({text} * {other})"
      :over => "({text} / {other})"
      :squared => "({text}^2)"
      :inverted => "({text}^-1)"
      :shifted => "(q * {text})"
      :unshifted => "({text} / q)"
      :odd => "({text}[2n+1])"
      :derived => "deriv({text})"
      :hecke => "hecke(2, {text}, weight 3)"
    }
  }

  text
}

fn with_f(text: Str, terms: [Digit], rows: Size) -> List<Integer> {
  f = integers(terms.first_items(rows).map(term => Int(term)))
  coefficients(formula.parse(text), rows, Inputs.of_pairs([("f", Frozen.of(f))]))
}

test "more terms and more rows never change a coefficient that was shown" (
  steps: List<(Wrap, Bool)>,
  known: List<Digit>,
  later: List<Digit>,
) {
  text = build(steps)
  shown = with_f(text, known, 8) catch series.NoQuotient(_) { return }

  // A later term may turn out not to be whole, but nothing else can go wrong.
  fuller = with_f(text, known + later, 16) catch series.NoQuotient.not_whole(_, _, _) { return }
  expect shown.size <= 8 and fuller.first_items(shown.size) == shown
}
