// Draws formulas and sheets at random, and spells them as a user might.
import big { Integer }
import random { Rng }
import ./model { Expression, Operation, PlainSheet, PlainSpace }

pub fn between(edit rng: Rng, low: Int, high: Int) -> Int { low + rng.below(high - low + 1) }

pub fn one_of(edit rng: Rng, choices: [Text]) -> Text { choices[rng.below(choices.size)] }

// These are small, so that zeros at the start and whole quotients are common.
pub fn small_terms(edit rng: Rng, count: Int) -> List<Int> {
  var terms = List<Int>()
  for _ in 0..count { terms.push(between(edit rng, -2, 2)) }
  terms
}

const characters: List<List<Int>> = [
  [1],
  [0, 1],
  [0, 1, -1],
  [0, 1, 0, -1],
  [0, 1, -1, -1, 1],
  [0, 1, 0, -1, 0, -1, 0, 1],
]

pub fn space(edit rng: Rng) -> PlainSpace {
  var plain = PlainSpace { weight: between(edit rng, 1, 26), level: none, character: none }
  if rng.below(2) == 0 { plain.level = between(edit rng, 1, 12) }
  if rng.below(2) == 0 { plain.character = characters[rng.below(characters.size)] }
  plain
}

// A formula that may use the columns in `names`.
pub fn expression(edit rng: Rng, names: [Text], depth: Int) -> Expression {
  if depth == 0 or rng.below(6) == 0 { return leaf(edit rng, names) }
  inner = expression(edit rng, names, depth - 1)
  match rng.below(11) {
    0 => :negated(inner)
    1 | 2 => :power(inner, between(edit rng, -3, 6))
    3 => :extracted(inner, between(edit rng, 1, 3), between(edit rng, 0, 4))
    4 => :deriv(inner)
    5 => :hecke(
      between(edit rng, 1, if rng.below(4) == 0 { 40 } else { 4 }),
      inner,
      space(edit rng),
    )
    else => :binary(inner, Operation.all[rng.below(4)], expression(edit rng, names, depth - 1))
  }
}

fn leaf(edit rng: Rng, names: [Text]) -> Expression {
  match rng.below(if names.is_empty() { 8 } else { 12 }) {
    0 => :number(Integer.from_int(between(edit rng, 0, 12)))
    1 => :number(Integer.from_int(3).pow(between(edit rng, 0, 50)))
    2 => :q
    3 => :guess(small_terms(edit rng, between(edit rng, 0, 10)))
    4 => :sigma(between(edit rng, 0, 12), [1])
    5 => :sigma(between(edit rng, 0, 3), small_terms(edit rng, between(edit rng, 1, 5)))
    6 | 7 => {
      a = between(edit rng, 1, 3)
      :prod(if rng.below(2) == 0 { 1 } else { -1 }, a, between(edit rng, 1 - a, 2))
    }
    8 | 9 => :column(one_of(edit rng, names))
    else => :stretched(one_of(edit rng, names), between(edit rng, 1, 5))
  }
}

// From the loosest to the tightest.
type Binding = sum | product | sign | power | index | atom

// Writes the formula with the brackets that it needs, and seldom any more.
pub fn spelling(edit rng: Rng, source: Expression) -> Text { operand(edit rng, source, :sum) }

fn operand(edit rng: Rng, source: Expression, needed: Binding) -> Text {
  (text, binding) = bare(edit rng, source)
  if Int(binding) < Int(needed) or rng.below(12) == 0 { "({text})" } else { text }
}

fn bare(edit rng: Rng, source: Expression) -> (Text, Binding) {
  match source {
    :number(value) => ("{value}", :atom)
    :q => ("q", :atom)
    :column(name) => (name, :atom)
    :stretched(name, 1) => (one_of(edit rng, ["{name}(q)", "{name}(q^1)"]), :atom)
    :stretched(name, step) => ("{name}(q^{step})", :atom)
    :guess(terms) => ("{terms}", :atom)
    :sigma(exponent, weights) if weights == [1] => ("sigma({exponent})", :atom)
    :sigma(exponent, weights) => ("sigma({exponent}, {weights})", :atom)
    :prod(sign, a, b) => {
      k = linear(edit rng, a, b)
      ("prod(1 {if sign > 0 { "+" } else { "-" }} q^{if k == "n" { k } else { "({k})" }})", :atom)
    }
    :deriv(inner) => ("deriv({spelling(edit rng, inner)})", :atom)
    :hecke(m, inner, plain) => ("hecke({m}, {spelling(edit rng, inner)}, {plain.words()})", :atom)
    :extracted(inner, a, b) =>
      ("{operand(edit rng, inner, :atom)}[{linear(edit rng, a, b)}]", :index)
    :power(base, exponent) => {
      raised = one_of(edit rng, ["^{exponent}", "^({exponent})"])
      (operand(edit rng, base, :index) + raised, :power)
    }
    :negated(inner) => ("-{operand(edit rng, inner, :power)}", :sign)
    :binary(left, operation, right) => {
      (symbol, binding, tighter): (Str, Binding, Binding) = match operation {
        :plus => ("+", :sum, :product)
        :minus => ("-", :sum, :product)
        :times => ("*", :product, :sign)
        :over => ("/", :product, :sign)
      }

      joint = one_of(edit rng, [symbol, " {symbol} "])
      (operand(edit rng, left, binding) + joint + operand(edit rng, right, tighter), binding)
    }
  }
}

// a*n + b
fn linear(edit rng: Rng, a: Int, b: Int) -> Text {
  start = if a == 1 { "n" } else { one_of(edit rng, ["{a}n", "{a}*n"]) }
  if b == 0 { start } else if b > 0 { "{start}+{b}" } else { "{start} - {-b}" }
}

// A sheet with up to 30 rows and 10 columns, and often more claims than the screen lists.
pub fn sheet(edit rng: Rng) -> PlainSheet {
  var plain = PlainSheet { rows: between(edit rng, 1, 30), columns: [], claims: [] }
  var names = List<Text>()

  // Some of these differ only in case, start alike or are words of a claim or a formula.
  choices: List<Text> = ["f", "hecke", "F", "weight", "f2", "mod", "is", "Delta", "g_1", "h"]
  for name in choices[..between(edit rng, 0, choices.size)] {
    its_space = space(edit rng)
    kind = rng.below(5)
    source: Expression = match kind {
      0 => :sigma(between(edit rng, 0, 25), [1])
      1 if plain.columns.last() is some(last) => near_copy(edit rng, last.terms)
      2 => near_eigenform(edit rng, its_space)
      else => expression(edit rng, names, 2)
    }

    plain.add_column(name, source, spelling(edit rng, source))
    names.push(name)
    if kind == 2 {
      plain.claims.push(model.eigenform(plain.columns[names.size - 1], its_space))
    }

    if source is :guess(_) and plain.columns.last_items(2) is [original, guess] {
      plain.claims.push(model.agreement(guess, original, none))
    }
  }

  for _ in 0..if names.is_empty() { 0 } else { between(edit rng, 0, 8) } {
    index = rng.below(names.size)
    other = if rng.below(3) == 0 { rng.below(names.size) } else { max(index - 1, 0) }
    (f, g) = (plain.columns[index], plain.columns[other])
    plain.claims.push(match rng.below(4) {
      0 => model.multiplicative(f)
      1 => model.agreement(f, g, none)
      2 => model.eigenform(f, space(edit rng))
      else => model.agreement(f, g, between(edit rng, 1, 7))
    })
  }

  rng.shuffle(edit plain.columns)
  rng.shuffle(edit plain.claims)
  plain
}

// A guess with one wrong term, so that claims about it fail late, and not just at q^0.
fn near_copy(edit rng: Rng, original: [Integer]) -> Expression {
  var terms = List<Int>()
  for term in original { terms.push(term.to_int() else break) }
  if not terms.is_empty() { terms[rng.below(terms.size)] = between(edit rng, -9, 9) }
  :guess(terms)
}

// An Eisenstein series, which passes whatever its constant term is, unless the level spoils it.
// It's scaled, and may have a wrong term or be cut short.
pub fn near_eigenform(edit rng: Rng, plain: PlainSpace) -> Expression {
  (constant, scale) = (rng.below(2), between(edit rng, 1, 3))
  sums = Expression.sigma(plain.weight - 1, plain.character else [1])
  scaled = Expression.binary(:number(Integer.from_int(scale)), :times, sums)
  right = Expression.binary(:number(Integer.from_int(constant)), :minus, scaled)
  match rng.below(3) {
    0 => right
    1 => :binary(right, :plus, :power(:q, between(edit rng, 0, 30)))
    else => :binary(right, :plus, :guess(List.filled(between(edit rng, 0, 6), 0)))
  }
}
