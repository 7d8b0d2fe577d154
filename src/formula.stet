// The language that columns are written in. README.md describes it.
import big { Integer }
import scan { Scanner }
import system
import ./character { Character }
import ./hecke { Index, Level, Space, Weight }
import ./mistake { Mistake }
import ./series { Progression, Step }
import ./sources { Sign }

pub type Formula =
  | number(Integer)
  | q
  | column(name: Text)
  | guess(List<Integer>)
  | divisor_sum(exponent: Size, weights: List<Integer>)
  | infinite_product(Sign, exponents: Progression)
  | negated(Formula)
  | power(Formula, exponent: Int)
  | stretched(Formula, Step)
  | extracted(Formula, positions: Progression)
  | derivative(Formula)
  | hecke(m: Index, Formula, Space)
  // These apply from left to right. As a list, a long sum needs no deep recursion.
  | chain(first: Formula, rest: List<(Operator, Formula)>)

pub table Operator | symbol: Str {
  add              | "+"
  subtract         | "-"
  multiply         | "*"
  divide           | "/"
}

const max_hecke_index = 1_000_000
const digits = ascii_set("0123456789")
const name_characters = ascii_set_where(c => c.is_letter() or c.is_digit() or c == '_')
const reserved_words: List<Text> = ["q", "n", "sigma", "prod", "deriv"]

pub fn is_column_name(word: Str) -> Bool {
  word.get(0) is some(first)
    and first.is_letter()
    and word.bytes.all(c => name_characters.has(c))
    and not reserved_words.any(reserved => reserved == word)
}

// The names of the columns that the formula uses, perhaps with repeats.
pub fn Formula.inputs(self) -> List<Text> {
  match self {
    :column(name) => [name]
    :number(_) | :q | :guess(_) | :divisor_sum(_, _) | :infinite_product(_, _) => []
    :negated(inner)
      | :power(inner, _)
      | :stretched(inner, _)
      | :extracted(inner, _)
      | :derivative(inner)
      | :hecke(_, inner, _) => inner.inputs()
    :chain(first, rest) => first.inputs() + rest.flat_map(((_, operand)) => operand.inputs())
  }
}

pub fn parse(text: Str) -> Formula {
  var input = scan.new(text)
  parsed = sum(edit input) catch TooDeep {} {
    fail Mistake { message: "the brackets are nested too deeply" }
  }

  if input.skip_to_token() is not none { fail expected(input, "+, -, * or /") }
  parsed
}

// Reads a weight, and any level and character after it.
pub fn parse_space(text: Str) -> Space {
  var input = scan.new(text)
  parsed = space(edit input)
  if input.skip_to_token() is not none { fail expected(input, "a comma or the end of the line") }
  parsed
}

// Reads a whole number of any size, with an optional sign.
pub fn parse_integer(text: Str) -> Integer? { Integer.parse_decimal(text, system.no_limit) }

fn sum(edit input: Scanner) -> Formula {
  max_depth 200  // Deeper brackets could overflow the stack.

  chain(edit input, [:add, :subtract], product)
}

fn product(edit input: Scanner) -> Formula { chain(edit input, [:multiply, :divide], factor) }

// One or more operands, with any of the operators between them.
fn chain<E>(
  edit input: Scanner,
  operators: [Operator],
  operand: fn(edit Scanner) -> Formula fails E,
) -> Formula {
  first = operand(edit input)
  var rest = List<(Operator, Formula)>()
  while eat_operator(edit input, operators) is some(operator) {
    rest.push((operator, operand(edit input)))
  }

  if rest.is_empty() { first } else { :chain(first, rest) }
}

fn eat_operator(edit input: Scanner, choices: [Operator]) -> Operator? {
  for operator in choices {
    if input.eat_token(operator.symbol) { return operator }
  }

  none
}

// As on paper, -f[2n]^3 is -((f[2n])^3).
fn factor(edit input: Scanner) -> Formula {
  is_negated = input.eat_token("-")
  var parsed = atom(edit input)
  if input.eat_token("[") {
    parsed = :extracted(parsed, progression(edit input, from_n: 0))
    skip(edit input, "]")
  }

  if input.eat_token("^") { parsed = :power(parsed, exponent(edit input)) }
  if is_negated { :negated(parsed) } else { parsed }
}

fn atom(edit input: Scanner) -> Formula {
  if input.eat_token("[") { return :guess(rest_of_list(edit input)) }
  if input.eat_token("(") { return rest_of_group(edit input) }
  if is_at_digit(edit input) { return :number(natural(edit input)) }

  start = copy input
  word = input.eat_word(name_characters)
  match word {
    "q" => :q
    "sigma" => rest_of_sigma(edit input)
    "prod" => rest_of_prod(edit input)
    "deriv" => {
      skip(edit input, "(")
      :derivative(rest_of_group(edit input))
    }
    "hecke" if is_hecke_operator(input) => rest_of_hecke(edit input)
    _ if is_column_name(word) => rest_of_column(edit input, word)
    else => fail expected(start, "a number, q, a column, sigma(…), prod(…) or [a guess]")
  }
}

fn rest_of_group(edit input: Scanner) -> Formula {
  inner = sum(edit input)
  skip(edit input, ")")
  inner
}

fn rest_of_list(edit input: Scanner) -> List<Integer> {
  var values = List<Integer>()
  while not input.eat_token("]") {
    if not values.is_empty() and not input.eat_token(",") { fail expected(input, "a comma or ]") }
    is_negative = input.eat_token("-")
    magnitude = natural(edit input)
    values.push(if is_negative { magnitude.neg() } else { magnitude })
  }

  values
}

// f or f(q^2)
fn rest_of_column(edit input: Scanner, name: Str) -> Formula {
  if not input.eat_token("(") { return :column(name) }
  if not input.eat_token("q") { fail expected(input, "q, as in {name}(q^2),") }
  step = if input.eat_token("^") { positive(edit input) } else { 1 }
  skip(edit input, ")")
  :stretched(:column(name), step)
}

// sigma(3) or sigma(0, [0, 1, 0, -1])
fn rest_of_sigma(edit input: Scanner) -> Formula {
  skip(edit input, "(")
  power = small(edit input)
  var weights: List<Integer> = [Integer.from_int(1)]
  if input.eat_token(",") {
    skip(edit input, "[")
    weights = rest_of_list(edit input)
    if weights.is_empty() { fail Mistake { message: "sigma needs at least one weight" } }
  }

  skip(edit input, ")")
  :divisor_sum(power, weights)
}

// Whether the word hecke, just read, is the operator. In hecke and hecke(q^2), it names a column.
fn is_hecke_operator(input: Scanner) -> Bool {
  var ahead = copy input
  ahead.eat_token("(") and not ahead.eat_token("q")
}

// hecke(2, f, weight 12)
fn rest_of_hecke(edit input: Scanner) -> Formula {
  skip(edit input, "(")
  m = hecke_index(edit input)
  skip(edit input, ",")
  inner = sum(edit input)
  if not input.eat_token(",") {
    fail expected(input, "a weight, as in hecke(2, f, weight 12),")
  }

  parsed: Formula = :hecke(m, inner, space(edit input))
  skip(edit input, ")")
  parsed
}

// weight 3, level 16, character [0, 1, 0, -1], where the last two may each be left out
fn space(edit input: Scanner) -> Space {
  if not input.eat_keyword("weight", name_characters) {
    fail expected(input, "a weight, as in weight 12,")
  }

  var parsed = Space { weight: weight(edit input) }
  if eat_clause(edit input, "level") { parsed.level = level(edit input) }
  if eat_clause(edit input, "character") {
    skip(edit input, "[")
    entries = rest_of_list(edit input)
    parsed.character = Character.of(entries) catch problem { fail Mistake { message: "{problem}" } }
  }

  if input.eat_token(",") {
    fail Mistake { message: "write weight, level and character in that order, and nothing more" }
  }

  parsed
}

// Reads a comma and the keyword, or else nothing.
fn eat_clause(edit input: Scanner, keyword: Str) -> Bool {
  start = copy input
  if input.eat_token(",") and input.eat_keyword(keyword, name_characters) { return true }
  input = start
  false
}

fn hecke_index(edit input: Scanner) -> Index {
  if eat_natural(edit input)?.to_int() is some(m) and 1 <= m <= max_hecke_index { return m }
  fail Mistake { message: "hecke's m is a whole number from 1 to {max_hecke_index.with_commas()}" }
}

fn weight(edit input: Scanner) -> Weight {
  if eat_natural(edit input)?.to_int() is some(value) and Weight.of(value) is some(k) { return k }
  fail Mistake { message: "a weight is a whole number from 1 to 2^56" }
}

fn level(edit input: Scanner) -> Level {
  if eat_natural(edit input) is some(value) and Level.of(value) is some(valid) { return valid }
  fail Mistake { message: "a level is a whole number, 1 or more" }
}

// prod(1 - q^n) or prod(1 + q^(2n - 1))
fn rest_of_prod(edit input: Scanner) -> Formula {
  for token in ["(", "1"] {
    if not input.eat_token(token) { fail expected(input, "{token}, as in prod(1 - q^n),") }
  }

  sign: Sign = match eat_operator(edit input, [:add, :subtract]) {
    some(:add) => :plus
    some(_) => :minus
    none => fail expected(input, "+ or -")
  }

  skip(edit input, "q")
  skip(edit input, "^")
  var exponents = Progression { first: 1, step: 1 }
  if input.eat_token("(") {
    exponents = progression(edit input, from_n: 1)
    skip(edit input, ")")
  } else if not input.eat_token("n") {
    fail expected(input, "n, or brackets as in q^(2n - 1),")
  }

  skip(edit input, ")")
  :infinite_product(sign, exponents)
}

// n, 2n or 5n + 4, where n counts up from `from_n`. No value may be less than `from_n`.
fn progression(edit input: Scanner, from_n: u8) -> Progression {
  var step: Step = 1
  if is_at_digit(edit input) {
    step = positive(edit input)
    _ = input.eat_token("*")
  }

  skip(edit input, "n")
  offset = if input.eat_token("+") {
    small(edit input)
  } else if input.eat_token("-") {
    -small(edit input)
  } else {
    0
  }

  start = i128(step) * from_n + offset
  if start < from_n {
    fail Mistake { message: "n starts at {from_n} here, and that gives the power {start}" }
  }

  first = Size.of(start) else fail Mistake { message: "the power {start} is too large" }
  Progression { first, step }
}

// 24, -1 or (-1)
fn exponent(edit input: Scanner) -> Int {
  is_bracketed = input.eat_token("(")
  value = if input.eat_token("-") { -small(edit input) } else { small(edit input) }
  if is_bracketed { skip(edit input, ")") }
  value
}

fn positive(edit input: Scanner) -> Step {
  start = copy input
  Step.of(small(edit input)) else fail expected(start, "1 or more")
}

fn small(edit input: Scanner) -> Size {
  value = natural(edit input)
  if value.to_int() is some(number) and Size.of(number) is some(size) { return size }
  fail Mistake { message: "{value} is too large for a power or a position" }
}

fn natural(edit input: Scanner) -> Integer {
  eat_natural(edit input) else fail expected(input, "a whole number")
}

// Reads a run of digits, or returns none if there isn't one.
fn eat_natural(edit input: Scanner) -> Integer? { parse_integer(input.eat_word(digits)) }

fn is_at_digit(edit input: Scanner) -> Bool { input.skip_to_token() is some(c) and c.is_digit() }

fn skip(edit input: Scanner, token: Str) {
  if not input.eat_token(token) { fail expected(input, token) }
}

fn expected(input: Scanner, wanted: Str) -> Mistake {
  rest = input.rest.trim()
  place = if rest.is_empty() { "at the end" } else { "before \"{rest.first_bytes(16)}\"" }
  Mistake { message: "expected {wanted} {place}" }
}
