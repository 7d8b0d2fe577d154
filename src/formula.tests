import ./helpers { integers }

fn number(value: Int) -> Formula { :number(Integer.from_int(value)) }

fn complaint(text: Str) -> Text {
  _ = parse(text) catch mistake { return mistake.message }
  "accepted"
}

test "powers bind tighter than signs and products, and products than sums" {
  expect parse("1 - 2*f")
    == :chain(number(1), [(:subtract, :chain(number(2), [(:multiply, :column("f"))]))])
  expect parse("-q^2") == :negated(:power(:q, 2))
  expect parse("f^-1") == parse("(f)^(-1)")
}

test "each kind of series is read" {
  expect parse("sigma(3)") == :divisor_sum(3, integers([1]))
  expect parse("sigma(0, [0, 1, -1])") == :divisor_sum(0, integers([0, 1, -1]))
  expect parse("prod(1-q^n)") == :infinite_product(:minus, Progression { first: 1, step: 1 })
  expect parse("prod(1 + q^(5*n - 3))")
    == :infinite_product(:plus, Progression { first: 2, step: 5 })
  expect parse("[ ]") == :guess([])
  expect parse("f(q^2)[5n+4]")
    == :extracted(:stretched(:column("f"), 2), Progression { first: 4, step: 5 })
  expect parse("deriv(q)") == :derivative(:q)
}

test "a number may have any length" {
  long = "9".repeat(6000)
  expect parse(long) is :number(value) and value.decimal() == long
}

test "a formula lists the columns that it uses" {
  expect parse("a + deriv(-b[2n]^2) * c(q^3) / sigma(1)").inputs() == ["a", "b", "c"]
}

test "a mistake says what was expected, and where" {
  expect complaint("2 E4") == `expected +, -, * or / before "E4"`
  expect complaint("(1 + q") == "expected ) at the end"
  expect complaint("[1 2]") == `expected a comma or ] before "2]"`
  expect complaint("1.5") == `expected +, -, * or / before ".5"`
  expect complaint("q^2^3") == `expected +, -, * or / before "^3"`
  expect complaint("f(q^0)") == `expected 1 or more before "0)"`
  expect complaint("f[2n - 1]") == "n starts at 0 here, and that gives the power -1"
  expect complaint("prod(1 - q^(n - 1))") == "n starts at 1 here, and that gives the power 0"
  expect complaint("sigma(1, [])") == "sigma needs at least one weight"
  expect complaint("q^99999999999999999999")
    == "99999999999999999999 is too large for a power or a position"
  expect complaint("(".repeat(5000)) == "the brackets are nested too deeply"
}

test "hecke is the operator only where a column of that name couldn't be meant" {
  expect parse("hecke") == :column("hecke")
  expect parse("hecke ( q^2)") == :stretched(:column("hecke"), 2)
  expect parse("hecke (1000000,weight,weight 12 )")
    == :hecke(1_000_000, :column("weight"), Space { weight: 12 })
  expect parse("hecke(2, hecke(3, level*hecke, weight 1), weight 1)").inputs() == ["level", "hecke"]
}

test "a level and a character may each be left out, and a level may have any size" {
  words = "weight 3"
    + each("", ", level 1", ", level {"9".repeat(30)}")
    + each("", ", character [0, 1, -1, -1, 1]")
  expect parse("hecke(2, f, {words})") is :hecke(_, _, read_back) and read_back.words() == words
}

test "a mistake in an operator says why" {
  expect complaint("hecke({each("0", "1000001", "-2", "f", "9".repeat(30))}, f, weight 2)")
    == "hecke's m is a whole number from 1 to 1,000,000"
  expect complaint("hecke(2, f)") == `expected a weight, as in hecke(2, f, weight 12), before ")"`
  expect complaint("hecke(2, f, weight 2") == "expected ) at the end"
  expect complaint("hecke(2, ".repeat(5000)) == "the brackets are nested too deeply"
}

const pieces: List<Text> = [
  "f", "q", "n", "0", "1", "72057594037927936", "sigma(", "prod(1-q^(", "deriv(", "(", ")", "[",
  "]", "+", "-", "*", "/", "^", ",", " ", "Δ", "hecke(", ", weight ", ", level ", ", character [",
]

test "no text makes the parser panic" (choices: List<u8>, tail: Text) {
  _ = complaint(choices.map(choice => pieces[choice % pieces.size]).join("") + tail)
}
