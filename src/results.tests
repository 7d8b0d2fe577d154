import random
import ./drawn
import ./mistake { Mistake }

fn results(lines: [Text]) -> Results { Results.of(Sheet.parse(lines.join("\n"))) }

fn descriptions(found: Results) -> List<Text> { found.findings.map(listed => listed.description) }

test "the example's theorems survive, and its guess doesn't" {
  expect descriptions(Results.of(Sheet.example())) == [
    "holds through q^99, not checked further",
    "holds through q^99, not checked further",
    "holds through q^99, not checked further",
    "fails first at q^4: 576 is not -1472",
  ]
}

test "Ramanujan's congruence is checked only as far as the partitions are known" {
  found = results([
    "column p5 = P[5n+4]",
    "column P = 1/prod(1 - q^n)",
    "column zero = 0",
    "claim p5 = zero mod 5",
    "claim p5 = zero mod 25",
  ])
  expect found.columns[0].summary() == "known through q^19"
  expect found.columns[0].digits(19) == "169229875" and found.columns[0].digits(20) is none
  expect descriptions(found) == [
    "holds through q^19, not checked further",
    "fails first at q^0: 5 and 0 leave 5 and 0 mod 25",
  ]
}

test "an undefined column says why, and leaves the columns that use it undefined" {
  found = results([
    "column half = sigma(1)/2",
    "column pole = 1/q",
    "column one = q*pole",
    "column empty = []",
    "claim one = one",
    "claim empty = empty",
  ])
  expect found.columns.map(column => column.summary()) == [
    "undefined: a quotient has 1/2 at q^1, which isn't whole",
    "undefined: a quotient has a negative power of q",
    "undefined: it uses pole, which is undefined",
    "no terms are known",
  ]
  expect descriptions(found)
    == ["not checked: one is undefined", "not checked: too few terms are known"]
}

test "a claim about an undefined column doesn't blame too few terms" {
  mistyped = Column.parse("E4 = 1 + 241*sigma(3)")
  found = Results.of(Sheet.example().after(:replace_column(0, mistyped)))
  expect found.findings[1].description == "not checked: F is undefined"
}

type Name = a | b | c
type Shape = guess(i8) | square(Name) | sum(Name, Name) | half(Name) | hecke(Name, Bool)
type Edit = define(Name, Shape) | remove(Name) | compare(Name, Name) | rows(Bool)

fn change_for(current: Sheet, step: Edit) -> sheet.Change? {
  match step {
    :define(name, shape) => {
      source = match shape {
        :guess(term) => "[2, {term}, 4, 6]"
        :square(base) => "{base.name}^2"
        :sum(left, right) => "{left.name} + {right.name}"
        :half(whole) => "{whole.name}/2"
        :hecke(base, has_level) =>
          "hecke(2, {base.name}, weight 3{if has_level { ", level 2" } else { "" }})"
      }

      column = Column.parse("{name.name} = {source}")
      at = current.columns.find_where(existing => existing.name == name.name)
      if at is some(index) { :replace_column(index, column) } else { :insert_column(0, column) }
    }
    :remove(name) =>
      :remove_column(try current.columns.find_where(column => column.name == name.name))
    :compare(left, right) => :add_claim(:agree(left.name, right.name, none))
    :rows(is_few) => :set_rows(if is_few { 3 } else { 5 })
  }
}

test "reusing earlier results gives what starting afresh does" (steps: List<(Edit, Bool)>) {
  var current = Sheet.parse("rows 5\ncolumn a = [2, 4]\ncolumn b = a^2\ncolumn c = b/2")
  var latest = Results.of(current)
  for (step, is_skipped) in steps {
    change = change_for(current, step) else continue
    current = current.after(change) catch Mistake(_) { continue }
    expect Sheet.parse(current.text()) == current

    // Several edits may be made before the sheet is worked out again.
    if is_skipped { continue }
    latest = Results.of(current, Frozen.of(latest))
    expect latest == Results.of(current)
  }
}

// The example sheet, with these lines added.
fn example_with(lines: [Text]) -> Results { results([Sheet.example().text()] + lines) }

fn last_column(found: Results) -> Expansion { found.columns[found.columns.size - 1] }

test "a Hecke operator's column has its coefficients, and is blank where a(m * n) is" {
  // The formula, how it begins, and where it's first blank.
  cases: List<(Text, List<Int>, Int)> = [
    ("hecke(2, Delta, weight 12)", [0, -24, 576, -6048, 35328], 50),
    ("hecke(4, Delta, weight 12)", [0, -1472, 35328], 25),
    ("hecke(6, E4, weight 4)", [252, 60480, 544320], 17),
    ("hecke(2, Delta^2, weight 24)", [0, 1, 1080, 143820], 50),
    ("hecke(2, guess, weight 12)", [0, -24, 2624], 3),
  ]
  (source, start, first_blank) = cases[each(0..cases.size)]
  column = last_column(example_with(["column A = {source}"]))
  for n, term in start { expect column.digits(n) == "{term}" }
  expect column.summary() == "known through q^{first_blank - 1}"
}

test "a saved sheet with columns named hecke and weight means what it did" {
  found = example_with([
    "column hecke = Delta",
    "column weight = hecke(q^2)",
    "column A = hecke(2, Delta, weight 12)",
    "column B = hecke(2, hecke, weight 12)",
  ])
  [.., weight, a, b] = found.columns else panic("it has those columns")
  for n, term in [0, 0, 1, 0, -24] { expect weight.digits(n) == "{term}" }
  expect b == a and b.summary() == "known through q^49"
}

fn eigenform_verdict(source: Str, space: Str, rows: Int = 100) -> Text {
  found = example_with(["rows {rows}", "column f = {source}", "claim f is an eigenform of {space}"])
  found.findings[found.findings.size - 1].description
}

const holds = "holds through q^99, not checked further"

test "an eigenform needn't start with 1, but its weight has to be right" {
  expect eigenform_verdict("E4", "weight 4") == holds
  expect eigenform_verdict("E4", "weight 6")
    == "fails first at q^2: a(1) * T2(0) = 240 * 33 = 7920, but a(2) * a(0) = 2160 * 1 = 2160"
  expect eigenform_verdict("Delta*E4", "weight 16") == holds
  expect eigenform_verdict("Delta^2", "weight 24") == "fails first at q^1: a(1) is 0"
  expect eigenform_verdict("-3*Delta", "weight 12") == holds
  expect eigenform_verdict("-3*guess", "weight 12").starts_with("fails first at q^4:")
  expect eigenform_verdict("1/q", "weight 12") == "not checked: f is undefined"
}

test "of the tests that fail at one position, the one with the smallest m is quoted" {
  expect eigenform_verdict("Delta + q^12", "weight 12")
    == "fails first at q^12: a(1) * T2(6) = 1 * 145153 = 145153, but a(2) * a(6) = -24 * -6048 = 145152"
}

test "the newform of level 11 needs its level, but not until q^121" {
  source = "q*prod(1 - q^n)^2*prod(1 - q^(11n))^2"
  expect eigenform_verdict(source, "weight 2, level 11", 130)
    == "holds through q^129, not checked further"
  expect eigenform_verdict(source, "weight 2", 130)
    == "fails first at q^121: a(1) * T11(11) = 1 * 12 = 12, but a(11) * a(11) = 1 * 1 = 1"
}

test "the newform of weight 3 and level 16 needs its character" {
  source = "q*prod(1 - q^(4n))^6"
  expect eigenform_verdict(source, "weight 3, level 16, character [0, 1, 0, -1]") == holds
  expect eigenform_verdict(source, "weight 3, character [0, 1, 0, -1]") == holds
  expect eigenform_verdict(source, "weight 3, level 16")
    == "fails first at q^9: a(1) * T3(3) = 1 * 18 = 18, but a(3) * a(3) = 0 * 0 = 0"
}

test "an eigenform claim agrees with the operators' columns, and with any multiple's" (seed: u64) {
  var rng = random.new(seed)
  space = drawn.space(edit rng)
  source = drawn.spelling(edit rng, drawn.near_eigenform(edit rng, space))
  rows = drawn.between(edit rng, 1, 40)
  operators = List.filled_by(rows, i => "column T{i + 1} = hecke({i + 1}, f, {space.words()})")
  found = results([
    "rows {rows}",
    "column f = {source}",
    operators.join("\n"),
    "column g = {["-1", "6", "-10^30"][rng.below(3)]}*f",
    "claim f is an eigenform of {space.words()}",
    "claim g is an eigenform of {space.words()}",
  ])

  // Where a(1) * hecke(m, f) and a(m) * f differ.
  a = found.columns[0].terms.value
  var differences = List<Int>()
  for m in 1..a.size {
    for n, term in found.columns[m].terms.value {
      if a[1].mul(term) != a[m].mul(a[n]) { differences.push(max(m * n, m)) }
    }
  }

  match found.findings[0].verdict {
    :unchecked | :holds(_) =>
      expect differences.is_empty() and found.findings[1].verdict == found.findings[0].verdict
    :refuted(at, _) => {
      expect at == if a[1].is_zero() { 1 } else { differences.min() }
      expect found.findings[1].verdict is :refuted(same, _) and same == at
    }
  }
}
