// What the user has typed: the columns, the claims about them and the number of rows.
import big { Integer }
import ./checks { Modulus }
import ./formula { Formula }
import ./hecke { Space }
import ./mistake { Mistake }

pub type Rows = Size where it >= 1

pub fn parse_rows(text: Str) -> Rows {
  if text.trim().to_int() is some(number) and Rows.of(number) is some(rows) { return rows }
  fail Mistake { message: "the number of rows has to be a whole number from 1 to 2^56" }
}

// `source` is the formula as it was typed.
pub type Column {
  pub readonly name: Text,
  pub readonly source: Text,
  pub readonly formula: Formula,
}

// Reads a line such as "E4 = 1 + 240*sigma(3)".
pub fn Column.parse(line: Str) -> Column {
  (before, some(after)) = line.cut('=') else fail Mistake { message: "write NAME = FORMULA" }
  name = before.trim()
  if not formula.is_column_name(name) {
    fail Mistake {
      message: "a name is a letter and then letters, digits or _, other than q, n, sigma, prod and deriv",
    }
  }

  // A column is saved on one line, so no line break may stay in it.
  source = after.words().list().join(" ")
  Column { name, source, formula: formula.parse(source) }
}

// The same column, defined as a guess with these terms.
pub fn Column.with_terms(self, take terms: List<Integer>) -> Column {
  source = "[{terms.map(term => term.decimal()).join(", ")}]"
  Column { name: @name, source, formula: :guess(terms) }
}

pub fn Column.line(self) -> Text { "{@name} = {@source}" }

pub type Claim =
  | multiplicative(name: Text)
  | eigenform(name: Text, Space)
  | agree(left: Text, right: Text, modulus: Modulus?)

// Reads "f is multiplicative", "f is an eigenform of weight 12", "f = g" or "f = g mod 691".
pub fn Claim.parse(line: Str) -> Claim {
  spaced = line.replace("=", " = ")
  words = spaced.words().list()
  match words {
    [name, "is", "multiplicative"] => :multiplicative(name)
    [name, "is", "an", "eigenform", "of", ..] =>
      :eigenform(name, formula.parse_space(words[5..].join(" ")))
    [name, "is", "an", "eigenform", ..] => fail Mistake {
      message: "give a weight, as in {name} is an eigenform of weight 12",
    }
    [left, "=", right] => :agree(left, right, none)
    [left, "=", right, "mod", number] => :agree(left, right, parse_modulus(number))
    else => fail Mistake {
      message: "write f = g, f = g mod 691, f is multiplicative or f is an eigenform of weight 12",
    }
  }
}

fn parse_modulus(text: Str) -> Modulus {
  if formula.parse_integer(text) is some(number) and Modulus.of(number) is some(m) { return m }
  fail Mistake { message: "a modulus is a whole number, 1 or more" }
}

pub fn Claim.line(self) -> Text {
  match self {
    :multiplicative(name) => "{name} is multiplicative"
    :eigenform(name, space) => "{name} is an eigenform of {space.words()}"
    :agree(left, right, none) => "{left} = {right}"
    :agree(left, right, some(modulus)) => "{left} = {right} mod {modulus}"
  }
}

// The names of the columns that it's about.
pub fn Claim.subjects(self) -> List<Text> {
  match self {
    :multiplicative(name) | :eigenform(name, _) => [name]
    :agree(left, right, _) => [left, right]
  }
}

// `Sheet.of` checks that its columns have different names, every name that's used is a
// column's, and no column depends on itself.
pub type Sheet {
  pub readonly rows: Rows,
  pub readonly columns: List<Column>,
  pub readonly claims: List<Claim>,
  // The columns' positions, with each after those that it uses.
  pub readonly order: List<Size>,
}

pub fn Sheet.of(rows: Rows, take columns: List<Column>, take claims: List<Claim>) -> Sheet {
  var names = Set<Text>()
  for column in columns {
    if not names.add(column.name) {
      fail Mistake { message: "two columns are named {column.name}" }
    }
  }

  for column in columns { need_columns(names, column.formula.inputs(), column.name) }
  for each_claim in claims {
    need_columns(names, each_claim.subjects(), "\"{each_claim.line()}\"")
  }

  order = inputs_first(columns)
  Sheet { rows, columns, claims, order }
}

fn need_columns(names: Set<Text>, needed: [Text], user: Str) {
  if needed.first_where(name => not names.has(name)) is some(missing) {
    fail Mistake { message: "{user} needs a column named {missing}" }
  }
}

fn inputs_first(columns: [Column]) -> List<Size> {
  var order = List<Size>(), placed = Set<Text>()
  while order.size < columns.size {
    before = order.size
    for index, column in columns {
      if not placed.has(column.name) and column.formula.inputs().all(name => placed.has(name)) {
        placed.add(column.name)
        order.push(index)
      }
    }

    if order.size == before {
      stuck = columns.filter(column => not placed.has(column.name)).map(column => column.name)
      fail Mistake { message: "a circular definition leaves {stuck.join(", ")} undefined" }
    }
  }

  order
}

pub type Change =
  | set_rows(Rows)
  | insert_column(at: Size, Column)
  | replace_column(at: Size, Column)
  | remove_column(at: Size)
  | add_claim(Claim)
  | replace_claim(at: Size, Claim)
  | remove_claim(at: Size)

// Returns the sheet after the change, or fails if that wouldn't be a valid sheet.
pub fn Sheet.after(self, take change: Change) -> Sheet {
  var rows = @rows, columns = @columns, claims = @claims
  match take change {
    :set_rows(count) => rows = count
    :insert_column(at, column) => columns.insert(at, column)
    :replace_column(at, column) => columns[at] = column
    :remove_column(at) => _ = columns.remove(at)
    :add_claim(added) => claims.push(added)
    :replace_claim(at, replacement) => claims[at] = replacement
    :remove_claim(at) => _ = claims.remove(at)
  }

  Sheet.of(rows, columns, claims)
}

const default_rows = 100

pub fn Sheet.empty() -> Sheet {
  Sheet { rows: default_rows, columns: [], claims: [], order: [] }
}

// Reads what `Sheet.text` writes. Blank lines are skipped, so an empty text is an empty sheet.
pub fn Sheet.parse(text: Str) -> Sheet {
  var rows: Rows = default_rows, columns = List<Column>(), claims = List<Claim>()
  for index, line in text.lines() {
    if line.is_blank() { continue }
    {
      match line.trim().cut(' ') {
        ("rows", some(rest)) => rows = parse_rows(rest)
        ("column", some(rest)) => columns.push(Column.parse(rest))
        ("claim", some(rest)) => claims.push(Claim.parse(rest))
        else => fail Mistake { message: "expected rows, column or claim, and then its details" }
      }
    } catch mistake {
      fail Mistake { message: "line {index + 1}: {mistake.message}" }
    }
  }

  Sheet.of(rows, columns, claims)
}

pub fn Sheet.text(self) -> Text {
  var text = "rows {@rows}\n"
  for column in @columns { text.add("column {column.line()}\n") }
  for each_claim in @claims { text.add("claim {each_claim.line()}\n") }
  text
}

// What a new sheet starts with. It has every kind of column, and a guess that turns out wrong.
pub fn Sheet.example() -> Sheet {
  text = """
    column E4 = 1 + 240*sigma(3)
    column E6 = 1 - 504*sigma(5)
    column Delta = q*prod(1 - q^n)^24
    column F = (E4^3 - E6^2)/1728
    column guess = [0, 1, -24, 252, 576]
    column s11 = sigma(11)
    claim Delta is multiplicative
    claim F = Delta
    claim Delta = s11 mod 691
    claim guess = Delta
    """
  Sheet.parse(text) catch _ { panic("the example is a valid sheet") }
}
