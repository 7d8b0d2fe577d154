fn complaint(text: Str) -> Text {
  _ = Sheet.parse(text) catch mistake { return mistake.message }
  "accepted"
}

test "a sheet reads back from its text" {
  sheet = Sheet.example()
  expect Sheet.parse(sheet.text()) == sheet
  expect Sheet.parse("").text() == "rows 100\n"
  expect Sheet.parse("rows 7\r\n\r\ncolumn f=1+q\r\nclaim f=f  mod +05\r\n").text()
    == "rows 7\ncolumn f = 1+q\nclaim f = f mod 5\n"
}

test "whatever space is typed in a column, it's saved on one line" {
  space = Char(u8(each(0..=32)))
  column = Column.parse("{space}f{space}= 1{space}+ q{space}") catch _ { return }
  sheet = Sheet.of(3, [column], [])
  expect sheet.text() == "rows 3\ncolumn f = 1 + q\n" and Sheet.parse(sheet.text()) == sheet
}

test "a column may use one to its right" {
  expect Sheet.parse("column a = b + c\ncolumn b = c\ncolumn c = q").order == [2, 1, 0]
}

test "a sheet that makes no sense is refused" {
  expect complaint("column a = 1\ncolumn a = 2") == "two columns are named a"
  expect complaint("column a = b") == "a needs a column named b"
  expect complaint("claim a is multiplicative") == `"a is multiplicative" needs a column named a`
  expect complaint("column a = a") == "a circular definition leaves a undefined"
  expect complaint("column a = b\ncolumn b = q*a\ncolumn c = 1")
    == "a circular definition leaves a, b undefined"
}

test "a bad line is named" {
  expect complaint("\ncolumn a = (1") == "line 2: expected ) at the end"
  expect complaint("column a") == "line 1: write NAME = FORMULA"
  expect complaint("column {each("q", "n", "2a", "a b", "")} = 1").starts_with("line 1: a name is")
  expect complaint("claim a = b mod {each("0", "-5", "x")}").starts_with("line 1: a modulus is")
  expect complaint("claim a = b + c").starts_with("line 1: write f = g")
  expect complaint("rows {each("0", "-1", "many")}").starts_with("line 1: the number of rows")
  expect complaint("milk and eggs").starts_with("line 1: expected rows, column or claim")
}

test "a column that's in use can't be removed or renamed" {
  sheet = Sheet.parse("column a = q\ncolumn b = a\nclaim b is multiplicative")
  expect sheet.after(:remove_column(0)) fails Mistake { message: "b needs a column named a" }
  expect sheet.after(:replace_column(1, Column.parse("c = a"))) fails Mistake { .. }
  expect sheet.after(:remove_claim(0)).after(:remove_column(1)).text() == "rows 100\ncolumn a = q\n"
}

test "a weight, level or character that makes no sense is refused with its reason" {
  cases: List<(Text, Text)> = [
    ("level 4", "expected a weight, as in weight 12, before"),
    (
      "weight {each("0", "-1", "", "72057594037927937")}",
      "a weight is a whole number from 1 to 2^56",
    ),
    ("weight 2, level {each("0", "-1")}", "a level is a whole number, 1 or more"),
    ("weight 2, character []", "a character needs at least one entry"),
    ("weight 2, character [0, 1, 1, -1]", "χ(2) has to be 0, since 2 shares a factor"),
    ("weight 2, character [0, 1, -1, 1, -1]", "the character has χ(2 * 2) = -1, but"),
    ("weight 2, character [1], level 4", "write weight, level and character in that order"),
  ]
  for (words, reason) in cases {
    expect complaint("column a = hecke(2, q, {words})").starts_with("line 1: {reason}")
    expect complaint("claim a is an eigenform of {words}").starts_with("line 1: {reason}")
  }
}

test "an eigenform claim needs a weight, and has nothing after its character" {
  expect complaint("claim a is an eigenform")
    == "line 1: give a weight, as in a is an eigenform of weight 12"
  expect complaint("claim a is an eigenform of")
    == "line 1: expected a weight, as in weight 12, at the end"
  expect complaint("claim a is an eigenform of weight 2 level 11")
    == `line 1: expected a comma or the end of the line before "level 11"`
}

test "an eigenform claim reads back from its text, whatever its column is called" {
  name = each("f", "weight", "level", "character", "eigenform", "is")
  typed = Claim.parse(" {name} is an  eigenform of weight 02,level 1 ,character[0,1,-1,-1,1]")
  expect typed.line() == "{name} is an eigenform of weight 2, level 1, character [0, 1, -1, -1, 1]"
  sheet = Sheet.of(9, [Column.parse("{name} = q")], [typed])
  expect Sheet.parse(sheet.text()) == sheet
}

test "a long character is saved whole" {
  entries = "0, 1, 0, -1, ".repeat(511) + "0, 1, 0, -1"
  text = "rows 9\ncolumn f = q\nclaim f is an eigenform of weight 1, character [{entries}]\n"
  expect Sheet.parse(text).text() == text
}

test "a column that only a Hecke operator or an eigenform claim uses can't be removed" {
  claimed = Sheet.parse("column a = q\nclaim a is an eigenform of weight 2")
  expect claimed.after(:remove_column(0)) fails Mistake {
    message: `"a is an eigenform of weight 2" needs a column named a`,
  }

  sheet = Sheet.parse("column a = q\ncolumn b = 1 + hecke(2, 3*a, weight 2)")
  expect sheet.after(:remove_column(0)) fails Mistake { message: "b needs a column named a" }
}
