import big { Integer }
import random
import ./drawn
import ./sheet { Sheet }

fn to_csv(found: Results) -> Text {
  var bytes = List<u8>()
  write_csv(found, piece => bytes.extend(piece))
  bytes.into_text() else panic("the export is text")
}

test "the export has every digit, every blank and each first counterexample" {
  text = """
    rows 7
    column s = sigma(30)
    column g = [0, 1, -3, 5, 0, 0, 15]
    column few = [0]
    column pole = 1/q
    claim s is multiplicative
    claim g is multiplicative
    claim few is multiplicative
    claim few = s
    claim g = s mod 5
    """
  expected = """
    n,s,g,few,pole
    0,0,0,0,
    1,1,1,,
    2,1073741825,-3,,
    3,205891132094650,5,,
    4,1152921505680588801,0,,
    5,931322574615478515626,0,,
    6,221073919926625563736250,15,,

    column,status
    s = sigma(30),known through q^6
    "g = [0, 1, -3, 5, 0, 0, 15]",known through q^6
    few = [0],known through q^0
    pole = 1/q,undefined: a quotient has a negative power of q

    claim,verdict,checked through,first failure,counterexample
    s is multiplicative,holds so far,6,,
    g is multiplicative,fails,6,6,"at q^6: a(6) = 15, but a(2) * a(3) = -3 * 5 = -15"
    few is multiplicative,not checked,,,
    few = s,holds so far,0,,
    g = s mod 5,fails,2,2,at q^2: -3 and 1073741825 leave 2 and 0 mod 5
    """
  expect to_csv(Results.of(Sheet.parse(text))) == expected + "\n"
}

test "any sheet's export reads back with every cell and each first counterexample" (seed: u64) {
  var rng = random.new(seed)
  plain = drawn.sheet(edit rng)
  exported = to_csv(Results.of(Sheet.parse(plain.text())))
  parts = exported.split_text("\n\n").map(part => csv.rows(part, ','))
  expect parts.size == 3

  (cells, columns, claims) = (parts[0], parts[1], parts[2])
  expect cells.size == plain.rows + 1
  expect cells[0] == ["n"] + plain.columns.map(column => column.name)
  for row in 0..plain.rows {
    expect cells[row + 1] == ["{row}"] + plain.columns.map(column => column.cell(row))
  }

  expect columns.size == plain.columns.size + 1 and claims.size == plain.claims.size + 1
  for index, column in plain.columns { expect columns[index + 1] == [column.line, column.status()] }
  for index, listed in plain.claims {
    expect claims[index + 1] == match listed.outcome {
      :unchecked(_) => [listed.line, "not checked", "", "", ""]
      :holds(through) => [listed.line, "holds so far", "{through}", "", ""]
      :refuted(at, words) => [listed.line, "fails", "{at}", "{at}", "at q^{at}: {words}"]
    }
  }
}

test "a long, wide sheet is exported to its last digit" {
  columns = List.filled_by(40, k => "column s{k} = sigma({k})\n").join("")
  text = "rows 1010\n{columns}column late = s39 + q^1009\nclaim late = s39"
  lines = csv.rows(to_csv(Results.of(Sheet.parse(text))), ',')

  // 1009 is prime, so it has two divisors.
  sums = List.filled_by(40, k => Integer.from_int(1009).pow(k).add_int(1))
  wrong = sums[39].add_int(1)
  expect lines[1010] == ["1009"] + sums.map(sum => "{sum}") + ["{wrong}"]
  expect lines[lines.size - 1]
    == ["late = s39", "fails", "1009", "1009", "at q^1009: {wrong} is not {sums[39]}"]
}

test "an eigenform claim's first failure is exported with its figures" {
  sheet = Sheet.parse(Sheet.example().text() + "claim guess is an eigenform of weight 12")
  words = "at q^4: a(1) * T2(2) = 1 * 2624 = 2624, but a(2) * a(2) = -24 * -24 = 576"
  expect csv.rows(to_csv(Results.of(sheet)), ',').last()
    == ["guess is an eigenform of weight 12", "fails", "4", "4", words]
}
