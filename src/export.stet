// The export: one CSV file with the table, the columns' definitions and the claims' verdicts.
import csv
import ./results { Results }

// Passes the file to `add` in pieces, since it can be nearly as large as the results themselves. An
// empty line separates the three parts.
pub fn write_csv<E>(found: Results, add: fn([u8]) fails E) {
  write_coefficients(found, add)
  add("\n{definitions(found)}\n{verdicts(found)}")
}

// Every cell is a number or starts with a letter, so a spreadsheet has nothing to run.
fn writer() -> csv.Writer { csv.Writer.for_programs(',', line_ending: :lf) }

fn write_coefficients<E>(found: Results, add: fn([u8]) fails E) {
  var out = writer()
  out.write_cell("n")
  for column in found.sheet.columns { out.write_cell(column.name) }
  out.end_row()
  for row in 0..found.sheet.rows {
    out.write_cell("{row}")
    for column in found.columns { out.write_cell(column.digits(row) else "") }
    out.end_row()
    add(out.take_text())
  }
}

fn definitions(found: Results) -> Text {
  var out = writer()
  out.write_row(["column", "status"])
  for index, column in found.sheet.columns {
    out.write_row([column.line(), found.columns[index].summary()])
  }

  out.take_text()
}

fn verdicts(found: Results) -> Text {
  var out = writer()
  out.write_row(["claim", "verdict", "checked through", "first failure", "counterexample"])
  for index, finding in found.findings {
    line = found.sheet.claims[index].line()
    match finding.verdict {
      :unchecked => out.write_row([line, "not checked", "", "", ""])
      :holds(through) => out.write_row([line, "holds so far", "{through}", "", ""])
      :refuted(position, counterexample) => {
        details = "at q^{position}: {counterexample.describe()}"
        out.write_row([line, "fails", "{position}", "{position}", details])
      }
    }
  }

  out.take_text()
}
