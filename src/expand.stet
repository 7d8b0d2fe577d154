// Turns a formula into the coefficients that are known.
import big { Integer }
import ./formula { Formula }
import ./hecke
import ./series
import ./sources

// The coefficients of the columns that a formula uses, by name.
pub type Inputs = Map<Text, Frozen<List<Integer>>>

// Returns at most `rows` coefficients. No step looks beyond that many, so a formula that moves
// terms to lower powers is known for fewer. Fails if a quotient isn't a whole power series.
pub fn coefficients(source: Formula, rows: Size, inputs: Inputs) -> List<Integer> {
  one = Integer.from_int(1)
  match source {
    :number(value) => series.monomial(value, 0, rows)
    :q => series.monomial(one, 1, rows)
    :column(name) => (inputs.get(name) else panic("every input is supplied")).value
    :guess(terms) => copy terms.first_items(rows)
    :divisor_sum(exponent, weights) => sources.divisor_sums(exponent, weights, rows)
    :infinite_product(sign, exponents) => sources.infinite_product(sign, exponents, rows)
    :negated(inner) => series.negate(coefficients(inner, rows, inputs))
    :stretched(inner, step) => series.stretch(coefficients(inner, rows, inputs), step, rows)
    :extracted(inner, positions) => series.extract(coefficients(inner, rows, inputs), positions)
    :derivative(inner) => series.derivative(coefficients(inner, rows, inputs))
    :hecke(m, inner, space) => hecke.apply(coefficients(inner, rows, inputs), space, m)
    :power(base, exponent) => {
      raised = series.power(coefficients(base, rows, inputs), exponent.abs(), rows)
      if exponent >= 0 { raised } else { series.divide(series.monomial(one, 0, rows), raised) }
    }
    :chain(first, rest) => {
      var total = coefficients(first, rows, inputs)
      for (operator, operand) in rest {
        next = coefficients(operand, rows, inputs)
        total = match operator {
          :add => series.add(total, next)
          :subtract => series.add(total, series.negate(next))
          :multiply => series.multiply(total, next, rows)
          :divide => series.divide(total, next)
        }
      }

      total
    }
  }
}
