// Moves about a drawn sheet at random, and says where the cursors should be, going by the keys
// alone.
import random { Rng }
import ./drawn
import ./keystrokes { down, end, home, left, page_down, page_up, right, up }
import ./model { PlainSheet }

pub data Cursor { row: Int = 0, column: Int = 0, claim_index: Int = 0, is_in_claims: Bool = false }

// Makes a move at random, and returns its keys.
pub fn Cursor.wander(edit self, edit rng: Rng, plain: PlainSheet) -> Text {
  if rng.below(6) == 0 {
    @is_in_claims = not @is_in_claims
    return "\t"
  }

  if @is_in_claims { @wander_in_claims(edit rng, plain) } else { @wander_in_table(edit rng, plain) }
}

pub fn Cursor.wander_in_table(edit self, edit rng: Rng, plain: PlainSheet) -> Text {
  (steps, target) = (drawn.between(edit rng, 1, 4), rng.below(plain.rows))
  moves: List<(Text, Int, Int)> = [
    (up.repeat(steps), @row - steps, @column),
    (down.repeat(steps), @row + steps, @column),
    (left.repeat(steps), @row, @column - steps),
    (right.repeat(steps), @row, @column + steps),
    (page_up, @row - 10, @column),
    (page_down, @row + 10, @column),
    (home, 0, @column),
    (end, plain.rows - 1, @column),
    ("g{target}\r", target, @column),
  ]
  (keys, row, column) = moves[rng.below(moves.size)]
  @row = row.clamp(0, plain.rows - 1)
  @column = column.clamp(0, plain.columns.size - 1)
  keys
}

pub fn Cursor.wander_in_claims(edit self, edit rng: Rng, plain: PlainSheet) -> Text {
  if rng.below(4) == 0 and plain.claims.get(@claim_index) is some(selected) {
    @row = match selected.outcome {
      :unchecked(_) => 0
      :holds(at) | :refuted(at, _) => at
    }

    @column = plain.columns.find_where(column => column.name == selected.subjects[0])
      else panic("a claim is about columns")
    @is_in_claims = false
    return "\r"
  }

  steps = drawn.between(edit rng, -3, 6)
  @claim_index = (@claim_index + steps).clamp(0, max(plain.claims.size - 1, 0))
  (if steps < 0 { up } else { down }).repeat(steps.abs())
}
