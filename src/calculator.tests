fn sheet_with(rows: Int) -> Frozen<Sheet> {
  Frozen.of(Sheet.parse("rows {rows}\ncolumn f = prod(1 - q^n)"))
}

type FewRows = Int where 1 <= it <= 3

test "however quickly sheets come, the last gets its own results" (
  requests: List<(FewRows, Bool)>,
) {
  tasks.cancel_when(
    () => for (rows, waits) in requests.first_items(8) + [(2, true)] {
      job = sheet_with(rows)
      _ = Jobs.ask(job)
      _ = tasks.sleep(0s)
      if waits {
        expect changed.wait_until(1h, () => Jobs.outcome_for(job) is not none)
      }

      if Jobs.outcome_for(job) is some(ended) {
        expect ended is :finished(found) and found.value == Results.of(job.value)
      }
    },
    () => serve(),
  )
}
