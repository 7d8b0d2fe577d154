// What the screen shows, and what each key does.
import big { Integer }
import extra/term_ui as ui
import ./sources

// This runs again after every key or timer, so change the state only inside a handler.
pub fn show(edit row: Size) {
  sums = sources.divisor_sums(3, [Integer.from_int(1)], 100)
  headings = [
    ui.TableColumn { title: "n", width: :fixed(4), align: :right },
    ui.TableColumn { title: "sigma(3)", width: :fixed(10), align: :right },
  ]
  row = ui.table_list("table", headings, sums.size, row, (n, column) => {
    ui.label(if column == 0 { "{n}" } else { sums[n].decimal() }, align: :right)
  })

  if ui.is_pressed(:char('q'), help: "quit") { ui.quit() }
  ui.key_help()
}
