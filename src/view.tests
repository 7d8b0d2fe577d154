test "the table has a row for each power" {
  var row: Size = 0, session = ui.Session.new((40, 10))
  frame = session.render((edit provider) => with ui.View = edit provider { show(edit row) })
  expect frame.text().lines()[4].words().list()[..2] == ["3", "28"]
}
