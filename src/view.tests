// A Session runs the view with no terminal.

test "the river runs between the two kingdoms" {
  var app = App.new(), session = ui.Session.new((80, 24))
  frame = session.render((edit provider) => with ui.View = edit provider { show(edit app) })
  rows = frame.text().lines().map(line => Text(line))
  expect rows[9].starts_with(". . ")
    and rows[10].starts_with("~~~~")
    and rows[11].starts_with(", , ")
}
