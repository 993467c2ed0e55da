// A Session runs the view with no terminal.
import ./fixtures { looped_valley }

test "the map shows the river, the soil and the banks that are crumbling" {
  var app = App { valley: looped_valley(:sand) }, session = ui.Session.new((80, 24))
  frame = session.render((edit provider) => with ui.View = edit provider { show(edit app) })
  text = frame.text()
  expect text.lines()[1].starts_with("· · ") and text.lines()[7].starts_with("~~~~")
  expect text.contains("░░")
}
