// A Session runs the view with no terminal.
import extra/tui { Frame }

fn render(edit session: ui.Session, edit app: App) -> Frame {
  session.render((edit provider) => with ui.View = edit provider { show(edit app) })
}

test "a screen of any size can be drawn" {
  (columns, rows) = (each(0, 1, 7, 80, 131), each(0, 1, 3, 24, 45))
  var app = App.new(1), session = ui.Session.new((columns, rows))
  expect render(edit session, edit app).rows == rows
}
