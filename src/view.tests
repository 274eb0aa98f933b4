// A Session runs the view with no terminal.
import extra/tui { Frame }

fn render(edit session: ui.Session, edit app: App) -> Frame {
  session.render((edit provider) => with ui.View = edit provider { show(edit app) })
}

test "a screen of any size can be drawn" {
  (columns, rows) = (each(0, 1, 7, 80, 131), each(0, 1, 3, 24, 45))
  var app = App.new(1), session = ui.Session.new((columns, rows))
  expect render(edit session, edit app).rows == rows
}

// Types these keys, and then lets half a second pass.
fn after_typing(keys: Str) -> App {
  var app = App.new(1), session = ui.Session.new((80, 24))
  session.send_keys(keys)
  _ = render(edit session, edit app)
  for _ in 0..10 {
    session.advance(50ms)
    _ = render(edit session, edit app)
  }

  app
}

test "the arrows and the letters move the fox" {
  expect after_typing(each("\x1b[C", "d")).voyage.fox.paws.x > 2.0
  expect after_typing(each("\x1b[D\x1b[D", "aa")).voyage.fox.paws.x < -2.0
  expect after_typing(each("\x1b[A", "w", " ")).voyage.fox.stance == :airborne
}

test "x kicks, and down stomps" {
  untouched = after_typing("").voyage.berg.ice.size()
  expect after_typing(each("x", "k")).voyage.berg.ice.size() < untouched - 15
  expect untouched - 15 < after_typing(each("\x1b[B", "s")).voyage.berg.ice.size() < untouched - 5
}
