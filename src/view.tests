// A Session runs the view with no terminal.

test "the clock runs" {
  var app = App.new(), session = ui.Session.new((80, 24)), screen = ""
  for _ in 0..=8 {
    screen =
      session.render((edit provider) => with ui.View = edit provider { show(edit app) }).text()
    session.advance(clock.tick_length)
  }

  expect screen.contains("08:02")
}
