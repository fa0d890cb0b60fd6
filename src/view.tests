// A Session runs the view with no terminal.
import ./samples { crossing_with, visit }

type Player { app: App, session: ui.Session }

fn Player.new(app: App) -> Player { Player { app, session: ui.Session.new((80, 24)) } }

fn Player.screen(edit self) -> Text {
  @session.render((edit provider) => with ui.View = edit provider { show(edit @app) }).text()
}

// These two return the screen afterward.
fn Player.press(edit self, typed: Str) -> Text {
  @session.send_keys(typed)
  @screen()
}

fn Player.wait(edit self, ticks: Int) -> Text {
  var shown = @screen()
  for _ in 0..ticks {
    @session.advance(clock.tick_length)
    shown = @screen()
  }

  shown
}

fn small_game() -> Player {
  Player.new(App.new(crossing_with([(1, :express, 200)], [visit(1)])))
}

test "the clock runs" {
  var player = small_game()
  expect player.wait(8).contains("08:02")
}

test "each key works its own gate, signal or verge" {
  var player = small_game()
  shown = player.press("13sddc")
  for text in [
    "[1] gate OPEN",
    "[2] gate SHUT",
    "[3] gate OPEN",
    "[a] signal ● GREEN",
    "[s] signal ● YELLOW",
    "[d] signal ● RED",
    "Lettuce 7",
  ] {
    expect shown.contains(text)
  }

  expect shown.lines()[12].contains("@@@@")
}

test "the header counts tortoises and lost minutes as they happen" {
  var player = small_game()
  _ = player.press("123")
  expect player.wait(210).contains("Across 1   Gave up 0   Lost 2½ min")
}
