// A Session runs the view with no terminal.
import ./samples { crossing_with, visit }

type Player { app: App, session: ui.Session }

fn Player.new(app: App) -> Player { Player { app, session: ui.Session.new((80, 24)) } }

fn Player.screen(edit self) -> Text {
  @session.render((edit provider) => with ui.View = edit provider { show(edit @app) }).text()
}

// These two return the screen afterward.
fn Player.press(edit self, typed: Str) -> Text {
  @session.send_keys(typed)
  @screen()
}

fn Player.wait(edit self, ticks: Int) -> Text {
  var shown = @screen()
  for _ in 0..ticks {
    @session.advance(clock.tick_length)
    shown = @screen()
  }

  shown
}

fn small_game() -> Player {
  Player.new(App { day: crossing_with([(1, :express, 200)], [visit(1)]), phase: :playing })
}

test "the clock runs" {
  var player = small_game()
  expect player.wait(8).contains("08:02")
}

test "each key works its own gate, signal or verge" {
  var player = small_game()
  shown = player.press("13sddc")
  for text in [
    "[1] gate OPEN",
    "[2] gate SHUT",
    "[3] gate OPEN",
    "[a] signal ● GREEN",
    "[s] signal ● YELLOW",
    "[d] signal ● RED",
    "Lettuce 7",
  ] {
    expect shown.contains(text)
  }

  expect shown.lines()[12].contains("@@@@")
}

test "the header counts tortoises and lost minutes as they happen" {
  var player = small_game()
  _ = player.press("123")
  expect player.wait(210).contains("Across 1   Gave up 0   Lost 2½ min")
}

test "the help comes first, and neither time nor the controls work behind it" {
  var player = Player.new(App { day: crossing_with([], []) })
  expect player.press("1z").contains("Space to play")
  _ = player.wait(20)
  shown = player.press(" ")
  expect shown.contains("08:00") and shown.contains("[1] gate SHUT") and shown.contains("Lettuce 8")
  expect player.press("?").contains("Space to play")
}

test "a pause stops the clock, but not the controls" {
  var player = small_game()
  _ = player.press(" 1")
  shown = player.wait(20)
  expect shown.contains("PAUSED") and shown.contains("08:00") and shown.contains("[1] gate OPEN")
  _ = player.press(" ")
  expect player.wait(4).contains("08:01")
}

test "it takes a second q to abandon a day" {
  var player = small_game()
  expect player.press("q").contains("PAUSED") and not player.session.has_quit()
  _ = player.press("q")
  expect player.session.has_quit()
}

test "the game waits while the window is too small, and is centered in a large one" {
  var player = small_game()
  player.session.resize(each((79, 24), (80, 23)))
  expect player.wait(20).contains("needs 80 columns") and player.app.day.now == 0
  player.session.resize((100, 30))
  expect player.wait(4).lines()[3].starts_with("           TORTOISE CROSSING  08:01")
}

test "a window of any size can be drawn" (width: u8, height: u8) {
  var player = small_game()
  player.session.resize((Int(width), Int(height)))
  expect player.wait(1).contains("[1] gate") == (width >= 80 and height >= 24)
}
