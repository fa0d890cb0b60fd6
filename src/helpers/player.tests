// Plays the view with no terminal, disk or main, on a ui.Session.
import extra/term_ui as ui
import ../clock
import ../game { Game }
import ../progress { Progress }
import ../sitting { Sitting }
import ../view
import ./samples { crossing_with, friday, monday, play_until, playing, run_until, visit }
import ./screens { squeezed }

pub data Player { sitting: Sitting, session: ui.Session }

pub fn Player.new(game: Game) -> Player {
  Player { sitting: Sitting.begin(game), session: ui.Session.new((80, 24)) }
}

pub fn small_game() -> Player {
  Player.new(playing(crossing_with([(1, :express, 200)], [visit(1)])))
}

// The last gate was left open on an express, and the others were never opened.
pub fn game_at_dusk() -> Player {
  var day = crossing_with([(0, :local, 100), (2, :express, 2359)], [visit(1), visit(2390)])
  day.work_gate(2)
  run_until(edit day, clock.nightfall - 1)
  Player.new(playing(day))
}

pub fn friday_game() -> Player { Player.new(Game.new(friday)) }

pub fn new_week() -> Player { Player.new(Game.new(monday, :playing, Progress.new())) }

pub fn Player.screen(edit self) -> Text {
  @session
    .render((edit provider) => with ui.View = edit provider { view.show(edit @sitting, 0s) })
    .text()
}

// These two return the screen afterward.
pub fn Player.press(edit self, typed: Str) -> Text {
  @session.send_keys(typed)
  @screen()
}

pub fn Player.wait(edit self, ticks: Int) -> Text {
  var shown = @screen()
  for _ in 0..ticks {
    @session.advance(clock.tick_length)
    shown = @screen()
  }

  shown
}

// Presses these keys and then does nothing until nightfall. Returns the report.
pub fn Player.play_day(edit self, typed: Str) -> Text {
  _ = @press(typed)
  play_until(edit @sitting.game, clock.nightfall - 1)
  @wait(1)
}

// Idles from Monday to Thursday, and presses these keys on Friday. Returns the week's report, once
// it can be left.
pub fn Player.play_week(edit self, on_friday: Str) -> Text {
  for typed in ["", "\r", "\r", "\r"] { _ = @play_day(typed) }
  expect @play_day("\r{on_friday}").contains("Enter for the week's report")
  _ = @press("\r")
  squeezed(@wait(10))
}
