// What the screen shows, and what each key does.
import extra/term_ui as ui
import extra/tui { Color, Frame }
import ./app { App }
import ./clock
import ./keys
import ./news { Tone }
import ./palette { bold, ink }
import ./report { Report }
import ./scene
import ./timeline

const columns = scene.columns
const rows = 24

// This runs again after every key or timer, so it changes the state only inside a handler.
pub fn show(edit app: App) {
  ui.canvas((edit frame) => frame.put_frame(0, 0, draw(app)))
  play(edit app)
  if ui.is_pressed(:char('q')) { ui.quit() }
}

fn play(edit app: App) {
  if ui.every("tick", clock.tick_length) { app.tick() }
  for track, key in keys.gates {
    if ui.is_pressed(:char(key)) { app.act(:gate(track)) }
  }

  for track, key in keys.signals {
    if ui.is_pressed(:char(key)) { app.act(:signal(track)) }
  }

  for verge, key in keys.lettuce {
    if ui.is_pressed(:char(key)) { app.act(:lettuce(verge)) }
  }
}

fn draw(app: App) -> Frame {
  var frame = Frame.new((columns, rows))
  for y in 0..rows { frame.put(0, y, " ".repeat(columns), ink(palette.gray)) }
  draw_header(edit frame, app)
  frame.put_frame(0, 1, scene.draw(app.day))
  frame.put_frame(0, 1 + scene.rows, timeline.draw(app.day, columns))
  latest = news.latest(app)
  frame.put(1, rows - 2, latest.text, ink(tone_color(latest.tone)))
  frame.put(
    1,
    rows - 1,
    "1 2 3 gates   a s d signals   z x c v lettuce   q quit",
    ink(palette.faint),
  )
  frame
}

fn draw_header(edit frame: Frame, app: App) {
  totals = Report.new(app.day)
  frame.put(1, 0, "TORTOISE CROSSING  {clock.time_of_day(app.day.now)}", bold(palette.white))
  tally = [
    "Across {totals.across}",
    "Gave up {totals.gave_up}",
    "Lost {clock.as_minutes(totals.late_ticks)} min",
    "Lettuce {app.day.lettuce.heads_left}",
  ].join("   ")
  frame.put(columns - 1 - tally.char_count(), 0, tally, ink(palette.white))
}

table tone_color(tone: Tone) -> Color {
  :alarm  => palette.red
  :advice => palette.yellow
  :calm   => palette.gray
}
