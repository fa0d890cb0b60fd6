// What the screen shows, and what each key does.
import extra/term_ui as ui
import extra/tui { Color, Frame }
import ./app { App }
import ./clock
import ./keys
import ./news { Tone }
import ./pages
import ./palette { bold, ink }
import ./report { Report }
import ./scene
import ./timeline

const columns = scene.columns
const rows = 24

// This runs again after every key or timer, so it changes the state only inside a handler.
pub fn show(edit app: App) {
  ui.with_size((width, height) => {
    if width < columns or height < rows { return wait_for_room() }
    (left, top) = ((width - columns) / 2, (height - rows) / 2)
    ui.canvas((edit frame) => frame.put_frame(left, top, draw(app)))
    if ui.every("tick", clock.tick_length) { app.tick() }
    if app.day.is_over() { read_report_keys(edit app) } else { read_keys(edit app) }
  })
}

// No time passes while the player can't see the crossing.
fn wait_for_room() {
  ui.text("The game needs {columns} columns and {rows} rows. Enlarge the window, or press q.")
  if ui.is_pressed(:char('q')) { ui.quit() }
}

fn read_report_keys(edit app: App) {
  if ui.is_pressed(:enter) { app = App.new(app.shift.next(), :playing) }
  if ui.is_pressed(:char('r')) { app = App.new(app.shift, :playing) }
  if ui.is_pressed(:char('q')) { ui.quit() }
}

fn read_keys(edit app: App) {
  if ui.is_pressed(:char(' ')) { app.play_or_pause() }
  if ui.is_pressed(:char('?')) { app.phase = :help }

  // q is next to two of the controls, so a single slip mustn't end the day.
  if ui.is_pressed(:char('q')) {
    if app.phase is :playing { app.phase = :paused } else { ui.quit() }
  }

  if app.phase is not :help { read_controls(edit app) }
}

fn read_controls(edit app: App) {
  for track, key in keys.gates {
    if ui.is_pressed(:char(key)) { app.act(:gate(track)) }
  }

  for track, key in keys.signals {
    if ui.is_pressed(:char(key)) { app.act(:signal(track)) }
  }

  for verge, key in keys.lettuce {
    if ui.is_pressed(:char(key)) { app.act(:lettuce(verge)) }
  }
}

fn draw(app: App) -> Frame {
  var frame = pages.blank(columns, rows)
  if app.day.is_over() {
    pages.draw_report(edit frame, app.shift, app.day)
  } else if app.phase is :help {
    pages.draw_help(edit frame)
  } else {
    draw_day(edit frame, app)
  }

  frame
}

fn draw_day(edit frame: Frame, app: App) {
  draw_header(edit frame, app)
  frame.put_frame(0, 1, scene.draw(app.day))
  frame.put_frame(0, 1 + scene.rows, timeline.draw(app.day, columns))
  latest = news.latest(app)
  frame.put(1, rows - 2, latest.text, ink(tone_color(latest.tone)))
  if app.phase is :paused {
    frame.put(1, rows - 1, "PAUSED   Space to go on   q to quit   ? for help", bold(palette.green))
  } else {
    help = "1 2 3 gates   a s d signals   z x c v lettuce   Space pause   ? help   q quit"
    frame.put(1, rows - 1, help, ink(palette.faint))
  }
}

fn draw_header(edit frame: Frame, app: App) {
  totals = Report.new(app.day)
  frame.put(1, 0, "{app.shift.weekday.title} {clock.time_of_day(app.day.now)}", bold(palette.white))
  tally = [
    "Across {totals.across}",
    "Gave up {totals.gave_up}",
    "Lost {clock.as_minutes(totals.late_ticks)} min",
    "Lettuce {app.day.lettuce.heads_left}",
  ].join("   ")
  frame.put(columns - 1 - tally.char_count(), 0, tally, ink(palette.white))
}

table tone_color(tone: Tone) -> Color {
  :alarm  => palette.red
  :advice => palette.yellow
  :calm   => palette.gray
}
