// What the screen shows, and what each key does.
import extra/term_ui as ui
import ./app { App }
import ./clock

// This runs again after every key or timer, so it changes the state only inside a handler.
pub fn show(edit app: App) {
  ui.label("TORTOISE CROSSING  {clock.time_of_day(app.now)}")
  if ui.every("tick", clock.tick_length) { app.tick() }
  if ui.is_pressed(:char('q')) { ui.quit() }
}
