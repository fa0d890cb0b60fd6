// What the screen shows, and what each key does.
import extra/term_ui as ui
import ./app { App }
import ./clock
import ./scene

// This runs again after every key or timer, so it changes the state only inside a handler.
pub fn show(edit app: App) {
  ui.label("TORTOISE CROSSING  {clock.time_of_day(app.day.now)}")
  ui.canvas((edit frame) => frame.put_frame(0, 0, scene.draw(app.day)))
  if ui.every("tick", clock.tick_length) { app.tick() }
  if ui.is_pressed(:char('q')) { ui.quit() }
}
