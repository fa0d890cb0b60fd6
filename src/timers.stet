// The view's timers. Each runs only while the view goes on calling it, and starts afresh after a
// break. `lag` is how long the last frame has been waiting for the terminal.
import extra/term_ui as ui
import ./clock
import ./sitting { Sitting }

// Once a frame has waited this long, the terminal is frozen and not just slow. A running day draws
// one at least every 0.4 s, so its clock stops within two seconds.
const frozen_lag = 1.5s

pub fn run_station_clock(edit sitting: Sitting, lag: Duration) {
  if lag >= frozen_lag {
    look_for_thaw()
  } else if ui.every("tick", clock.tick_length) {
    sitting.tick()
  }
}

// term_ui only promises to run the view after an event, and a thaw isn't one. This timer's beats
// are, so they need no handler: each has the view look at the lag again. It isn't the tick's timer,
// so that the keys that were typed meanwhile are heard before the next tick.
fn look_for_thaw() { _ = ui.every("look for a thaw", clock.tick_length) }

// It counts beats and doesn't read the time, so that neither a slow save nor a frozen terminal can
// use the wait up before the report is shown and the keys that were typed meanwhile are heard.
pub fn count_down_report_wait(edit sitting: Sitting, lag: Duration) {
  if sitting.report_wait > 0 and ui.every("report", clock.tick_length) and lag == 0s {
    sitting.shorten_report_wait()
  }
}
