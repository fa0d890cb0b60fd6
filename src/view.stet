// What the screen shows, and what each key does.
import extra/term_ui as ui
import extra/tui { Key }
import ./app { Action, App }
import ./clock
import ./crossing { Crossing }
import ./keys
import ./pages { columns, rows }
import ./records { Records }
import ./week { Week }

const no_room_message =
  "The game needs {columns} columns and {rows} rows. Enlarge the window, or press q."

// Once a frame has waited this long, the terminal is frozen and not just slow. A running day draws
// one at least every 0.4 s, so its clock stops within two seconds.
const frozen_lag = 1.5s

// This runs again after every key or timer, so it changes the state only inside a handler. `lag` is
// how long the last frame has been waiting for the terminal. No key is heard meanwhile.
pub fn show(edit app: App, lag: Duration) {
  // Only the timer moves the clock on, by one tick.
  claim before App.tick(_) {
    App.tick never called and last ui.every("tick", _) returned true
  }

  claim if lag >= 1500ms { App.tick never called }

  // Only its own key works a control, and none works behind the help or the report.
  claim before App.act(_, action) { was_asked_for(action) }
  claim before App.act(current, _) { current.phase is not :help and not current.day.is_over() }
  claim before App.take_back(current) {
    last ui.is_pressed(:char('u')) returned true
      and current.phase is not :help
      and not current.day.is_over()
  }

  // A day isn't thrown away for a new one until it's over.
  claim before App.new(_, _) { last Crossing.is_over returned true }

  // The view quits only for a y, and only if the question was already up.
  claim before ui.quit() {
    (old app).is_asking_to_quit and last ui.is_pressed(:char('y')) returned true
  }

  // Nothing else changes as the question goes up, while it's up or as it comes down. But the wait
  // on the week's report isn't part of the game, and goes on.
  claim if (old app).is_asking_to_quit or app.is_asking_to_quit {
    app == App { ..old app, is_asking_to_quit: app.is_asking_to_quit, report_wait: app.report_wait }
  }

  // Only Enter or r, on a report whose wait is over, leaves it. Only the first can finish a week.
  claim before App.go_on(current) {
    current.day.is_over() and current.report_wait == 0 and last ui.is_pressed(:enter) returned true
  }

  claim before App.try_again(current) {
    current.day.is_over()
      and current.report_wait == 0
      and last ui.is_pressed(:char('r')) returned true
  }

  claim never uses Records.add except [App.go_on]
  claim never uses Week.add_try except [App.tick]

  // Whatever happens, every finished week is kept, and one is added only as its report comes up.
  spec weeks = (old app).finished_weeks()
  claim app.finished_weeks().first_items(weeks.size) == weeks
  claim app.finished_weeks().size
    == weeks.size
      + (if app.is_week_finished() and not (old app).is_week_finished() { 1 } else { 0 })

  // There's no way around the App, which is what knows about pauses.
  claim never uses Crossing.new except [App.new]
  claim never uses Crossing.tick except [App.tick]
  claim never uses Crossing.work_gate except [App.act, App.take_back]
  claim never uses Crossing.change_signal except [App.act]
  claim never uses Crossing.drop_lettuce except [App.act]
  claim never uses Crossing.change_signal_back except [App.take_back]
  claim never uses Crossing.pick_up_lettuce except [App.take_back]

  ui.with_size((width, height) => {
    has_room = width >= columns and height >= rows
    if has_room {
      (left, top) = ((width - columns) / 2, (height - rows) / 2)
      ui.canvas((edit frame) => frame.put_frame(left, top, pages.draw(app)))
    } else {
      // These are one paragraph, so that the message has first call on the room.
      message = if app.is_asking_to_quit { pages.quit_question } else { no_room_message }
      ui.text(if app.is_unsaved { "{message}\n{pages.unsaved_notice}" } else { message })
    }

    count_down_report_wait(edit app, lag)
    respond(edit app, has_room, lag)
  })
}

// It counts beats and doesn't read the time, so that neither a slow save nor a frozen terminal can
// use the wait up before the report is shown and the keys that were typed meanwhile are heard.
fn count_down_report_wait(edit app: App, lag: Duration) {
  if app.report_wait > 0 and ui.every("report", clock.tick_length) and lag == 0s {
    app.report_wait -= 1
  }
}

spec fn was_pressed(key: Char) -> Bool { ui.is_pressed(:char(key)) returned true }

// No time passes while the player is being asked, or can't see the crossing. The timer isn't kept
// then, so it has no tick waiting for them afterward.
fn respond(edit app: App, has_room: Bool, lag: Duration) {
  // On any screen q puts the question up, and nothing else does.
  claim if not (old app).is_asking_to_quit {
    ui.is_pressed(:char('q')) called and app.is_asking_to_quit == was_pressed('q')
  }

  // Once it's up, y quits. n or Space takes it down, and nothing else does.
  claim if (old app).is_asking_to_quit {
    ui.is_pressed(:char('y')) called
      and (ui.quit called) == was_pressed('y')
      and app.is_asking_to_quit != (was_pressed('n') or was_pressed(' '))
      and (was_pressed('n')
        or (ui.is_pressed(:char('n')) called and ui.is_pressed(:char(' ')) called))
  }

  if app.is_asking_to_quit {
    read_answer(edit app)
  } else if ui.is_pressed(:char('q')) {
    app.is_asking_to_quit = true
  } else if has_room {
    if lag >= frozen_lag {
      _ = ui.every("look for a thaw", clock.tick_length)
    } else if ui.every("tick", clock.tick_length) {
      app.tick()
    }

    if app.day.is_over() { read_report_keys(edit app) } else { read_keys(edit app) }
  }
}

fn read_answer(edit app: App) {
  if ui.is_pressed(:char('y')) { ui.quit() }
  if ui.is_pressed(:char('n')) or ui.is_pressed(:char(' ')) { app.is_asking_to_quit = false }
}

fn read_report_keys(edit app: App) {
  if app.report_wait > 0 { return }
  if ui.is_pressed(:enter) { app.go_on() } else if ui.is_pressed(:char('r')) { app.try_again() }
}

fn read_keys(edit app: App) {
  if ui.is_pressed(:char(' ')) { app.play_or_pause() }
  if ui.is_pressed(:char('?')) { app.phase = :help }
  if app.phase is not :help { read_controls(edit app) }
}

// The keys as README.md gives them.
spec fn action_for(key: Key) -> Action? {
  match key {
    :char('1') => :gate(0)
    :char('2') => :gate(1)
    :char('3') => :gate(2)
    :char('a') => :signal(0)
    :char('s') => :signal(1)
    :char('d') => :signal(2)
    :char('z') => :lettuce(0)
    :char('x') => :lettuce(1)
    :char('c') => :lettuce(2)
    :char('v') => :lettuce(3)
    else => none
  }
}

spec fn was_asked_for(action: Action) -> Bool {
  last ui.is_pressed(key) returned true and action_for(key) == some(action)
}

fn read_controls(edit app: App) {
  // Every control's key is listened for, and each press is acted on once.
  claim App.act.calls.size + App.take_back.calls.size
    == ui.is_pressed.calls.count(call => call.result == some(true))
  claim every key in ['1', '2', '3', 'a', 's', 'd', 'z', 'x', 'c', 'v', 'u'] {
    ui.is_pressed(:char(key)) called
  }

  for track, key in keys.gates {
    invariant every asked in keys.gates[..track] { ui.is_pressed(:char(asked)) called }

    if ui.is_pressed(:char(key)) { app.act(:gate(track)) }
  }

  for track, key in keys.signals {
    invariant every asked in keys.signals[..track] { ui.is_pressed(:char(asked)) called }

    if ui.is_pressed(:char(key)) { app.act(:signal(track)) }
  }

  for verge, key in keys.lettuce {
    invariant every asked in keys.lettuce[..verge] { ui.is_pressed(:char(asked)) called }

    if ui.is_pressed(:char(key)) { app.act(:lettuce(verge)) }
  }

  if ui.is_pressed(:char(keys.take_back)) { app.take_back() }
}
