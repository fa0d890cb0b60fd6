// Puts the page in the window, and decides which keys and timers are heeded.
import extra/term_ui as ui
import ./crossing { Crossing }
import ./game { Game }
import ./keyboard
import ./pages { columns, rows }
import ./records { Records }
import ./sitting { Sitting }
import ./timers
import ./week { Week }

const no_room_message =
  "The game needs {columns} columns and {rows} rows. Enlarge the window, or press q."

// This runs again after every key or timer, so it changes the state only inside a handler. `lag` is
// how long the last frame has been waiting for the terminal. No key is heard meanwhile.
pub fn show(edit sitting: Sitting, lag: Duration) {
  // Only the timer moves the clock on, by one tick.
  claim before Game.tick(_) {
    Game.tick never called and last ui.every("tick", _) returned true
  }

  claim if lag >= 1500ms { Game.tick never called }

  // Only its own key works a control, and none works behind the help or the report.
  claim before Game.act(_, action) { keyboard.was_asked_for(action) }
  claim before Game.act(current, _) { current.phase is not :help and not current.day.is_over() }
  claim before Game.take_back(current) {
    last ui.is_pressed(:char('u')) returned true
      and current.phase is not :help
      and not current.day.is_over()
  }

  // A day isn't thrown away for a new one until it's over.
  claim before Game.new(_, _) { last Crossing.is_over returned true }

  // The view quits only for a y, and only if the question was already up.
  claim before ui.quit() {
    (old sitting).is_asking_to_quit and last ui.is_pressed(:char('y')) returned true
  }

  // As the question goes up, while it's up and as it comes down, the game and its saving stand
  // still.
  claim if (old sitting).is_asking_to_quit or sitting.is_asking_to_quit {
    sitting.game == (old sitting).game
      and sitting.is_save_due == (old sitting).is_save_due
      and sitting.has_save_failed == (old sitting).has_save_failed
  }

  // Only Enter or r, on a report whose wait is over, leaves it. Only the first can finish a week.
  claim before Sitting.go_on(current) { current.report_wait == 0 }
  claim before Sitting.try_again(current) { current.report_wait == 0 }
  claim before Game.go_on(current) {
    current.day.is_over() and last ui.is_pressed(:enter) returned true
  }

  claim before Game.try_again(current) {
    current.day.is_over() and last ui.is_pressed(:char('r')) returned true
  }

  claim never uses Records.add except [Game.go_on]
  claim never uses Week.add_try except [Game.tick]

  // Whatever happens, every finished week is kept, and one is added only as its report comes up.
  spec weeks = (old sitting).game.finished_weeks()
  spec was_finished = (old sitting).game.is_week_finished()
  claim sitting.game.finished_weeks().first_items(weeks.size) == weeks
  claim sitting.game.finished_weeks().size
    == weeks.size + (if sitting.game.is_week_finished() and not was_finished { 1 } else { 0 })

  // There's no way around the Sitting for a step that may call for a save.
  claim never uses Game.tick except [Sitting.tick]
  claim never uses Game.play_or_pause except [Sitting.play_or_pause]
  claim never uses Game.go_on except [Sitting.go_on]
  claim never uses Game.try_again except [Sitting.try_again]

  // There's no way around the Game, which is what knows about pauses.
  claim never uses Crossing.new except [Game.new]
  claim never uses Crossing.tick except [Game.tick]
  claim never uses Crossing.work_gate except [Game.act, Game.take_back]
  claim never uses Crossing.change_signal except [Game.act]
  claim never uses Crossing.drop_lettuce except [Game.act]
  claim never uses Crossing.change_signal_back except [Game.take_back]
  claim never uses Crossing.pick_up_lettuce except [Game.take_back]

  ui.with_size((width, height) => {
    has_room = width >= columns and height >= rows
    if has_room {
      (left, top) = ((width - columns) / 2, (height - rows) / 2)
      ui.canvas((edit frame) => frame.put_frame(left, top, pages.draw(sitting)))
    } else {
      // These are one paragraph, so that the message has first call on the room.
      message = if sitting.is_asking_to_quit { pages.quit_question } else { no_room_message }
      ui.text(if sitting.has_save_failed { "{message}\n{pages.unsaved_notice}" } else { message })
    }

    timers.count_down_report_wait(edit sitting, lag)
    respond(edit sitting, has_room, lag)
  })
}

spec fn was_pressed(key: Char) -> Bool { ui.is_pressed(:char(key)) returned true }

// No time passes while the player is being asked, or can't see the crossing. The timer isn't kept
// then, so it has no tick waiting for them afterward.
fn respond(edit sitting: Sitting, has_room: Bool, lag: Duration) {
  // On any screen q puts the question up, and nothing else does.
  claim if not (old sitting).is_asking_to_quit {
    ui.is_pressed(:char('q')) called and sitting.is_asking_to_quit == was_pressed('q')
  }

  // Once it's up, y quits. n or Space takes it down, and nothing else does.
  claim if (old sitting).is_asking_to_quit {
    ui.is_pressed(:char('y')) called
      and (ui.quit called) == was_pressed('y')
      and sitting.is_asking_to_quit != (was_pressed('n') or was_pressed(' '))
      and (was_pressed('n')
        or (ui.is_pressed(:char('n')) called and ui.is_pressed(:char(' ')) called))
  }

  if sitting.is_asking_to_quit {
    keyboard.read_answer(edit sitting)
  } else if keyboard.wants_to_quit() {
    sitting.ask_to_quit()
  } else if has_room {
    timers.run_station_clock(edit sitting, lag)
    keyboard.read_page_keys(edit sitting)
  }
}
