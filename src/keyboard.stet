// What each key does.
import extra/term_ui as ui
import extra/tui { Key }
import ./game { Action, Game }
import ./keys
import ./sitting { Sitting }

pub fn wants_to_quit() -> Bool { ui.is_pressed(:char('q')) }

// Reads the answer to the question about quitting.
pub fn read_answer(edit sitting: Sitting) {
  if ui.is_pressed(:char('y')) { ui.quit() }
  if ui.is_pressed(:char('n')) or ui.is_pressed(:char(' ')) { sitting.stay() }
}

// Reads the keys of whichever page is shown.
pub fn read_page_keys(edit sitting: Sitting) {
  if sitting.game.day.is_over() {
    read_report_keys(edit sitting)
  } else {
    read_day_keys(edit sitting)
  }
}

fn read_report_keys(edit sitting: Sitting) {
  if sitting.report_wait > 0 { return }
  if ui.is_pressed(:enter) {
    sitting.go_on()
  } else if ui.is_pressed(:char('r')) {
    sitting.try_again()
  }
}

fn read_day_keys(edit sitting: Sitting) {
  if ui.is_pressed(:char(' ')) { sitting.play_or_pause() }
  if ui.is_pressed(:char('?')) { sitting.game.phase = :help }
  if sitting.game.phase is not :help { read_controls(edit sitting.game) }
}

// The keys as README.md gives them.
spec fn action_for(key: Key) -> Action? {
  match key {
    :char('1') => :gate(0)
    :char('2') => :gate(1)
    :char('3') => :gate(2)
    :char('a') => :signal(0)
    :char('s') => :signal(1)
    :char('d') => :signal(2)
    :char('z') => :lettuce(0)
    :char('x') => :lettuce(1)
    :char('c') => :lettuce(2)
    :char('v') => :lettuce(3)
    else => none
  }
}

pub spec fn was_asked_for(action: Action) -> Bool {
  last ui.is_pressed(key) returned true and action_for(key) == some(action)
}

fn read_controls(edit game: Game) {
  // Every control's key is listened for, and each press is acted on once.
  claim Game.act.calls.size + Game.take_back.calls.size
    == ui.is_pressed.calls.count(call => call.result == some(true))
  claim every key in ['1', '2', '3', 'a', 's', 'd', 'z', 'x', 'c', 'v', 'u'] {
    ui.is_pressed(:char(key)) called
  }

  for track, key in keys.gates {
    invariant every asked in keys.gates[..track] { ui.is_pressed(:char(asked)) called }

    if ui.is_pressed(:char(key)) { game.act(:gate(track)) }
  }

  for track, key in keys.signals {
    invariant every asked in keys.signals[..track] { ui.is_pressed(:char(asked)) called }

    if ui.is_pressed(:char(key)) { game.act(:signal(track)) }
  }

  for verge, key in keys.lettuce {
    invariant every asked in keys.lettuce[..verge] { ui.is_pressed(:char(asked)) called }

    if ui.is_pressed(:char(key)) { game.act(:lettuce(verge)) }
  }

  if ui.is_pressed(:char(keys.take_back)) { game.take_back() }
}
