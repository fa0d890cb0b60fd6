// tortoise-crossing [--seed N] [--new] [--logbook FILE]
// tortoise-crossing --day DAY [--seed N]
//
// Runs the game on the terminal until the player quits.
import cli
import io
import screen_io { ScreenIo }
import settings
import terminal
import extra/term_ui as ui
import ./display { Display }
import ./game { Game }
import ./logbook_file { LogbookFile }
import ./saved_game
import ./schedule { Shift, Weekday }
import ./sitting { Sitting }
import ./start
import ./view

claim never uses files except [logbook_file.open, LogbookFile.save]

// Work the gates and signals where tortoises cross a railroad.
data Options {
  seed: u64?,          // the same seed gives the same trains and tortoises
  new: Bool,           // drop any week that's under way, and keep the records
  logbook: cli.File?,  // where the game is saved, in place of ~/.tortoise-crossing
  day: Weekday?,       // practice from this day on, with no week and no logbook
} where not new or day is none, "--day is for practice, so it can't be used with --new"

Options is cli.Cli { day as "--day", logbook as "--logbook FILE" }

// A seed that's chosen for the player is short enough to type again.
const random_seeds = 1_000_000

// How long the program has to finish after a signal such as SIGTERM.
const time_to_stop = 5s

// The key goes on to the library, which suspends the program.
fn ask_for_save_at_ctrl_z(edit sitting: Sitting) {
  ui.intercept_keys(event => {
    if event is :key(:char('z'), :ctrl) { sitting.prepare_to_suspend() }
    false
  })
}

// The view runs again after every key or tick, so this is called before there can be another.
fn save_if_due(file: LogbookFile, edit sitting: Sitting) {
  if not sitting.is_save_due { return }
  file.save(sitting.game) catch _ { return sitting.note_save(has_failed: true) }
  sitting.note_save(has_failed: false)
}

// Takes over the terminal, runs the view until it ends, and then puts the terminal back. Returns
// the exit status. In practice there's no file to save in.
fn play(take sitting: Sitting, save_file: LogbookFile?) -> u8 {
  var save_failure: io.Error? = none
  (ending, received) = terminal.full_screen(time_to_stop, screen => with ScreenIo = screen.io() {
    how = with ScreenIo = Display { screen } {
      ui.run(edit sitting, (edit draft, edit provider) => with ui.View = edit provider {
        ask_for_save_at_ctrl_z(edit draft)
        if save_file is some(file) { save_if_due(file, edit draft) }
        view.show(edit draft, display.lag())
      })
    }

    // A signal cancels this task, and only a cleanup can save after that.
    if save_file is some(file) {
      as_cleanup(() => file.save(sitting.game)) catch e { save_failure = e }
    }

    display.flush()
    how
  }) catch e {
    return io.report(1, "tortoise-crossing: can't use the terminal: {e}")
  }

  if save_failure is some(e) { Log.line("tortoise-crossing: couldn't save the logbook {e}") }

  // If a signal stopped the program, it exits by that signal once main has returned.
  if received is some(signal) { Signals.exit_with_signal(signal) }
  match ending {
    :quit => if save_failure is none { 0 } else { 1 }
    :interrupted => 130  // as a shell reports Ctrl-C
  }
}

fn refuse(name: Str, reason: LogLine) -> u8 {
  io.report(1, "tortoise-crossing: can't use the logbook {name}: {reason}")
}

fn main() -> u8 {
  options = cli.read<Options>("tortoise-crossing") catch e { return cli.report(e) }
  drawn_seed = u64(Random.below(random_seeds))
  if options.day is some(weekday) {
    practice = Game.new(Shift { seed: options.seed else drawn_seed, weekday })
    return play(Sitting.begin(practice), none)
  }

  path = options.logbook?.path()
    else settings.path("HOME/.tortoise-crossing")
    else return refuse(".tortoise-crossing", "there's no home folder, so give --logbook FILE")
  (file, saved) = logbook_file.open(path) catch e {
    return refuse(path.display(), match e {
      io.Error { reason: :busy, .. } => "it's in use by another game"
      io.Error(failure) => return io.report(1, "tortoise-crossing: can't use the logbook {failure}")
      saved_game.Flaw(:not_a_logbook) => "it's not a logbook"
      saved_game.Flaw(:damaged) => "it's damaged"
    })
  }

  request = start.Request { seed: options.seed, is_new: options.new, drawn_seed }
  sitting = start.choose_game(saved, request) catch other {
    return io.report(
      2,
      "tortoise-crossing: a week on seed {other.seed} is under way. Leave out --seed to go on with it, or add --new to drop it.",
    )
  }

  play(sitting, file)
}
