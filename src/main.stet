// tortoise-crossing [--day DAY] [--seed N]
//
// Runs the game on the terminal until the player quits.
import cli
import io
import screen_io { ScreenIo }
import terminal
import extra/term_ui as ui
import ./app { App }
import ./logbook { Logbook }
import ./schedule { Shift, Weekday }
import ./view

// Work the gates and signals where tortoises cross a railroad.
data Options {
  day: Weekday?,  // practice from this day on, with no logbook; each is busier than the last
  seed: u64?,     // the same seed gives the same trains and tortoises
}

Options is cli.Cli { day as "--day" }

// A seed that's chosen for the player is short enough to type again.
const random_seeds = 1_000_000

// How long the program has to finish after a signal such as SIGTERM.
const time_to_stop = 5s

// Takes over the terminal, runs the view until it ends, and then puts the terminal back.
fn run_on_screen(edit app: App) -> ui.Ending {
  (ending, received) = terminal.full_screen(time_to_stop, screen => with ScreenIo = screen.io() {
    ui.run(edit app, (edit draft, edit provider) => with ui.View = edit provider {
      view.show(edit draft)
    })
  })

  // If a signal stopped the program, it exits by that signal once main has returned.
  if received is some(signal) { Signals.exit_with_signal(signal) }
  ending
}

fn main() -> u8 {
  options = cli.read<Options>("tortoise-crossing") catch e { return cli.report(e) }
  seed = options.seed else u64(Random.below(random_seeds))
  var app = match options.day {
    some(weekday) => App.new(Shift { seed, weekday })
    none => App.new(Shift { seed, weekday: :monday }, :help, Logbook.new())
  }

  ending = run_on_screen(edit app) catch e {
    return io.report(1, "tortoise-crossing: can't use the terminal: {e}")
  }

  match ending {
    :quit => 0
    :interrupted => 130  // as a shell reports Ctrl-C
  }
}
