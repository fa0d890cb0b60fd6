// One run of the program: the game, and what's known only until the player leaves.
//
// This decides when a save falls due. main makes those saves, and one more as the sitting ends.
import ./clock
import ./game { Game }

// A second, so that a key that was meant for Friday's report can't skip the week's.
const report_wait_ticks = 10

pub type Sitting {
  // This is the only part that's saved.
  pub game: Game,
  // This isn't a phase, so that a player who stays is back in the one that they were in.
  pub readonly is_asking_to_quit: Bool = false,
  pub readonly is_save_due: Bool = false,
  pub readonly has_save_failed: Bool = false,
  // How many ticks of the timer the week's report has still to be shown before it can be left.
  pub readonly report_wait: Size = 0,
}

// A new game begins at 08:00, which is one of the hours for a save.
pub fn Sitting.begin(take game: Game) -> Sitting { Sitting { game, is_save_due: true } }

// Goes on with a game that's in the logbook.
pub fn Sitting.resume(take game: Game) -> Sitting {
  claim result.game == game and result.report_wait == 0
  claim not (result.is_asking_to_quit or result.is_save_due or result.has_save_failed)

  Sitting { game }
}

pub fn Sitting.tick(edit self) {
  claim never panics
  claim Game.tick.calls.size == 1
  claim self == Sitting { ..old self, game: @game, is_save_due: @is_save_due }

  spec is_running = (old @game).phase is :playing and (old @game).day.now < 2400
  claim @is_save_due == (old @is_save_due or (is_running and @game.day.now % 240 == 0))

  before = @game.day.now
  @game.tick()
  if @game.day.now > before and @game.day.now % clock.ticks_per_hour == 0 { @is_save_due = true }
}

pub fn Sitting.play_or_pause(edit self) {
  claim self == Sitting { ..old self, game: @game, is_save_due: @is_save_due }

  // A game that's killed in its first hour should come back to the day, and not to the help.
  if @game.phase is :help and @game.day.now == 0 { @is_save_due = true }
  @game.play_or_pause()
}

// This begins a day or finishes the week, and either is saved.
pub fn Sitting.go_on(edit self) {
  claim if @game.is_week_finished() { @report_wait == 10 }

  @game.go_on()
  @is_save_due = true
  if @game.is_week_finished() { @report_wait = report_wait_ticks }
}

pub fn Sitting.try_again(edit self) {
  @game.try_again()
  @is_save_due = true
}

// Suspending or resuming can block for good on a frozen terminal.
pub fn Sitting.prepare_to_suspend(edit self) { @is_save_due = true }

// A save that failed isn't tried again until the next is due.
pub fn Sitting.note_save(edit self, has_failed: Bool) {
  (@is_save_due, @has_save_failed) = (false, has_failed)
}

pub fn Sitting.ask_to_quit(edit self) { @is_asking_to_quit = true }

pub fn Sitting.stay(edit self) { @is_asking_to_quit = false }

pub fn Sitting.shorten_report_wait(edit self) {
  require @report_wait > 0

  @report_wait -= 1
}
