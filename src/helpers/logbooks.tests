// Logbooks for a test to start from, and ways to read and change the one on its disk.
import io
import ../clock
import ../game { Game }
import ../progress { Progress }
import ../saved_game
import ../schedule { Shift }
import ./samples { play_until }

// A week with no controls, a tick before night falls on this many days.
fn idle_week(seed: u64, days: Int) -> Game {
  var game = Game.new(Shift { seed, weekday: :monday }, :playing, Progress.new())
  for _ in 1..days {
    play_until(edit game, clock.nightfall)
    game.go_on()
  }

  play_until(edit game, clock.nightfall - 1)
  game
}

pub fn logbook_at_dusk(days: Int) -> List<u8> { saved_game.encode(idle_week(7, days)) }

pub fn logbook_at_weeks_report(seed: u64) -> List<u8> {
  var game = idle_week(seed, 5)
  play_until(edit game, clock.nightfall)
  game.go_on()
  saved_game.encode(game)
}

// The game in the file "book", which is where the tests keep their logbook.
pub fn saved() -> Game { saved_game.decode(io.read("book")) }

// Changes a file's contents as cp does, and leaves it the same file.
pub fn overwrite_in_place(path: Path, contents: [u8]) {
  file = io.open_to_write(path)
  file.resize(0)
  file.write_at(0, contents)
}
