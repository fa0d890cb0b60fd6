// Which game the command line asks for, given the one that was put down.
import ./game { Game }
import ./progress { Progress }
import ./records { Records }
import ./schedule { Shift }
import ./sitting { Sitting }

// `drawn_seed` is for a week that has to be started without a seed from the player.
pub data Request { seed: u64?, is_new: Bool, drawn_seed: u64 }

pub data OtherWeekUnderWay { seed: u64 }

pub fn choose_game(saved: Game?, request: Request) -> Sitting {
  claim fails
    == (saved is some(left)
      and left.is_week_under_way()
      and not request.is_new
      and request.seed is some(seed)
      and seed != left.shift.seed)

  // Only --new drops a week that's under way, and nothing drops a record.
  claim if succeeds and saved is some(left) {
    result.game.finished_weeks() == left.finished_weeks()
      and if not request.is_new and (request.seed is none or left.is_week_under_way()) {
        result == Sitting.resume(left)
      }
  }

  if saved is some(left) and not request.is_new {
    seed = request.seed else return Sitting.resume(left)
    if left.is_week_under_way() {
      if seed != left.shift.seed { fail OtherWeekUnderWay { seed: left.shift.seed } }
      return Sitting.resume(left)
    }
  }

  monday = Shift { seed: request.seed else request.drawn_seed, weekday: :monday }
  progress = Progress.new(saved?.progress?.records else Records.new())
  Sitting.begin(Game.new(monday, :help, progress))
}
