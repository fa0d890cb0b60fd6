import codec
import random
import ./helpers/samples { monday, play_until, random_action }

test "putting the game down changes nothing, at any point of any week" (seed: u64) {
  set_time_limit(120s)
  var kept = Game.new(Shift { seed, weekday: :thursday }, :playing, Progress.new())
  var rng = random.new(seed)
  while kept.shift.seed == seed {
    if kept.day.is_over() { kept.go_on() } else { kept.act(random_action(edit rng)) }
    if not kept.day.is_over() and rng.chance(0.3) { kept.take_back() }
    play_until(edit kept, kept.day.now + rng.below(400))
    expect decode(encode(kept)) == Game { ..kept, phase: :paused }
  }
}

test "a game that was left in the help comes back in the help" {
  game = Game.new(monday, :help, Progress.new())
  expect decode(encode(game)) == game
}

test "a logbook is refused if any byte is changed, or it's cut short anywhere or added to" {
  contents = encode(Game.new(monday, :help, Progress.new()))
  for at, byte in contents {
    var changed = copy contents
    changed[at] = byte ^ (1 << (at % 8))
    for spoiled in [changed[..], contents[..at]] {
      if at < title.size {
        expect decode(spoiled) fails :not_a_logbook
      } else {
        expect decode(spoiled) fails :damaged
      }
    }
  }

  expect decode(contents + ['\n']) fails :damaged
}

// The first release with a logbook wrote this at 08:15. A head of lettuce had fed Doris since
// 08:12, and a second had just been refused.
const first_release_logbook: List<Text> = [
  "VG9ydG9pc2UgQ3Jvc3NpbmcgbG9nYm9vawqF3Rf5TbLFRsfsy2LCNbkAwHwfGDwAhEaydrjYx1XjGDyh",
  "BkwKvGfBbSFzRocq+oXfMN1l+WldiNjGRURvcmlzwOHL4MBdIwEBAAgAwa1CAKMGcgc8FEo2X0cJXUay",
  "wKHt4ABgABg8wKHthFA7HagAvMfRwC4DwPqyGDA5fgcAoQRQO8qb1d8E+8AuA+AAGGQBGDzAoe3gAGAA",
  "GDyCCFePpAdEbgAAAILp7E/0B8DDW4ObQ5yQtpKBO7ZlYGBgYGAAgfTfYBsZ9p0=",
]

fn first_release_game() -> Game {
  decode(codec.from_base64(first_release_logbook.join("")) else panic("it's not base64"))
}

test "a logbook that the first release wrote still opens" {
  game = first_release_game()
  expect game.shift == monday and game.day.now == 60 and game.day.tortoises[0].visit.name == "Doris"
  expect game.day.lettuce.heads_left == 7 and game.day.lettuce.ticks_left == [110, 0, 0, 0]
  expect game.refusal() == :no_lettuce(0, :already_there)
}

test "a game from the first release has nothing to take back, so its lettuce stays spent" {
  var game = first_release_game()
  game.take_back()
  expect game.refusal() == :nothing_to_take_back and game.day == first_release_game().day
}
