import ./game { Game }
import ./helpers/player { Player }
import ./helpers/samples { monday, play_until, tick_at }

test "the first day goes as README.md says" {
  var player = Player.new(Game.new(monday))
  expect player.screen().contains("Space to play")
  _ = player.press(" 123")
  for (time, text, typed) in [
    ("08:20", "Track 3 ┃{"·".repeat(19)}Express", "3"),
    ("08:32", "Gladys is basking on track 1. Lettuce would help: [z]", "z"),
    ("08:40", "[3] gate LOCKED", ""),
    ("08:40", "1 tortoise is hiding on the tracks.", ""),
    ("08:50", "[3] gate SHUT", "3"),
    ("08:58", "Track 2 ┃{"·".repeat(20)}Local", "2s"),
    ("09:20", "Across 2   Gave up 0   Lost 1¼ min", ""),
  ] {
    play_until(edit player.sitting.game, tick_at(time))
    expect player.screen().contains(text)
    _ = player.press(typed)
  }
}
