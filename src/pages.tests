import colors { ColorSupport }
import random
import ./game { Phase }
import ./helpers/player { Player, friday_game, new_week, small_game }
import ./helpers/samples { play_until, random_action }
import ./helpers/screens { invisible_text, squeezed }

test "the header counts tortoises and lost minutes as they happen" {
  var player = small_game()
  _ = player.press("123")
  expect player.wait(210).contains("Across 1   Gave up 0   Lost 2½ min")
}

test "the help says whether the game is saved" {
  var player = new_week(), learner = friday_game()
  expect player.press("?").contains("The logbook saves on the hour")
  expect learner.screen().contains("nothing is saved")
}

test "every frame of a day can be drawn, and no news is cut off, whatever is pressed" {
  set_time_limit(120s)
  var player = Player.new(Game.new(Shift { seed: 3, weekday: :friday }, :playing))
  var rng = random.new(each(1, 2))
  while not player.sitting.game.day.is_over() {
    at = rng.below(100)
    if at < 11 { _ = player.press("123asdzxcvu"[at..at + 1]) }
    _ = player.wait(1)
    expect news.latest(player.sitting.game).text.char_count() < columns
  }

  expect player.screen().contains("REPORT FOR FRIDAY")
}

fn expect_all_visible(sitting: Sitting) {
  var asking = copy sitting
  asking.ask_to_quit()
  for frame in [draw(sitting), draw(asking)] {
    for support in [ColorSupport.ansi16, :ansi256] { expect invisible_text(frame, support) == [] }
  }
}

test "all that's drawn stands out from its background, in 16 colors or 256" (shift: Shift) {
  set_time_limit(120s)
  var game = Game.new(shift), rng = random.new(shift.seed)
  for phase in [Phase.help, :paused, :playing] {
    game.phase = phase
    expect_all_visible(Sitting.begin(game))
  }

  while not game.day.is_over() {
    game.act(random_action(edit rng))
    play_until(edit game, game.day.now + 60)
    expect_all_visible(Sitting.begin(game))
  }
}

fn Player.expect_room_for_not_saved(self) {
  var other = copy self
  saved = other.screen()
  other.sitting.note_save(has_failed: true)
  unsaved = other.screen()
  expect unsaved.contains("Not saved")
  expect squeezed(unsaved.replace("Not saved", "")) == squeezed(saved)
  expect_all_visible(other.sitting)
}

test "Not saved hides nothing, on any page or beside the longest header" {
  wednesday = Shift { seed: 7, weekday: :wednesday }
  var player = Player.new(Game.new(wednesday, :help, Progress.new()))
  player.expect_room_for_not_saved()

  // Every train is held all day. The morning's tortoises give up, and the afternoon's get across.
  _ = player.press(" aassdd")
  play_until(edit player.sitting.game, clock.nightfall / 2)
  _ = player.press("123")
  play_until(edit player.sitting.game, clock.nightfall - 1)
  player.expect_room_for_not_saved()
  _ = player.wait(1)
  player.expect_room_for_not_saved()
  for _ in 0..2 { _ = player.play_day("\r") }
  _ = player.press("\r")
  player.expect_room_for_not_saved()
  player.session.resize((60, 20))
  player.expect_room_for_not_saved()
}
