import colors { ColorSupport }
import random
import ./app { Phase }
import ./helpers/player { Player, friday_game, new_week, small_game }
import ./helpers/samples { play_until, random_action }
import ./helpers/screens { invisible_text, question, squeezed }
import ./logbook { Logbook }
import ./schedule

test "the clock runs" {
  var player = small_game()
  expect player.wait(8).contains("08:02")
}

test "the header counts tortoises and lost minutes as they happen" {
  var player = small_game()
  _ = player.press("123")
  expect player.wait(210).contains("Across 1   Gave up 0   Lost 2½ min")
}

test "the game waits while the window is too small, and is centered in a large one" {
  var player = small_game()
  player.session.resize(each((79, 24), (80, 23)))
  expect player.wait(20).contains("needs 80 columns") and player.app.day.now == 0
  player.session.resize((100, 30))
  expect player.wait(4).lines()[3].starts_with("           Monday 08:01")
}

test "a window of any size can be drawn" (width: u8, height: u8) {
  var player = small_game()
  player.session.resize((Int(width), Int(height)))
  expect player.wait(1).contains("[1] gate") == (width >= 80 and height >= 24)
}

test "every frame of a day can be drawn, and no news is cut off, whatever is pressed" {
  set_time_limit(120s)
  var player = Player.new(App.new(schedule.Shift { seed: 3, weekday: :friday }, :playing))
  var rng = random.new(each(1, 2))
  while not player.app.day.is_over() {
    at = rng.below(100)
    if at < 11 { _ = player.press("123asdzxcvu"[at..at + 1]) }
    _ = player.wait(1)
    expect news.latest(player.app).text.char_count() < columns
  }

  expect player.screen().contains("REPORT FOR FRIDAY")
}

fn expect_all_visible(app: App) {
  for is_asking_to_quit in [false, true] {
    frame = draw(App { ..app, is_asking_to_quit })
    for support in [ColorSupport.ansi16, :ansi256] { expect invisible_text(frame, support) == [] }
  }
}

test "all that's drawn stands out from its background, in 16 colors or 256" (
  shift: schedule.Shift,
) {
  set_time_limit(120s)
  var app = App.new(shift), rng = random.new(shift.seed)
  for phase in [Phase.help, :paused, :playing] {
    app.phase = phase
    expect_all_visible(app)
  }

  while not app.day.is_over() {
    app.act(random_action(edit rng))
    play_until(edit app, app.day.now + 60)
    expect_all_visible(app)
  }
}

fn Player.expect_room_for_not_saved(self) {
  var other = copy self
  saved = other.screen()
  other.app.is_unsaved = true
  unsaved = other.screen()
  expect unsaved.contains("Not saved")
  expect squeezed(unsaved.replace("Not saved", "")) == squeezed(saved)
  expect_all_visible(other.app)
}

test "Not saved hides nothing, on any page or beside the longest header" {
  wednesday = schedule.Shift { seed: 7, weekday: :wednesday }
  var player = Player.new(App.new(wednesday, :help, Logbook.new()))
  player.expect_room_for_not_saved()

  // Every train is held all day. The morning's tortoises give up, and the afternoon's get across.
  _ = player.press(" aassdd")
  play_until(edit player.app, clock.nightfall / 2)
  _ = player.press("123")
  play_until(edit player.app, clock.nightfall - 1)
  player.expect_room_for_not_saved()
  _ = player.wait(1)
  player.expect_room_for_not_saved()
  for _ in 0..2 { _ = player.play_day("\r") }
  _ = player.press("\r")
  player.expect_room_for_not_saved()
  player.session.resize((60, 20))
  player.expect_room_for_not_saved()
}

test "Not saved doesn't crowd the question out of a tiny window" {
  var player = new_week()
  player.app.is_unsaved = true
  player.session.resize((40, 2))
  expect player.press("q").words().list().join(" ").starts_with(squeezed(question))
}

test "the help says whether the game is saved" {
  var player = new_week(), learner = friday_game()
  expect player.press("?").contains("The logbook saves on the hour")
  expect learner.screen().contains("nothing is saved")
}
