import ./helpers/player { new_week, small_game }
import ./helpers/screens { question, squeezed }

test "the clock runs" {
  var player = small_game()
  expect player.wait(8).contains("08:02")
}

test "the game waits while the window is too small, and is centered in a large one" {
  var player = small_game()
  player.session.resize(each((79, 24), (80, 23)))
  expect player.wait(20).contains("needs 80 columns") and player.sitting.game.day.now == 0
  player.session.resize((100, 30))
  expect player.wait(4).lines()[3].starts_with("           Monday 08:01")
}

test "a window of any size can be drawn" (width: u8, height: u8) {
  var player = small_game()
  player.session.resize((Int(width), Int(height)))
  expect player.wait(1).contains("[1] gate") == (width >= 80 and height >= 24)
}

test "Not saved doesn't crowd the question out of a tiny window" {
  var player = new_week()
  player.sitting.note_save(has_failed: true)
  player.session.resize((40, 2))
  expect player.press("q").words().list().join(" ").starts_with(squeezed(question))
}
