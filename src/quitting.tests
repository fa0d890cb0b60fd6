// The question that q asks, and its answers.
import ./clock
import ./game { Game, Phase }
import ./helpers/player { Player, friday_game, game_at_dusk, small_game }
import ./helpers/samples { friday, play_until }
import ./helpers/screens { expect_shown, question }

test "a q that slips in a pause only asks, and n goes back to the pause" {
  var player = friday_game()
  _ = player.press(" ")
  _ = player.wait(8)
  paused = player.press(" 1")
  asking = player.press("q")
  expect asking.lines()[23].trim() == question and asking.contains("[1] gate OPEN")
  _ = player.press("n")
  expect player.wait(20) == paused and not player.session.has_quit()
  expect paused.contains("PAUSED") and paused.contains("08:02") and paused.contains("[1] gate OPEN")
}

test "no number of qs quits, and the clock runs on from the first with no ticks made up" {
  var player = friday_game()
  _ = player.press(" ")
  _ = player.wait(8)
  asking = player.press("q".repeat(20))
  expect asking.contains(question) and asking.contains("08:02") and not player.session.has_quit()

  // The ten seconds pass with the screen drawn at every tick, or not at all.
  if each(true, false) { expect player.wait(100) == asking } else { player.session.advance(10s) }
  expect not player.press(" ").contains(question) and player.sitting.game.day.now == 8
  expect player.wait(4).contains("08:03") and player.sitting.game.day.now == 12
}

test "the other keys do nothing while the question is up" {
  var player = friday_game()
  running = player.press(" ")
  expect player.press("q2sz?\rrn") == running
  expect_shown(running, ["[2] gate SHUT", "[s] signal ● GREEN", "Lettuce 8"])
  expect player.wait(4).contains("08:01")
}

test "at the opening help, y quits only in answer to the question, and Space only takes that down" {
  var player = friday_game()
  opening = player.screen()
  expect player.press("yn") == opening and not player.session.has_quit()
  expect player.press("q").contains(question)
  expect player.press(" ") == opening
  _ = player.press("qy")
  expect player.session.has_quit()
}

test "a q just as night falls doesn't lose the report" {
  var player = Player.new(Game.new(friday, :playing))
  play_until(edit player.sitting.game, clock.nightfall - 1)
  ending = player.wait(1)
  asking = player.press("q")
  expect_shown(asking, [
    question,
    "★",
    "Minutes lost by trains",
    "Safely across",
    "--day friday --seed 7",
  ])

  expect player.press("\rr") == asking
  expect player.press("n") == ending
  expect player.press("r").contains("Friday 08:00")
}

test "the question takes the place of a small window's message, and outlasts a resize" {
  var player = friday_game()
  _ = player.press(" ")
  player.session.resize((60, 20))
  expect player.press("q").trim() == question
  player.session.resize((80, 24))
  shown = player.wait(20)
  expect shown.contains(question)
    and shown.contains("Friday 08:00")
    and player.sitting.game.day.now == 0
  _ = player.press("n")
  expect player.wait(4).contains("Friday 08:01")
}

test "the question can be answered while the window is too small" {
  var player = small_game()
  player.session.resize((40, 10))
  message = player.screen()
  expect player.press("q").words().list() == question.words().list()
  expect player.press(each("n", " ")) == message and not player.session.has_quit()
  _ = player.press("qy")
  expect player.session.has_quit()
}

test "on every page, the question takes the place of the line that offers the keys, and no other" {
  (phase, ticks, offer) = each(
    (Phase.help, 0, "Space to play"),
    (Phase.playing, 0, "1 2 3 gates"),
    (Phase.paused, 0, "PAUSED"),
    (Phase.playing, 1, "Enter for Tuesday"),
  )

  var player = game_at_dusk()
  player.sitting.game.phase = phase
  offering = player.wait(ticks).lines().map(text => "{text}")
  asking = player.press("q").lines().map(text => "{text}")
  expect offering.count(text => text.contains(offer)) == 1 and asking.size == offering.size
  for row, text in offering {
    if text.contains(offer) {
      expect asking[row].trim() == question
    } else {
      expect asking[row] == text
    }
  }
}
