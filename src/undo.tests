// Taking a control back with u.
import random
import server/scenarios
import ./clock
import ./game { Game }
import ./helpers/machine { GameProcess, on_a_machine }
import ./helpers/player { new_week }
import ./helpers/samples { monday, play_until, random_action, tick_at }
import ./helpers/screens { expect_shown, squeezed }
import ./schedule { Shift }

const too_late = "It's too late to take that lettuce back."
const nothing_to_take_back = "There's nothing to take back."

test "u is offered in the help, and in the whole line of keys, running or paused" {
  var player = new_week()
  expect player.screen().lines()[23]
    == "1 2 3 gates  a s d signals  z x c v lettuce  u undo  Space pause  ? help  q quit"
  expect player.press(" ").lines()[23].contains("u to undo")
  expect_shown(squeezed(player.press("?")), ["u Undo Takes back your last control.", "walking"])
}

test "u shuts a gate that was opened by a slip, and saves the day's score" {
  var player = new_week()
  expect player.press("2u").contains("[2] gate SHUT")
  expect_shown(squeezed(player.play_day("")), [
    "lost by trains 0 ",
    "who gave up 30 ",
    "This try's score 450\n",
  ])
  expect squeezed(player.play_day("r2")).contains("This try's score 2255¼\n")
}

test "u goes back one step only" {
  var player = new_week()
  expect_shown(player.press(" 13u"), ["[1] gate OPEN", "[3] gate SHUT"])
  expect_shown(player.press("u"), ["[1] gate OPEN", "[3] gate SHUT", nothing_to_take_back])
  expect player.press("1").contains("[1] gate SHUT")
  shown = player.press("u")
  expect shown.contains("[1] gate OPEN") and not shown.contains(nothing_to_take_back)
}

test "u gives a signal the color that it showed before" {
  var player = new_week()
  expect player.press(" ssu").contains("[s] signal ● YELLOW")
  expect player.press("ssu").contains("[s] signal ● RED")
}

test "u passes over a refused control, and takes lettuce back until its 30 minutes are over" {
  (time, basket, is_too_late) = each(("08:29", "Lettuce 8", false), ("08:30", "Lettuce 7", true))
  var player = new_week()
  expect player.press("axx").contains("There's still lettuce there.")
  play_until(edit player.sitting.game, tick_at(time))
  shown = player.press("u")
  expect_shown(shown, [basket, "[a] signal ● YELLOW"])
  expect shown.contains(too_late) == is_too_late and not shown.contains("@@@@")
}

test "lettuce can be taken back from waiting tortoises only before they've had any" {
  var player = new_week()
  play_until(edit player.sitting.game, tick_at("08:20"))
  waiting = copy player.sitting.game.day
  expect waiting.tortoises.count(walker => walker.place == :at(15)) == 2
  expect player.press(" vu").contains("Lettuce 8") and player.sitting.game.day == waiting
  _ = player.press("v ")
  play_until(edit player.sitting.game, tick_at("08:21"))
  expect_shown(player.press("u"), [too_late, "@@@@", "Lettuce 7"])
}

test "lettuce that has lured a basking tortoise can't be taken back" {
  var player = new_week()
  _ = player.press("123")
  play_until(edit player.sitting.game, tick_at("08:32"))
  expect player.sitting.game.day.tortoises.any(walker => walker.track() == 0 and walker.basking > 0)
  _ = player.press("z")
  play_until(edit player.sitting.game, tick_at("08:33"))
  expect_shown(player.press("u"), [too_late, "Lettuce 7"])
}

test "u shuts a gate long afterward, but doesn't call off the emergency stop for it" {
  var player = new_week()
  _ = player.press("2")
  play_until(edit player.sitting.game, tick_at("09:17"))
  stopping = "The local train on track 2 is making an emergency stop!"
  expect player.screen().contains(stopping)
  expect_shown(player.press("u"), ["[2] gate SHUT", stopping])
  expect player.wait(20).contains("The local train on track 2 is recharging its brakes.")
  play_until(edit player.sitting.game, tick_at("18:00"))
  expect_shown(squeezed(player.screen()), ["lost by trains 11 ", "This try's score 461\n"])
}

test "u does nothing in the help, the question or the report, and a new try has nothing for it" {
  var player = new_week()
  _ = player.press("d")
  expect player.press("?u ").contains("[d] signal ● YELLOW")
  expect player.press("qun").contains("[d] signal ● YELLOW")
  expect player.press("u").contains("[d] signal ● GREEN")
  ending = player.play_day("d")
  at_nightfall = copy player.sitting
  expect player.press("u") == ending and player.sitting == at_nightfall
  expect_shown(player.press("ru"), ["Monday 08:00", nothing_to_take_back])
}

test "taking back at once leaves the crossing as it was, at any point of any day" (shift: Shift) {
  set_time_limit(120s)
  var game = Game.new(shift, :playing), rng = random.new(shift.seed)
  while not game.day.is_over() {
    var slipped = copy game
    slipped.act(random_action(edit rng))
    if slipped.refusal() is none {
      slipped.take_back()
      expect slipped.day == game.day and slipped.refusal() is none
    }

    game.act(random_action(edit rng))
    play_until(edit game, game.day.now + rng.below(80))
  }
}

// The same day goes on beside it without the head. While it's still there, the head has done good
// exactly if the tortoises have fared differently at some tick.
test "a head can be taken back until it makes a difference to a tortoise, or runs out" (
  shift: Shift,
) {
  set_time_limit(120s)
  var game = Game.new(shift, :playing), rng = random.new(shift.seed)
  while not game.day.is_over() {
    var fed = copy game, has_done_good = false
    fed.act(:lettuce(rng.below(4)))
    if fed.refusal() is none {
      for age in 1..=min(120, clock.nightfall - game.day.now) {
        game.tick()
        fed.tick()
        if fed.day.tortoises != game.day.tortoises { has_done_good = true }
        var regretful = copy fed
        regretful.take_back()
        if has_done_good or age == 120 {
          expect regretful.day == fed.day and regretful.refusal() == :lettuce_spent
          break
        }

        expect regretful.day == game.day
      }
    }

    game.act(random_action(edit rng))
    play_until(edit game, game.day.now + rng.below(40))
  }
}

test "a keeper who tries to take back every head gets the good of only eight" {
  var game = Game.new(monday, :playing), heads_spent = 0, heads_returned = 0
  while not game.day.is_over() {
    game.act(:lettuce(game.day.now / 10 % 4))
    is_dropped = game.refusal() is none
    play_until(edit game, game.day.now + 10)
    if not is_dropped { continue }
    game.take_back()
    if game.refusal() is none { heads_returned += 1 } else { heads_spent += 1 }
    expect game.day.lettuce.heads_left == 8 - heads_spent
  }

  expect heads_spent == 8 and heads_returned > 8
}

test "u works after coming back, and lettuce that was spent stays spent" with scenarios {
  on_a_machine(() => {
    (key, outcome) = each(("x", "Lettuce 8"), ("v", "It's too late to take that lettuce back."))
    var game = GameProcess.new("--seed 7")
    _ = game.press(" ", "08:20")
    _ = game.press(key, "08:21")
    game.quit()
    game = GameProcess.new()
    expect game.press("", "PAUSED").contains("Lettuce 7")
    _ = game.press("u", outcome)
  })
}
