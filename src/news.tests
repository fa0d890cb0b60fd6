import random
import ./helpers/player { new_week }
import ./helpers/samples { crossing_with, play_until, playing, random_action, tick_at, visit }
import ./schedule { Shift }
import ./tortoise { Visit }

fn Game.news_at(edit self, until: Int) -> Text {
  play_until(edit self, until)
  latest(self).text
}

test "a refused gate is explained, until it would open" {
  var game = playing(crossing_with([(1, :express, 100)], []))
  play_until(edit game, 120)
  game.act(:gate(1))
  expect game.news_at(127) == "Gate 2 won't open: it's too late for the train to stop."
  expect game.news_at(128).starts_with("Open a gate")
}

test "a refused head of lettuce is explained, until the last one is gone" {
  var game = playing(crossing_with([], []))
  game.act(:lettuce(1))
  play_until(edit game, 118)
  game.act(:lettuce(1))
  expect game.news_at(119) == "There's still lettuce there."
  expect game.news_at(120).starts_with("Open a gate")
}

test "an empty basket is the reason for a refusal only once the lettuce that's there has gone" {
  var player = new_week()
  _ = player.press("zxcv")
  play_until(edit player.sitting.game, tick_at("08:30"))
  expect player.press("zxcv").lines()[0].contains("Lettuce 0")
  play_until(edit player.sitting.game, tick_at("08:59"))
  expect player.press("z").contains("There's still lettuce there.")
  play_until(edit player.sitting.game, tick_at("09:00"))
  expect player.press("z").contains("There's no lettuce left today.")
}

test "a refusal to take back shows for 25 ticks, or until the next control" {
  (is_spent, text) = each(
    (true, "It's too late to take that lettuce back."),
    (false, "There's nothing to take back."),
  )

  var game = playing(crossing_with([], []))
  if is_spent { game.act(:lettuce(1)) }
  play_until(edit game, 120)
  game.take_back()
  expect game.news_at(144) == text and game.news_at(145).starts_with("Open a gate")
  game.take_back()
  expect game.news_at(145) == text
  game.act(:signal(0))
  expect game.news_at(145).starts_with("Open a gate")
}

test "taking back doesn't reopen a gate in front of a train that can't stop, until it has passed" {
  var game = playing(crossing_with([(1, :express, 100)], []))
  for _ in 0..2 { game.act(:gate(1)) }
  play_until(edit game, 120)
  locked = copy game.day
  game.take_back()
  expect game.day == locked
  expect game.news_at(127) == "Gate 2 won't open: it's too late for the train to stop."
  expect game.news_at(128).starts_with("Open a gate")
  game.take_back()
  expect game.day.lines[1].is_gate_open
}

test "the news follows a train through an emergency stop" {
  var game = playing(crossing_with([(0, :local, 100)], []))
  game.act(:gate(0))
  expect game.news_at(95) == "The local train on track 1 is making an emergency stop!"
  expect game.news_at(115).ends_with("is waiting for you to shut the gate: [1]")
  game.act(:gate(0))
  expect game.news_at(116).ends_with("is recharging its brakes.")
  for _ in 0..2 { game.act(:signal(0)) }
  expect game.news_at(200).ends_with("is waiting at your red signal: [a]")
}

test "a train that stopped gently isn't said to be recharging when its signal turns green" {
  var game = playing(crossing_with([(0, :local, 100)], []))
  for _ in 0..2 { game.act(:signal(0)) }
  expect game.news_at(200).ends_with("is waiting at your red signal: [a]")
  game.act(:signal(0))
  expect game.news_at(200).starts_with("Open a gate")
}

test "the news counts those who are hiding on the tracks, and says when a train waits for one" {
  var player = new_week()
  _ = player.press("123")
  play_until(edit player.sitting.game, tick_at("08:20"))
  _ = player.press("3")
  play_until(edit player.sitting.game, tick_at("09:14"))
  hiding = "3 tortoises are hiding on the tracks. Trains on yellow are less alarming."
  expect player.screen().contains(hiding)
  _ = player.press("2")
  play_until(edit player.sitting.game, tick_at("09:20"))
  expect player.screen().contains("The local train on track 2 is waiting for a tortoise.")
}

test "the news says which lettuce a basker needs, even once it has stopped a train" {
  var game =
    playing(crossing_with([(2, :local, 80)], [Visit { ..visit(1, heading: :north), basks_at: 12 }]))
  game.act(:gate(2))
  expect game.news_at(50) == "Doris is basking on track 3. Lettuce would help: [c]"
  game.act(:gate(2))
  expect game.news_at(110) == "Doris is basking on track 3. Lettuce would help: [c]"
}

test "the news warns before a tortoise gives up, and says when it has" {
  var game = playing(crossing_with([], [visit(1)]))
  expect game.news_at(250) == "Doris is about to give up. Lettuce would help: [z]"
  expect game.news_at(290) == "Doris gave up waiting and went home."
  expect game.news_at(330).starts_with("Open a gate")
}

test "the news doesn't ask for lettuce that would wilt while its tortoise hides" {
  var game = playing(crossing_with([(0, :express, 260), (1, :express, 320)], [visit(1)]))
  shown = game.news_at(250)
  game.act(:lettuce(0))
  play_until(edit game, 370)
  expect not game.day.lettuce.is_on(0) and game.day.tortoises[0].mood() is :fed_up
  expect shown == "Doris is about to give up. Lettuce goes unnoticed inside a shell."
}

test "the news doesn't ask for lettuce that has just been dropped" {
  var game = playing(crossing_with([], [visit(1)]))
  play_until(edit game, 250)
  game.act(:lettuce(0))
  expect game.news_at(250) == "Doris is about to give up. Lettuce is already there."
}

test "a tortoise who is walking through open gates isn't said to be about to give up" {
  var game = playing(crossing_with([], [visit(1)]))
  play_until(edit game, 250)
  for track in 0..3 { game.act(:gate(track)) }
  for now in 250..400 { expect game.news_at(now).starts_with("Open a gate") }
  expect game.day.tortoises[0].place is :across(_)
}

// This tortoise after the next tick.
fn Game.future_of(self, index: Size) -> Tortoise {
  var later = copy self
  later.tick()
  later.day.tortoises[index]
}

// Tries each lettuce key on a copy of the day. The news has to name the one that makes a difference
// to this tortoise, if there is one, and no other.
fn Game.check_lettuce_advice(self, shown: Str, index: Size) {
  unfed = @future_of(index)

  // The news can't foresee that it's about to go into its shell or come out.
  if (unfed.hiding > 0) != (@day.tortoises[index].hiding > 0) { return }
  for verge, key in keys.lettuce {
    var fed = copy self
    fed.act(:lettuce(verge))
    expect shown.contains("[{key}]") == (fed.future_of(index) != unfed)
  }
}

// Whether it has at most 15 minutes of patience left, and can't get off the grass.
fn is_close_to_leaving(walker: Tortoise, day: Crossing) -> Bool {
  :at(row) = walker.place else return false
  if row % 5 != 0 or walker.visit.age.patience - walker.waited > 60 { return false }
  lane = walker.visit.heading
  not day.lines[(row + lane.step) / 5].is_gate_open
    or day.tortoises.any(
      other => other.place == :at(row + lane.step) and other.visit.heading == lane
    )
}

test "whatever the player does, the news gives sound advice about tortoises" (shift: Shift) {
  set_time_limit(120s)
  var plan = schedule.plan(shift.seed, shift.weekday)
  for index in 0..plan.visits.size { plan.visits[index].name = "Number {index}" }
  var game = playing(Crossing.new(plan)), rng = random.new(shift.seed)
  while game.day.now < 700 {
    game.tick()
    if rng.chance(0.05) { game.act(random_action(edit rng)) }
    shown = latest(game)
    for index, walker in game.day.tortoises {
      if is_close_to_leaving(walker, game.day) { expect shown.tone is not :calm }
      if not shown.text.starts_with("{walker.visit.name} is ") { continue }
      expect shown.text.contains("about to give up") == is_close_to_leaving(walker, game.day)
      game.check_lettuce_advice(shown.text, index)
    }
  }
}
