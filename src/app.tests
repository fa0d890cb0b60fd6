import random
import ./helpers/samples { monday, play_until, random_action }

test "taking back at once leaves the crossing as it was, at any point of any day" (shift: Shift) {
  set_time_limit(120s)
  var app = App.new(shift, :playing), rng = random.new(shift.seed)
  while not app.day.is_over() {
    var slipped = copy app
    slipped.act(random_action(edit rng))
    if slipped.refusal() is none {
      slipped.take_back()
      expect slipped.day == app.day and slipped.refusal() is none
    }

    app.act(random_action(edit rng))
    play_until(edit app, app.day.now + rng.below(80))
  }
}

// The same day goes on beside it without the head. While it's still there, the head has done good
// exactly if the tortoises have fared differently at some tick.
test "a head can be taken back until it makes a difference to a tortoise, or runs out" (
  shift: Shift,
) {
  set_time_limit(120s)
  var app = App.new(shift, :playing), rng = random.new(shift.seed)
  while not app.day.is_over() {
    var fed = copy app, has_done_good = false
    fed.act(:lettuce(rng.below(4)))
    if fed.refusal() is none {
      for age in 1..=min(120, clock.nightfall - app.day.now) {
        app.tick()
        fed.tick()
        if fed.day.tortoises != app.day.tortoises { has_done_good = true }
        var regretful = copy fed
        regretful.take_back()
        if has_done_good or age == 120 {
          expect regretful.day == fed.day and regretful.refusal() == :lettuce_spent
          break
        }

        expect regretful.day == app.day
      }
    }

    app.act(random_action(edit rng))
    play_until(edit app, app.day.now + rng.below(40))
  }
}

test "a keeper who tries to take back every head gets the good of only eight" {
  var app = App.new(monday, :playing), heads_spent = 0, heads_returned = 0
  while not app.day.is_over() {
    app.act(:lettuce(app.day.now / 10 % 4))
    is_dropped = app.refusal() is none
    play_until(edit app, app.day.now + 10)
    if not is_dropped { continue }
    app.take_back()
    if app.refusal() is none { heads_returned += 1 } else { heads_spent += 1 }
    expect app.day.lettuce.heads_left == 8 - heads_spent
  }

  expect heads_spent == 8 and heads_returned > 8
}
