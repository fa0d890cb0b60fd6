import random
import ./samples { monday, random_action }

test "putting the game down changes nothing, at any point of any week" (seed: u64) {
  set_time_limit(120s)
  var kept = App.new(Shift { seed, weekday: :thursday }, :playing, Logbook.new())
  var rng = random.new(seed)
  while kept.shift.seed == seed {
    if kept.day.is_over() { kept.go_on() } else { kept.act(random_action(edit rng)) }
    for _ in 0..rng.below(400) { kept.tick() }
    expect decode(encode(App { ..kept, is_asking_to_quit: rng.chance(0.5) }))
      == App { ..kept, phase: :paused, is_save_due: false }
  }
}

test "a game that was left in the help comes back in the help" {
  app = App.new(monday, :help, Logbook.new())
  expect decode(encode(app)) == App { ..app, is_save_due: false }
}

test "a logbook is refused if any byte is changed, or it's cut short anywhere or added to" {
  contents = encode(App.new(monday, :help, Logbook.new()))
  for at, byte in contents {
    var changed = copy contents
    changed[at] = byte ^ (1 << (at % 8))
    for spoiled in [changed[..], contents[..at]] {
      if at < title.size {
        expect decode(spoiled) fails :not_a_logbook
      } else {
        expect decode(spoiled) fails :damaged
      }
    }
  }

  expect decode(contents + ['\n']) fails :damaged
}
