// Small, hand-made days, and ways to play them.
import random { Rng }
import ../clock { Tick }
import ../crossing { Crossing, Plan }
import ../game { Action, Game }
import ../line { Booking, Line }
import ../route { Heading, Track }
import ../schedule { Shift }
import ../tortoise { Age, Visit }
import ../train { Kind }

pub fn visit(time: Tick, age: Age = :grown, heading: Heading = :south) -> Visit {
  Visit { name: "Doris", age, heading, time }
}

pub fn crossing_with(trains: [(Track, Kind, Tick)], visits: [Visit]) -> Crossing {
  var plan = Plan { bookings: [[], [], []], visits: copy visits }
  for (track, kind, due) in trains { plan.bookings[track].push(Booking { kind, due }) }
  Crossing.new(plan)
}

pub fn run_until(edit day: Crossing, until: Tick) {
  while day.now < until { day.tick() }
}

// How many trains have reached the crossing, going by where they are and not by what's recorded.
pub fn arrivals(state: Line) -> Int {
  is_coming = state.train is some(current) and not current.has_reached_crossing()
  if is_coming { state.entered - 1 } else { state.entered }
}

pub const monday = Shift { seed: 7, weekday: :monday }
pub const friday = Shift { seed: 7, weekday: :friday }

pub fn playing(day: Crossing) -> Game { Game { shift: monday, day, phase: :playing } }

// Lets a running game go on until this tick, or until nightfall if that's sooner.
pub fn play_until(edit game: Game, until: Int) {
  require game.phase is :playing, until >= game.day.now

  while game.day.now < until and not game.day.is_over() { game.tick() }
}

// The first tick at which the station clock shows this time.
pub fn tick_at(time: Str) -> Tick {
  for tick in 0..=clock.nightfall {
    if clock.time_of_day(tick) == time { return tick }
  }

  panic("the clock never shows {time}")
}

pub fn random_action(edit rng: Rng) -> Action {
  match rng.below(3) {
    0 => :gate(rng.below(3))
    1 => :signal(rng.below(3))
    else => :lettuce(rng.below(4))
  }
}
