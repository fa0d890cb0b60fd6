// Small, hand-made days and other helpers for the tests to share.
import colors { ColorSupport }
import io
import random { Rng }
import extra/tui { Frame, Run, Style }
import ./app { Action, App }
import ./clock { Tick }
import ./crossing { Crossing, Plan }
import ./line { Booking }
import ./logbook { Logbook }
import ./route { Heading, Track }
import ./saved_game
import ./schedule { Shift }
import ./tortoise { Age, Visit }
import ./train { Kind }

pub fn visit(time: Tick, age: Age = :grown, heading: Heading = :south) -> Visit {
  Visit { name: "Doris", age, heading, time }
}

pub fn crossing_with(trains: [(Track, Kind, Tick)], visits: [Visit]) -> Crossing {
  var plan = Plan { bookings: [[], [], []], visits: copy visits }
  for (track, kind, due) in trains { plan.bookings[track].push(Booking { kind, due }) }
  Crossing.new(plan)
}

pub fn run_until(edit day: Crossing, until: Tick) {
  while day.now < until { day.tick() }
}

pub const monday = Shift { seed: 7, weekday: :monday }

pub fn playing(day: Crossing) -> App { App { shift: monday, day, phase: :playing } }

// An idle week on seed 7, a tick before night falls on this many days.
pub fn logbook_at_dusk(days: Int) -> List<u8> {
  var app = App.new(monday, :playing, Logbook.new())
  for _ in 1..days * clock.nightfall {
    if app.day.is_over() { app.go_on() }
    app.tick()
  }

  saved_game.encode(app)
}

pub fn random_action(edit rng: Rng) -> Action {
  match rng.below(3) {
    0 => :gate(rng.below(3))
    1 => :signal(rng.below(3))
    else => :lettuce(rng.below(4))
  }
}

// The text that a terminal with these colors would draw in the color of its own background.
pub fn invisible_text(frame: Frame, support: ColorSupport) -> List<Text> {
  var unseen = List<Text>()
  for run in frame.runs().flat_map(row => row) {
    erased = Run { ..run, style: Style { ..run.style, color: run.style.background } }
    is_unseen = tui.format_runs([run], support) == tui.format_runs([erased], support)
    if is_unseen and not run.text.is_blank() { unseen.push(run.text) }
  }

  unseen
}

// A screen without its blank rows, and with one space between words.
pub fn squeezed(screen: Str) -> Text {
  screen.lines()
    .filter(row => not row.is_blank())
    .map(row => row.words().list().join(" "))
    .join("\n")
}

// Changes a file's contents as cp does, and leaves it the same file.
pub fn overwrite_in_place(path: Path, contents: [u8]) {
  file = io.open_to_write(path)
  file.resize(0)
  file.write_at(0, contents)
}
