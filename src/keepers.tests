// Whole days, played by scripted keepers. They check that skill pays, and that the rules hold when
// all the parts work together.
import ./clock { Tick }
import ./crossing { Crossing }
import ./helpers/samples { arrivals, crossing_with, run_until, visit }
import ./report { Report }
import ./route { Heading, Track, Verge }
import ./schedule { Weekday }
import ./tortoise { Age, Visit }
import ./train

type Keeper = idle | careless | punctual | careful

// The ticks until the next train is due on this track.
fn ticks_free(day: Crossing, track: Track) -> Int {
  next = day.lines[track].services.first_where(service => service.arrival is none)
  (next?.due else (2 * clock.nightfall)) - day.now
}

fn set_gate(edit day: Crossing, track: Track, is_open: Bool) {
  if day.lines[track].is_gate_open != is_open {
    day.work_gate(track) catch _ {}
  }
}

// Slows a train that would frighten a tortoise into the way of another.
fn mind_signal(edit day: Crossing, track: Track) {
  is_risky = [0, 1, 2].any(
    other => day.is_occupied(other)
      and ticks_free(day, other) < if other == track { 30 } else { 130 }
  )
  is_near = ticks_free(day, track) < 40
  is_fast = day.lines[track].train?.kind == :express or day.is_occupied(track)
  wanted: train.Aspect = if is_risky and is_near and is_fast { :yellow } else { :green }
  while day.lines[track].signal != wanted { day.change_signal(track) }
}

fn mind_lettuce(edit day: Crossing) {
  for walker in copy day.tortoises {
    verge = walker.verge_ahead() else continue
    is_needed = if walker.track() is some(track) {
      walker.basking > 0 and ticks_free(day, track) < walker.basking + 40
    } else {
      walker.waited > walker.visit.age.patience - 30
    }

    if is_needed {
      day.drop_lettuce(verge) catch _ {}
    }
  }
}

fn Keeper.act(self, edit day: Crossing) {
  for track in 0..3 {
    match self {
      :idle => {}
      :careless => set_gate(edit day, track, ticks_free(day, track) > 5)
      :punctual | :careful => set_gate(edit day, track, ticks_free(day, track) > 65)
    }

    if self is :careful { mind_signal(edit day, track) }
  }

  if self is :careful { mind_lettuce(edit day) }
}

// The keeper acts once a second, as a person might.
fn play(keeper: Keeper, seed: u64, weekday: Weekday) -> Report {
  var day = Crossing.new(schedule.plan(seed, weekday))
  while not day.is_over() {
    if day.now % 10 == 0 { keeper.act(edit day) }
    day.tick()
  }

  Report.new(day)
}

fn stars_in_six_days(keeper: Keeper, weekday: Weekday) -> Int {
  List.filled_by(6, seed => play(keeper, u64(seed), weekday).stars()).sum()
}

test "minding the gates pays, and minding the signals and lettuce too pays more" {
  weekday = each(Weekday.all)
  stars = Keeper.all.map(keeper => stars_in_six_days(keeper, weekday))
  expect stars[0] == 6 and stars[0] <= stars[1] < stars[2] < stars[3]
}

test "Friday is harder than Monday, and a careful keeper does well on both" {
  expect 3 * 6 <= stars_in_six_days(:careful, :friday) < stars_in_six_days(:careful, :monday)
}

type Move = gate(Track) | signal(Track) | lettuce(Verge) | wait(u8)

// Runs a tick, checks what an onlooker could see, and returns how many trains it made later.
fn watch_tick(edit day: Crossing) -> Int {
  before = copy day
  day.tick()
  for index, walker in day.tortoises {
    :at(row) = walker.place else continue
    if row % 5 == 0 { continue }

    // It's on a track. There's no train on top of it, and no other tortoise.
    if day.lines[row / 5].train is some(passing) {
      expect passing.nose <= 0 or passing.tail() >= train.crossing_width
    }

    expect day.tortoises.count(
      other => other.place == :at(row) and other.visit.heading == walker.visit.heading
    ) == 1
    if walker.hiding > 0 { expect before.tortoises[index].place == :at(row) }
  }

  before.lines.sum(
    track => track.services[arrivals(track)..].count(service => service.due <= before.now)
  )
}

// Returns the late ticks that an onlooker counted. A wait ends at `until` if not before.
fn make_move(edit day: Crossing, move: Move, until: Tick) -> Int {
  var late_ticks = 0
  match move {
    :gate(track) => day.work_gate(track) catch _ {}
    :signal(track) => day.change_signal(track)
    :lettuce(verge) => day.drop_lettuce(verge) catch _ {}
    :wait(ticks) => for _ in 0..min(Int(ticks), until - day.now) {
      late_ticks += watch_tick(edit day)
    }
  }

  late_ticks
}

test "whatever the keeper does, nobody is hit and each late tick is charged once" (
  seed: u64,
  weekday: Weekday,
  moves: List<Move>,
) {
  set_time_limit(120s)
  var day = Crossing.new(schedule.plan(seed, weekday)), late_ticks = 0

  // The moves are repeated all day, so that even a short list meets many trains.
  while not day.is_over() {
    for move in moves + [Move.wait(7)] { late_ticks += make_move(edit day, move, clock.nightfall) }
  }

  expect Report.new(day).late_ticks == late_ticks
}

// A crowded crossing, 1,000 ticks after its keeper has stopped making these moves, shut every gate
// and turned every signal green.
fn after_a_mess(moves: [Move]) -> Crossing {
  visits = List.filled_by(12, index => Visit {
    ..visit(1 + 20 * index, Age.all[index % 3], Heading.all[index % 2]),
    basks_at: if index % 4 == 0 { 7 } else { none },
  })

  trains = List.filled_by(
    9,
    index => (Track(index % 3), train.Kind.all[index / 3], Tick(100 + 30 * index)),
  )
  var day = crossing_with(trains, visits)
  for track in 0..3 { day.work_gate(track) }
  while day.now < 400 {
    for move in moves + [Move.wait(7)] { _ = make_move(edit day, move, 400) }
  }

  for track in 0..3 {
    set_gate(edit day, track, false)
    while day.lines[track].signal is not :green { day.change_signal(track) }
  }

  run_until(edit day, 1400)
  day
}

// Each step of getting going is proved. This checks that the steps add up, even where trains and
// tortoises have been holding each other up.
test "whatever mess the keeper makes, shut gates and green signals clear it" (moves: List<Move>) {
  set_time_limit(120s)
  day = after_a_mess(moves)
  expect day.lines.all(state => arrivals(state) == 3 and state.train is none)

  // Anyone who is left is on the grass, and stays only until its patience has run out.
  for index, walker in day.tortoises {
    expect walker.track() is none
    age = walker.visit.age
    var later = copy day
    if walker.place is :at(_) {
      run_until(edit later, day.now + walker.hiding + age.pace + age.patience - walker.waited)
    }

    expect later.tortoises[index].place is :across(_) | :gave_up(_)
  }
}

test "a tortoise who hid through much of a jam has patience left when it has cleared" {
  var day = after_a_mess([:gate(0), :lettuce(1), :signal(0), :wait(145)])
  expect day.tortoises[8].place == :at(10) and day.tortoises[8].waited == 355
  run_until(edit day, 1445)
  expect day.tortoises[8].place == :gave_up(1445) and Report.new(day).unfinished == 0
}
