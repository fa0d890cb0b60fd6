import ./helpers/samples { arrivals, crossing_with, run_until, visit }
import ./tortoise { Place }

fn Crossing.places(self) -> List<Place> { @tortoises.map(walker => walker.place) }

test "a tortoise goes as far as the first gate that's shut" {
  var day = crossing_with([], [visit(1), visit(1, heading: :north)])
  day.work_gate(0)
  run_until(edit day, 100)
  expect day.places() == [:at(5), :at(15)]
  day.work_gate(1)
  day.work_gate(2)
  run_until(edit day, 250)
  expect day.places() == [:across(173), :across(213)]
}

test "a gate that shuts lets out those on the track, and nobody else in" {
  var day = crossing_with([], [visit(1), visit(1)])
  day.work_gate(0)
  run_until(edit day, 10)
  day.work_gate(0)
  run_until(edit day, 100)
  expect day.places() == [:at(5), :at(0)]
}

test "a quick tortoise can't pass a slow one on a track" {
  var day = crossing_with([], [visit(1, :ancient), visit(10, :young)])
  day.work_gate(0)
  run_until(edit day, 55)
  expect day.places() == [:at(4), :at(3)]
}

test "a train halts for a tortoise on its track, though the gate is shut behind it" {
  var day = crossing_with([(0, :express, 100)], [visit(70, :ancient)])
  day.work_gate(0)
  run_until(edit day, 82)
  day.work_gate(0)
  run_until(edit day, 115)
  expect day.is_occupied(0) and day.lines[0].train?.speed == 0
  run_until(edit day, 300)
  expect arrivals(day.lines[0]) == 1 and day.places() == [:at(5)]
}

test "a train doesn't halt for a tortoise on another track" {
  var day = crossing_with([(1, :goods, 100)], [visit(70)])
  day.work_gate(0)
  run_until(edit day, 100)
  expect day.is_occupied(0) and day.lines[1].services[0].arrival == 100
}

test "only the gate in front of a train is locked" {
  var day = crossing_with([(1, :express, 100)], [])
  run_until(edit day, 95)
  expect day.work_gate(1) fails line.GateLocked {}
  day.work_gate(0)
  expect day.lines.map(each_line => each_line.is_gate_open) == [true, false, false]
}

// Lets one tortoise onto the first track, and shuts the gate behind it.
fn Crossing.admit_one(edit self) {
  @work_gate(0)
  while not @is_occupied(0) { @tick() }
  @work_gate(0)
}

test "an express frightens a tortoise on the next track, which then holds up another express" {
  (neighbor, is_held_up) = each((train.Kind.express, true), (train.Kind.goods, false))
  var day = crossing_with([(1, neighbor, 100), (0, :express, 170)], [visit(70)])
  day.admit_one()
  run_until(edit day, 400)
  expect day.lines[1].late_ticks() == 0
  expect (day.lines[0].late_ticks() > 0) == is_held_up
}

test "two trains frighten a tortoise as much as the worse of them" {
  var day =
    crossing_with([(0, :local, 100), (2, :express, 100)], [visit(1), visit(1, heading: :north)])
  run_until(edit day, 110)
  expect day.tortoises.map(walker => Int(walker.hiding)) == [24, 56]
}

test "an express on a yellow signal loses a few minutes, and frightens nobody on the other tracks" {
  var day = crossing_with([(1, :express, 100)], [visit(80)])
  day.change_signal(1)
  day.admit_one()
  while day.is_occupied(0) {
    day.tick()
    expect day.tortoises[0].hiding == 0
  }

  run_until(edit day, 400)

  // It takes 38 ticks at full speed, 33 to slow down and 1 to pass the signal, in place of 60.
  expect day.lines[1].late_ticks() == 12
}

test "an express that's slowing down for yellow still frightens a tortoise on the grass beside it" {
  var day = crossing_with([(0, :express, 100)], [visit(1)])
  day.change_signal(0)
  while day.tortoises[0].hiding == 0 and day.now < 100 { day.tick() }
  express = day.lines[0].train else panic("the express is on its way")
  expect day.tortoises[0].hiding > 0 and 16 < express.speed < 48
}

test "lettuce restores the patience of those on its verge, and nobody else's" {
  var day = crossing_with([], [visit(1), visit(1, heading: :north)])
  run_until(edit day, 250)
  day.drop_lettuce(0)
  run_until(edit day, 1000)
  expect day.places() == [:gave_up(649), :gave_up(288)]
}

test "only lettuce on the verge ahead lures a basking tortoise off the rails" {
  verge = each(0..=3)
  var day = crossing_with([], [Visit { ..visit(1), basks_at: 2 }])
  day.admit_one()
  run_until(edit day, 30)
  day.drop_lettuce(verge)
  run_until(edit day, 60)
  expect day.places() == [:at(if verge == 1 { 5 } else { 2 })]
}

test "a head that has done no good can be picked up, until its 30 minutes are over" {
  var day = crossing_with([], [visit(1)])
  var without = copy day
  day.drop_lettuce(1)
  run_until(edit day, 119)
  var later = copy day
  day.pick_up_lettuce(1)
  run_until(edit without, 119)
  expect day == without
  expect day.pick_up_lettuce(1) fails lettuce.Spent {}
  later.tick()
  expect later.pick_up_lettuce(1) fails lettuce.Spent {}
}

test "a tick's worth of patience spends a head, though the tortoise waits it away again at once" {
  var day = crossing_with([], [visit(1)])
  day.drop_lettuce(0)
  run_until(edit day, 9)
  expect day.tortoises[0].waited == 1 and day.lettuce.is_untouched[0]
  day.tick()
  expect day.tortoises[0].waited == 1 and day.pick_up_lettuce(0) fails lettuce.Spent {}
}

test "a tortoise who passes with all its patience doesn't spend a head" {
  var day = crossing_with([], [visit(1)])
  for track in 0..3 { day.work_gate(track) }
  day.drop_lettuce(1)
  run_until(edit day, 100)
  expect day.places() == [:at(12)] and day.lettuce.is_untouched[1]
}

test "a head isn't spent on a hiding tortoise until it comes out" {
  var day = crossing_with([(0, :express, 100)], [visit(1)])
  run_until(edit day, 100)
  day.drop_lettuce(0)
  while day.tortoises[0].hiding > 0 {
    expect day.lettuce.is_untouched[0]
    day.tick()
  }

  expect day.now > 110 and day.lettuce.is_on(0) and not day.lettuce.is_untouched[0]
}

test "a basking tortoise spends only the head that lures it" {
  var day = crossing_with([], [Visit { ..visit(1), basks_at: 2 }])
  day.admit_one()
  run_until(edit day, 30)
  for verge in 0..=3 { day.drop_lettuce(verge) }
  day.tick()
  expect day.lettuce.is_untouched == [true, false, true, true]
}
