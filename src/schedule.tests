import ./crossing { Crossing }
import ./helpers/samples { arrivals, run_until }
import ./line { Line }
import ./report { Report }

test "a seed repeats its day, and other seeds and weekdays differ" {
  expect plan(7, :monday) == plan(7, :monday)
  expect plan(7, :monday) != plan(8, :monday) and plan(7, :monday) != plan(7, :tuesday)
}

test "every day has trains on each track, and tortoises in order of time" (
  seed: u64,
  weekday: Weekday,
) {
  day = plan(seed, weekday)
  expect day.bookings.all(bookings => bookings.size >= 3)
  expect day.visits.size >= 6 and day.visits.map(visit => Int(visit.time)).is_sorted()
}

test "with the gates left shut, every train is on time and no tortoise gets across" {
  var day = Crossing.new(plan(u64(each(0..6)), each(Weekday.all)))
  run_until(edit day, clock.nightfall)
  totals = Report.new(day)
  expect totals.late_ticks == 0 and totals.across == 0
  expect day.lines.all(each_line => arrivals(each_line) == each_line.services.size)
}

test "no seed's timetable makes a train late" (seed: u64, weekday: Weekday) {
  for bookings in plan(seed, weekday).bookings {
    var track = Line.new(bookings)
    while track.now < clock.nightfall { track.tick(false) }
    expect track.services.all(service => service.arrival == service.due)
  }
}

test "about one tortoise in eight basks, and always on a rail" {
  everyone = List.filled_by(100, seed => plan(u64(seed), :friday).visits).flat_map(party => party)
  rows = everyone.filter_map(visit => visit.basks_at)
  expect 7 * rows.size < everyone.size < 9 * rows.size
  expect Set.of(rows).keys().sorted() == [2, 7, 12]
}

expect Shift { seed: 7, weekday: :monday }.next() == Shift { seed: 7, weekday: :tuesday }

expect Shift { seed: u64.max_value(), weekday: :friday }.next()
  == Shift { seed: 0, weekday: :monday }
