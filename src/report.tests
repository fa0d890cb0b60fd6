import ./helpers/samples { crossing_with, run_until, visit }

test "the report totals every track's late ticks, and says what became of each tortoise" {
  var day = crossing_with(
    [(0, :express, 100), (1, :local, 2000), (2, :goods, 2300), (2, :goods, 2390)],
    [visit(200), visit(1000), visit(2350)],
  )
  run_until(edit day, 150)
  for track in 0..3 { day.work_gate(track) }
  run_until(edit day, 400)
  day.work_gate(0)
  run_until(edit day, clock.nightfall)

  // Two gates were left open, so the last three trains never got through.
  expect Report.new(day) == Report {
    trains: 4,
    late_trains: 3,
    late_ticks: 400 + 100 + 10,
    across: 1,
    gave_up: 1,
    unfinished: 1,
  }
}

test "lost minutes and lost tortoises both cost stars" {
  perfect = Report {
    trains: 9,
    late_trains: 0,
    late_ticks: 0,
    across: 9,
    gave_up: 0,
    unfinished: 0,
  }

  expect perfect.stars() == 5
  expect Report { ..perfect, late_ticks: 80 }.stars() == 5
  expect Report { ..perfect, late_ticks: 81 }.stars() == 4
  expect Report { ..perfect, gave_up: 3, unfinished: 2 }.stars() == 3
  expect Report { ..perfect, late_ticks: 9999 }.stars() == 1
}
