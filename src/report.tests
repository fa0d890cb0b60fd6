import ./helpers/player { Player, game_at_dusk, new_week }
import ./helpers/samples { crossing_with, playing, run_until, visit }
import ./helpers/screens { expect_shown }

test "the report totals every track's late ticks, and says what became of each tortoise" {
  var day = crossing_with(
    [(0, :express, 100), (1, :local, 2000), (2, :goods, 2300), (2, :goods, 2390)],
    [visit(200), visit(1000), visit(2350)],
  )
  run_until(edit day, 150)
  for track in 0..3 { day.work_gate(track) }
  run_until(edit day, 400)
  day.work_gate(0)
  run_until(edit day, clock.nightfall)

  // Two gates were left open, so the last three trains never got through.
  expect Report.new(day) == Report {
    trains: 4,
    late_trains: 3,
    late_ticks: 400 + 100 + 10,
    across: 1,
    gave_up: 1,
    unfinished: 1,
  }
}

test "lost minutes and lost tortoises both cost stars" {
  perfect = Report {
    trains: 9,
    late_trains: 0,
    late_ticks: 0,
    across: 9,
    gave_up: 0,
    unfinished: 0,
  }

  expect perfect.stars() == 5
  expect Report { ..perfect, late_ticks: 80 }.stars() == 5
  expect Report { ..perfect, late_ticks: 81 }.stars() == 4
  expect Report { ..perfect, gave_up: 3, unfinished: 2 }.stars() == 3
  expect Report { ..perfect, late_ticks: 9999 }.stars() == 1
}

test "nightfall brings the report, which stays as it is" {
  var player = game_at_dusk()
  shown = player.wait(1)
  expect_shown(shown, [
    "REPORT FOR MONDAY",
    "★★★★☆",
    "Minutes lost by trains    10¼   1 of 2 trains late",
    "Tortoises who gave up       1   Doris",
    "Stranded at nightfall       1",
    "Safely across               0",
    "The worst delay was to the 17:49 express on track 3: 10¼ min.",
    "--day monday --seed 7",
  ])

  _ = player.press("3az ?")
  expect player.wait(10) == shown
}

test "the report page writes the lost minutes, and the stars and remark that they earn" {
  (late_ticks, minutes, stars, remark) = each(
    (80, "20", "★★★★★", "Slow and steady"),
    (81, "20¼", "★★★★☆", "A good day's work"),
    (242, "60½", "★★★☆☆", "The stationmaster sighs"),
    (483, "120¾", "★★☆☆☆", "building a tunnel"),
    (961, "240¼", "★☆☆☆☆", "A hare has applied"),
  )

  var day = crossing_with([(0, :local, clock.nightfall - late_ticks)], [])
  day.work_gate(0)
  run_until(edit day, clock.nightfall)
  var player = Player.new(playing(day))
  shown = player.screen()
  expect shown.contains(" {minutes}   1 of 1 trains late")
  expect shown.contains(stars) and shown.contains(remark)
}

test "the report says when every train ran on time, and names the first three who gave up" {
  var player = new_week()
  for typed in ["", "\r", "\r", "\r"] { _ = player.play_day(typed) }
  expect_shown(player.play_day("\r"), [
    "REPORT FOR FRIDAY",
    "0 of 22 trains late",
    "Every train ran on time.",
    "Tortoises who gave up      43   Ivor, Bertha, Norman and 40 more",
  ])
}

test "from the report, the player can go on, try again or quit" {
  (typed, heading) = each(("\r", "Tuesday 08:00"), ("r", "Monday 08:00"), ("qy", "REPORT"))
  var player = game_at_dusk()
  _ = player.wait(1)
  expect player.press(typed).contains(heading) and player.session.has_quit() == (typed == "qy")
}
