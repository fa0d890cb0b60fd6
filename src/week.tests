import server/scenarios { set_disk_fault }
import ./game { Game }
import ./helpers/logbooks { saved }
import ./helpers/machine { GameProcess, at_fridays_report, on_a_machine }
import ./helpers/player { Player, friday_game, new_week }
import ./helpers/samples { monday }
import ./helpers/screens { expect_shown, question, squeezed }
import ./progress { Progress }
import ./records { FinishedWeek }
import ./schedule { Shift }

fn try_with(late_ticks: Int, gave_up: Size = 0, unfinished: Size = 0) -> Report {
  Report { trains: 9, late_trains: 1, late_ticks, across: 9, gave_up, unfinished }
}

test "the lowest-scoring try stands, the earlier on a tie" {
  var week = Week.new()
  for totals in [try_with(61), try_with(0, gave_up: 1), try_with(60), try_with(900)] {
    week.add_try(:tuesday, totals)
  }

  expect week.figures(:tuesday) == Figures { stars: 5, gave_up: 1, score: 60, tries: 4 }
}

test "the total counts each day's standing try, and every try that was made" {
  var week = Week.new()
  expect week.total() == Figures {}
  week.add_try(:monday, try_with(999))
  week.add_try(:monday, try_with(3, gave_up: 2))
  week.add_try(:friday, try_with(100, gave_up: 1, unfinished: 4))
  expect week.total()
    == Figures { stars: 4 + 3, late_ticks: 103, gave_up: 3, stranded: 4, score: 523, tries: 3 }
}

test "the day's report has this try's score, the standing score and the week's total" {
  var player = new_week()
  for (typed, score, standing, total) in [
    ("123", "4830¾", "4830¾ after 1 try", "4830¾"),
    ("r", "450", "450 after 2 tries", "450"),
    ("r2", "2255¼", "450 after 3 tries", "450"),
    ("\r", "480", "480 after 1 try", "930"),
  ] {
    shown = player.play_day(typed)
    expect squeezed(shown).contains(
      "This try's score {score}\nStanding score {standing}\nWeek's total so far {total}\n"
    )
    expect player.wait(5) == shown and not shown.contains("Practice")
  }
}

test "practice says so on every page, has a score but no week, and goes on after Friday" {
  var player = friday_game()
  expect player.screen().contains("Practice") and player.press(" ").contains("Practice")
  shown = squeezed(player.play_day(""))
  expect shown.contains("Practice") and shown.contains("This try's score 645\nEnter for Monday")
  expect player.press("\r").contains("Monday 08:00    Practice")
    and player.sitting.game.shift.seed == 8
}

test "Enter on Friday's report shows the week's, with each day's standing try and the totals" {
  var player = new_week()
  for typed in ["123", "r", "r2", "\r", "\r", "\r", "\r"] { _ = player.play_day(typed) }
  shown = player.press("\r")
  expect squeezed(shown) == """
    ▄▆▄o THE WEEK'S REPORT FOR SEED 7 o▄▆▄
    Stars Lost minutes Gave up Stranded Score Tries
    Monday 1 ★ 0 30 0 450 3
    Tuesday 1 ★ 0 32 0 480 1
    Wednesday 1 ★ 0 35 0 525 1
    Thursday 1 ★ 0 30 0 450 1
    Friday 1 ★ 0 43 0 645 1
    Total 5 ★ 0 170 0 2550 7
    First week on this seed
    Recent seeds Record Weeks
    Seed 7 2550 1
    Enter for seed 8 r to play this week again q to quit
    """

  _ = player.press("1az ?")
  expect player.wait(5) == shown
  expect squeezed(player.press("q\rr")) == squeezed(shown)
    .replace("Enter for seed 8 r to play this week again q to quit", squeezed(question))
  expect player.press("n") == shown
}

test "r plays the seed's week afresh against its record, and Enter goes on to the next seed" {
  (first, second, outcome) = each(
    ("", "2", "4641 5\n2091 min behind the record"),
    ("2", "", "2550 5\nNew record, by 2091 min"),
    ("", "", "2550 5\nEquals the record"),
  )

  var player = new_week()
  _ = player.play_week(first)
  expect player.press("r").contains("Monday 08:00")
  expect player.play_week(second).contains(outcome)
  expect player.press("\r").contains("Monday 08:00")
  expect player.play_week("").contains("""
    Total 5 ★ 0 176 4 2700 5
    First week on this seed
    Recent seeds Record Weeks
    Seed 8 2700 1
    Seed 7 2550 2
    """)
}

test "the week's report has room for five of the longest seeds" {
  var progress = Progress.new()
  last = u64.max_value() - 1
  for back in reverse 1..=5 {
    progress.records.add(FinishedWeek { seed: last - u64(back), score: 399_999 })
  }

  var player = Player.new(Game.new(Shift { ..monday, seed: last }, :playing, progress))
  shown = player.play_week("123")
  expect shown.count("\nSeed ") == 5 and shown.contains("SEED {last} o▄▆▄")
  expect shown.ends_with(
    "Seed {last - 4} 99999¾ 1\nEnter for seed {last + 1} r to play this week again q to quit"
  )
}

test "after r on Friday's report, the week counts only once that try has reached nightfall"
    with scenarios {
  set_time_limit(120s)
  on_a_machine(() => {
    var game = at_fridays_report()
    _ = game.press("r", "Friday 08:01")
    _ = game.press("\ru", "Friday 09:00")
    expect not saved().is_week_finished()
    _ = game.press("", "after 2 tries")
    _ = game.press("\r", "First week on this seed")
  })
}

test "a second Enter or an r doesn't skip the week's report, even if saving it takes a while"
    with scenarios {
  on_a_machine(() => {
    var game = at_fridays_report()
    is_disk_slow = each(false, true)
    if is_disk_slow { set_disk_fault(:slow(1s)) }
    for key in ["\r", "\r", "r"] {
      game.process.type_text(key)
      scenarios.wait(100ms)
    }

    _ = game.press("", "THE WEEK'S REPORT")
    set_disk_fault(:ok)
    scenarios.wait(2s)
    shown = squeezed(game.screen())
    expect_shown(shown, ["170 0 2550 5\nFirst week on this seed", "Seed 7 2550 1\n"])

    _ = game.press("\r", "Monday 08:00")
    expect saved().shift == Shift { seed: 8, weekday: :monday }
  })
}

test "q works at once on the week's report, and so does r on coming back to it" with scenarios {
  on_a_machine(() => {
    var game = at_fridays_report()
    game.process.type_text("\r")
    game.quit()
    game = GameProcess.new()
    expect squeezed(game.press("", "First week on this seed")).contains("Seed 7 2550 1\n")
    _ = game.press("r", "Monday 08:00")
    expect saved().shift == monday
  })
}
