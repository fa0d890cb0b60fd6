// These tests play the real main over several sittings, on a simulated machine.
import file_details
import server/scenarios { read_file_bytes, set_disk_fault, write_file }
import ./helpers/logbooks { logbook_at_dusk, logbook_at_weeks_report, saved }
import ./helpers/machine {
  GameProcess, at_fridays_report, copy_over_logbook, expect_refusal, on_a_machine,
}
import ./helpers/samples { monday }
import ./helpers/screens { expect_shown, squeezed }
import ./logbook { Logbook }
import ./schedule { Shift }

test "a day comes back paused as it was, however it's left, and ends in the same report"
    with scenarios {
  set_time_limit(120s)
  on_a_machine(() => {
    var game = GameProcess.new("--seed 7"), keys = " 123"
    for (moment, way_out) in [("emergency stop", "qy"), ("11:10", "\x03"), ("15:20", "")] {
      left = game.press(keys, moment)
      if way_out.is_empty() { game.process.signal(:term) } else { game.process.type_text(way_out) }
      expect game.process.wait_for_exit(1s) is not none
      (game, keys) = (GameProcess.new(), " ")
      expect game.press("", "PAUSED").lines()[..23] == left.lines()[..23]
    }

    report = squeezed(game.press(" ", "REPORT"))
    expect report.contains("lost by trains 4830¾") and report.contains("Safely across 30")
  })
}

test "u works after coming back, and lettuce that was spent stays spent" with scenarios {
  on_a_machine(() => {
    (key, outcome) = each(("x", "Lettuce 8"), ("v", "It's too late to take that lettuce back."))
    var game = GameProcess.new("--seed 7")
    _ = game.press(" ", "08:20")
    _ = game.press(key, "08:21")
    game.quit()
    game = GameProcess.new()
    expect game.press("", "PAUSED").contains("Lettuce 7")
    _ = game.press("u", outcome)
  })
}

test "a report comes back the same each time, and its try or week isn't counted again"
    with scenarios {
  set_time_limit(120s)
  on_a_machine(() => {
    write_file("book", logbook_at_dusk(5))
    var game = GameProcess.new()
    for (keys, page) in [(" ", "after 1 try"), ("\r", "First week on this seed")] {
      left = game.press(keys, page)
      for _ in 0..2 {
        game.quit()
        game = GameProcess.new()
        expect game.press("", page) == left
      }
    }

    expect squeezed(game.screen()).contains("Seed 7 2550 1")
  })
}

test "--seed resumes its own week and refuses to drop another, which --new does" with scenarios {
  on_a_machine(() => {
    write_file("book", logbook_at_dusk(2))
    expect_refusal(
      "--seed 8",
      2,
      "seed 7 is under way. Leave out --seed to go on with it, or add --new",
    )
    var game = GameProcess.new("--seed 7")
    expect game.press("", "PAUSED").contains("Tuesday 17:59")
    _ = game.press(" ", "REPORT")
    _ = game.press("\r ", "Wednesday 08:00")
    game.quit()
    expect_refusal("--seed 8", 2, "seed 7 is under way")

    game = GameProcess.new("--new --seed 8")
    _ = game.press("", "Space to play")
    _ = game.press(" ", "Monday 08:00")
    _ = game.press("", "08:01")
    game.quit()
    expect_refusal("--seed 7", 2, "seed 8 is under way")
  })
}

test "a week isn't under way before its first tick or once it's finished, and records are kept"
    with scenarios {
  on_a_machine(() => {
    write_file("book", logbook_at_dusk(5))
    var game = GameProcess.new()
    _ = game.press(" ", "REPORT")
    _ = game.press("\r", "First week")
    game.quit()
    records = saved().logbook?.records else panic("it's not practice")
    for (options, seed) in [("--seed 7", 7), ("--seed 9", 9), ("", 9), ("--new --seed 3", 3)] {
      game = GameProcess.new(options)
      _ = game.press("", "Space to play")
      game.quit()
      expect saved().shift.seed == u64(seed) and saved().logbook == Logbook.new(records)
    }
  })
}

test "practice neither reads nor writes the logbook, and can't be --new" with scenarios {
  on_a_machine(() => {
    if each(false, true) { write_file("book", "hello") }
    before = read_file_bytes("book")
    var game = GameProcess.new("--day friday --seed 7")
    expect game.press(" ", "Friday 09:01").contains("Practice")
    game.quit()
    expect read_file_bytes("book") == before
    expect_refusal("--day friday --new", 2, "can't be used with --new")
  })
}

test "a file that's damaged or isn't a logbook is refused and left alone, even with --new"
    with scenarios {
  on_a_machine(() => {
    real = logbook_at_dusk(1)
    var changed = copy real
    changed[100] ^= 1
    for (contents, reason) in [
      ("hello".bytes, "not a logbook"),
      (real[..real.size / 2], "damaged"),
      (changed[..], "damaged"),
    ] {
      write_file("book", contents)
      for options in ["", "--new"] { expect_refusal(options, 1, "logbook book: it's {reason}") }
    }
  })
}

test "a logbook that's read-only, or missing and can't be made, is refused" with scenarios {
  on_a_machine(() => {
    if each(false, true) {
      write_file("book", logbook_at_dusk(1))
      scenarios.main_host().run_function(() => {
        file_details.chmod("book", 0o444) catch e { panic("{e}") }
      })
    } else {
      scenarios.main_host().edit_disk(disk => disk.denied.push("book"))
    }

    for options in ["", "--new"] { expect_refusal(options, 1, "can't use the logbook") }
  })
}

test "a second game on a logbook is refused, and the first plays on" with scenarios {
  on_a_machine(() => {
    var game = GameProcess.new("--seed 7")
    _ = game.press(" ", "08:01")
    for options in ["", "--new"] { expect_refusal(options, 1, "logbook book: it's in use") }
    _ = game.press("", "08:10")
    game.quit()
    expect saved().day.now == 40
  })
}

test "a game that's killed comes back at the last whole hour" with scenarios {
  set_time_limit(120s)
  on_a_machine(() => {
    var game = GameProcess.new("--seed 7")
    for (keys, until) in [(" ", "09:50"), ("z", "10:10"), ("v", "10:30")] {
      _ = game.press(keys, until)
    }

    game.kill()
    game = GameProcess.new()
    shown = game.press("", "PAUSED")
    expect shown.contains("Monday 10:00") and shown.contains("Lettuce 7")
    expect shown.count("@@@@") == 1 and shown.lines()[2].contains("@@@@") and saved().day.now == 480
  })
}

fn expect_back_after_kill(options: Str, keys: Str, until: Str, back_at: Str) {
  var game = GameProcess.new(options)
  _ = game.press(keys, until)
  game.kill()
  game = GameProcess.new()
  expect game.press("", "q to quit").contains(back_at)
  game.kill()
}

test "there's a save at 08:00, at 18:00 and when the week is finished" with scenarios {
  on_a_machine(() => {
    write_file("book", logbook_at_dusk(5))
    expect_back_after_kill("", " ", "REPORT", "after 1 try")
    expect_back_after_kill("", "r", "08:05", "Friday 08:00")
    expect_back_after_kill("--new", "", "Space to play", "Space to play")
    expect_back_after_kill("--new", " ", "08:05", "Monday 08:00")

    write_file("book", logbook_at_dusk(5))
    expect_back_after_kill("", " ", "REPORT", "REPORT")
    expect_back_after_kill("", "\r", "First week", "First week")
    expect_back_after_kill("", "\r", "08:05", "Monday 08:00")
  })
}

test "Not saved shows until a save works, and a failed save on leaving says why" with scenarios {
  set_time_limit(120s)
  on_a_machine(() => {
    var game = GameProcess.new("--seed 7")
    _ = game.press(" ", "08:30")
    set_disk_fault(:full)
    expect not game.press("", "08:59").contains("Not saved")
    expect game.press("", "09:00").contains("Not saved")
    _ = game.press("", "09:30")
    set_disk_fault(:ok)
    expect game.press("", "09:59").contains("Not saved")
    expect not game.press("", "10:00").contains("Not saved")
    _ = game.press("", "10:15")
    set_disk_fault(:full)
    _ = game.press("", "10:30")
    game.process.type_text("qy")
    expect game.process.wait_for_exit(1s) == 1
    output = game.process.terminal_output()
    (_, after_the_screen) = output.cut_text("\x1b[?1049l")
    expect after_the_screen is some(said)
      and said.contains("couldn't save")
      and said.contains("full")

    set_disk_fault(:ok)
    game = GameProcess.new()
    shown = game.press("", "PAUSED")
    expect shown.contains("Monday 10:00") and not shown.contains("Not saved")
  })
}

test "a signal in the middle of a slow save loses nothing, and counts nothing twice"
    with scenarios {
  on_a_machine(() => {
    write_file("book", logbook_at_dusk(5))
    var game = GameProcess.new()
    _ = game.press(" ", "REPORT")
    set_disk_fault(:slow(200ms))
    game.process.type_text("\r")
    scenarios.wait(each(50ms, 250ms, 450ms))
    game.process.signal(each(:term, :hup))
    expect game.process.wait_for_exit(5s) is not none
    expect not game.process.terminal_output().contains("couldn't save")
    expect saved().is_week_finished() and saved().logbook?.records.weeks.size == 1
  })
}

test "a backup that's copied over the logbook during a game is left alone" with scenarios {
  set_time_limit(120s)
  on_a_machine(() => {
    is_logbook = each(true, false)
    backup = if is_logbook { logbook_at_weeks_report(8) } else { copy "hello".bytes }
    var game = GameProcess.new("--seed 7")
    _ = game.press(" 123z", "08:05")
    copy_over_logbook(backup)
    expect game.press("", "09:00").lines()[0].contains("Not saved")
    game.process.type_text("qy")
    expect game.process.wait_for_exit(1s) == 1 and read_file_bytes("book") == backup
    said = game.process.terminal_output()
    expect said.contains("couldn't save") and said.contains("changed")
    if is_logbook {
      game = GameProcess.new()
      _ = game.press("", "THE WEEK'S REPORT FOR SEED 8")
    }
  })
}

test "saves work again once what was copied over the logbook is removed or emptied" with scenarios {
  set_time_limit(120s)
  on_a_machine(() => {
    var game = GameProcess.new("--seed 7")
    _ = game.press(" 123z", "08:05")
    copy_over_logbook("hello")
    expect game.press("", "09:30").contains("Not saved")
    if each(true, false) { scenarios.remove_file("book") } else { copy_over_logbook("") }
    expect not game.press("", "10:00").contains("Not saved") and saved().day.now == 480
  })
}

test "a second Enter or an r doesn't skip the week's report, even if saving it takes a while"
    with scenarios {
  on_a_machine(() => {
    var game = at_fridays_report()
    is_disk_slow = each(false, true)
    if is_disk_slow { set_disk_fault(:slow(1s)) }
    for key in ["\r", "\r", "r"] {
      game.process.type_text(key)
      scenarios.wait(100ms)
    }

    _ = game.press("", "THE WEEK'S REPORT")
    set_disk_fault(:ok)
    scenarios.wait(2s)
    shown = squeezed(game.screen())
    expect_shown(shown, ["170 0 2550 5\nFirst week on this seed", "Seed 7 2550 1\n"])

    _ = game.press("\r", "Monday 08:00")
    expect saved().shift == Shift { seed: 8, weekday: :monday }
  })
}

test "q works at once on the week's report, and so does r on coming back to it" with scenarios {
  on_a_machine(() => {
    var game = at_fridays_report()
    game.process.type_text("\r")
    game.quit()
    game = GameProcess.new()
    expect squeezed(game.press("", "First week on this seed")).contains("Seed 7 2550 1\n")
    _ = game.press("r", "Monday 08:00")
    expect saved().shift == monday
  })
}

test "after r on Friday's report, the week counts only once that try has reached nightfall"
    with scenarios {
  set_time_limit(120s)
  on_a_machine(() => {
    var game = at_fridays_report()
    _ = game.press("r", "Friday 08:01")
    _ = game.press("\ru", "Friday 09:00")
    expect not saved().is_week_finished()
    _ = game.press("", "after 2 tries")
    _ = game.press("\r", "First week on this seed")
  })
}

test "a disk that stalls past a signal's five seconds loses that save, and not the logbook"
    with scenarios {
  on_a_machine(() => {
    var game = GameProcess.new("--seed 7")
    _ = game.press(" ", "08:20")
    set_disk_fault(:slow(7s))
    game.process.signal(:term)
    expect game.process.wait_for_exit(20s) is not none
    set_disk_fault(:ok)
    expect saved().day.now == 0
  })
}
