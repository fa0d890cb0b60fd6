// When the game is saved, what comes back, and what happens when a save fails.
import io
import server/scenarios { read_file_bytes, set_disk_fault, write_file }
import ./helpers/logbooks { logbook_at_dusk, logbook_at_weeks_report, saved }
import ./helpers/machine { GameProcess, copy_over_logbook, expect_refusal, on_a_machine }
import ./helpers/screens { expect_shown, squeezed }

test "a day comes back paused as it was, however it's left, and ends in the same report"
    with scenarios {
  set_time_limit(120s)
  on_a_machine(() => {
    var game = GameProcess.new("--seed 7"), keys = " 123"
    for (moment, way_out) in [("emergency stop", "qy"), ("11:10", "\x03"), ("15:20", "")] {
      left = game.press(keys, moment)
      if way_out.is_empty() { game.process.signal(:term) } else { game.process.type_text(way_out) }
      expect game.process.wait_for_exit(1s) is not none
      (game, keys) = (GameProcess.new(), " ")
      expect game.press("", "PAUSED").lines()[..23] == left.lines()[..23]
    }

    report = squeezed(game.press(" ", "REPORT"))
    expect report.contains("lost by trains 4830¾") and report.contains("Safely across 30")
  })
}

test "a report comes back the same each time, and its try or week isn't counted again"
    with scenarios {
  set_time_limit(120s)
  on_a_machine(() => {
    write_file("book", logbook_at_dusk(5))
    var game = GameProcess.new()
    for (keys, page) in [(" ", "after 1 try"), ("\r", "First week on this seed")] {
      left = game.press(keys, page)
      for _ in 0..2 {
        game.quit()
        game = GameProcess.new()
        expect game.press("", page) == left
      }
    }

    expect squeezed(game.screen()).contains("Seed 7 2550 1")
  })
}

// An earlier release wrote this. It had played a week on seed 7 with no controls, begun that again,
// and been left at 08:20 just after an s.
const second_week_logbook: [u8] = embed "helpers/second_week.logbook"

test "an earlier release's logbook comes back with its day, last control and record"
    with scenarios {
  on_a_machine(() => {
    write_file("book", second_week_logbook)
    var game = GameProcess.new()
    expect_shown(game.press("", "PAUSED"), ["Monday 08:20", "[s] signal ● YELLOW"])
    _ = game.press("u", "[s] signal ● GREEN")
    game.quit()
    records = saved().progress?.records else panic("it's not practice")
    expect records.record(7) == 4 * 2550 and records.weeks_on(7) == 1
  })
}

test "a game that's killed comes back at the last whole hour" with scenarios {
  set_time_limit(120s)
  on_a_machine(() => {
    var game = GameProcess.new("--seed 7")
    for (keys, until) in [(" ", "09:50"), ("z", "10:10"), ("v", "10:30")] {
      _ = game.press(keys, until)
    }

    game.kill()
    game = GameProcess.new()
    shown = game.press("", "PAUSED")
    expect shown.contains("Monday 10:00") and shown.contains("Lettuce 7")
    expect shown.count("@@@@") == 1 and shown.lines()[2].contains("@@@@") and saved().day.now == 480
  })
}

fn expect_back_after_kill(options: Str, keys: Str, until: Str, back_at: Str) {
  var game = GameProcess.new(options)
  _ = game.press(keys, until)
  game.kill()
  game = GameProcess.new()
  expect game.press("", "q to quit").contains(back_at)
  game.kill()
}

test "there's a save at 08:00, at 18:00 and when the week is finished" with scenarios {
  on_a_machine(() => {
    write_file("book", logbook_at_dusk(5))
    expect_back_after_kill("", " ", "REPORT", "after 1 try")
    expect_back_after_kill("", "r", "08:05", "Friday 08:00")
    expect_back_after_kill("--new", "", "Space to play", "Space to play")
    expect_back_after_kill("--new", " ", "08:05", "Monday 08:00")

    write_file("book", logbook_at_dusk(5))
    expect_back_after_kill("", " ", "REPORT", "REPORT")
    expect_back_after_kill("", "\r", "First week", "First week")
    expect_back_after_kill("", "\r", "08:05", "Monday 08:00")
  })
}

test "Ctrl-Z saves, so a game that's then killed comes back where it was" with scenarios {
  on_a_machine(() => {
    var game = GameProcess.new("--seed 7")
    _ = game.press(" 123z", "08:20")
    _ = game.press(" ", "PAUSED")
    game.process.type_text("\x1a")
    scenarios.wait(100ms)
    game.kill()
    game = GameProcess.new()
    shown = game.press("", "PAUSED")
    expect_shown(shown, ["Monday 08:20", "Lettuce 7"])
    expect shown.count("gate OPEN") == 3
  })
}

test "Not saved shows until a save works, and a failed save on leaving says why" with scenarios {
  set_time_limit(120s)
  on_a_machine(() => {
    var game = GameProcess.new("--seed 7")
    _ = game.press(" ", "08:30")
    set_disk_fault(:full)
    expect not game.press("", "08:59").contains("Not saved")
    expect game.press("", "09:00").contains("Not saved")
    _ = game.press("", "09:30")
    set_disk_fault(:ok)
    expect game.press("", "09:59").contains("Not saved")
    expect not game.press("", "10:00").contains("Not saved")
    _ = game.press("", "10:15")
    set_disk_fault(:full)
    _ = game.press("", "10:30")
    game.process.type_text("qy")
    expect game.process.wait_for_exit(1s) == 1
    expect_shown(game.last_words(), ["couldn't save", "full"])

    set_disk_fault(:ok)
    game = GameProcess.new()
    shown = game.press("", "PAUSED")
    expect shown.contains("Monday 10:00") and not shown.contains("Not saved")
  })
}

test "a signal in the middle of a slow save loses nothing, and counts nothing twice"
    with scenarios {
  on_a_machine(() => {
    write_file("book", logbook_at_dusk(5))
    var game = GameProcess.new()
    _ = game.press(" ", "REPORT")
    set_disk_fault(:slow(200ms))
    game.process.type_text("\r")
    scenarios.wait(each(50ms, 250ms, 450ms))
    game.process.signal(each(:term, :hup))
    expect game.process.wait_for_exit(5s) is not none
    expect not game.process.terminal_output().contains("couldn't save")
    expect saved().is_week_finished() and saved().progress?.records.weeks.size == 1
  })
}

test "a backup that's copied over the logbook during a game is left alone" with scenarios {
  set_time_limit(120s)
  on_a_machine(() => {
    is_logbook = each(true, false)
    backup = if is_logbook { logbook_at_weeks_report(8) } else { copy "hello".bytes }
    var game = GameProcess.new("--seed 7")
    _ = game.press(" 123z", "08:05")
    copy_over_logbook(backup)
    expect game.press("", "09:00").lines()[0].contains("Not saved")
    game.process.type_text("qy")
    expect game.process.wait_for_exit(1s) == 1 and read_file_bytes("book") == backup
    said = game.process.terminal_output()
    expect said.contains("couldn't save") and said.contains("changed")
    if is_logbook {
      game = GameProcess.new()
      _ = game.press("", "THE WEEK'S REPORT FOR SEED 8")
    }
  })
}

test "saves work again once what was copied over the logbook is removed or emptied" with scenarios {
  set_time_limit(120s)
  on_a_machine(() => {
    var game = GameProcess.new("--seed 7")
    _ = game.press(" 123z", "08:05")
    copy_over_logbook("hello")
    expect game.press("", "09:30").contains("Not saved")
    if each(true, false) { scenarios.remove_file("book") } else { copy_over_logbook("") }
    expect not game.press("", "10:00").contains("Not saved") and saved().day.now == 480
  })
}

test "a disk that stalls past a signal's five seconds loses that save, and not the logbook"
    with scenarios {
  on_a_machine(() => {
    var game = GameProcess.new("--seed 7")
    _ = game.press(" ", "08:20")
    set_disk_fault(:slow(7s))
    game.process.signal(:term)
    expect game.process.wait_for_exit(20s) is not none
    set_disk_fault(:ok)
    expect saved().day.now == 0
  })
}

test "Ctrl-C and SIGTERM keep their status when the last save fails, and it says so"
    with scenarios {
  on_a_machine(() => {
    var game = GameProcess.new("--seed 7")
    _ = game.press(" ", "08:05")
    copy_over_logbook("hello")
    is_ctrl_c = each(true, false)
    if is_ctrl_c { game.process.type_text("\x03") } else { game.process.signal(:term) }

    // As in a shell, 143 stands for an end by SIGTERM.
    expect game.process.wait_for_exit(1s) == if is_ctrl_c { 130 } else { 143 }
    expect game.last_words().contains("couldn't save the logbook")
    expect scenarios.read_file("book") == "hello"
  })
}

test "a backup that's copied over a game's logbook is in use, and one that's moved there isn't"
    with scenarios {
  set_time_limit(120s)
  on_a_machine(() => {
    backup = logbook_at_weeks_report(8)
    var game = GameProcess.new("--seed 7")
    _ = game.press(" ", "08:05")
    if each(true, false) {
      copy_over_logbook(backup)
      expect_refusal("", 1, "it's in use by another game")
    } else {
      write_file("backup", backup)
      io.rename("backup", "book")
      var second = GameProcess.new()
      _ = second.press("", "THE WEEK'S REPORT FOR SEED 8")
    }
  })
}
