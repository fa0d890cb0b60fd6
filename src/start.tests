// What the options do with a logbook, and which logbooks are refused.
import file_details
import server/scenarios { read_file_bytes, write_file }
import ./helpers/logbooks { logbook_at_dusk, saved }
import ./helpers/machine { GameProcess, expect_refusal, on_a_machine }

test "--seed resumes its own week and refuses to drop another, which --new does" with scenarios {
  on_a_machine(() => {
    write_file("book", logbook_at_dusk(2))
    expect_refusal(
      "--seed 8",
      2,
      "seed 7 is under way. Leave out --seed to go on with it, or add --new",
    )
    var game = GameProcess.new("--seed 7")
    expect game.press("", "PAUSED").contains("Tuesday 17:59")
    _ = game.press(" ", "REPORT")
    _ = game.press("\r ", "Wednesday 08:00")
    game.quit()
    expect_refusal("--seed 8", 2, "seed 7 is under way")

    game = GameProcess.new("--new --seed 8")
    _ = game.press("", "Space to play")
    _ = game.press(" ", "Monday 08:00")
    _ = game.press("", "08:01")
    game.quit()
    expect_refusal("--seed 7", 2, "seed 8 is under way")
  })
}

test "a week isn't under way before its first tick or once it's finished, and records are kept"
    with scenarios {
  on_a_machine(() => {
    write_file("book", logbook_at_dusk(5))
    var game = GameProcess.new()
    _ = game.press(" ", "REPORT")
    _ = game.press("\r", "First week")
    game.quit()
    records = saved().progress?.records else panic("it's not practice")
    for (options, seed) in [("--seed 7", 7), ("--seed 9", 9), ("", 9), ("--new --seed 3", 3)] {
      game = GameProcess.new(options)
      _ = game.press("", "Space to play")
      game.quit()
      expect saved().shift.seed == u64(seed) and saved().progress == Progress.new(records)
    }
  })
}

test "practice neither reads nor writes the logbook, and can't be --new" with scenarios {
  on_a_machine(() => {
    if each(false, true) { write_file("book", "hello") }
    before = read_file_bytes("book")
    var game = GameProcess.new("--day friday --seed 7")
    expect game.press(" ", "Friday 09:01").contains("Practice")
    game.quit()
    expect read_file_bytes("book") == before
    expect_refusal("--day friday --new", 2, "can't be used with --new")
  })
}

test "a file that's damaged or isn't a logbook is refused and left alone, even with --new"
    with scenarios {
  on_a_machine(() => {
    real = logbook_at_dusk(1)
    var changed = copy real
    changed[100] ^= 1
    for (contents, reason) in [
      ("hello".bytes, "not a logbook"),
      (real[..real.size / 2], "damaged"),
      (changed[..], "damaged"),
    ] {
      write_file("book", contents)
      for options in ["", "--new"] { expect_refusal(options, 1, "logbook book: it's {reason}") }
    }
  })
}

test "a logbook that's read-only, or missing and can't be made, is refused" with scenarios {
  on_a_machine(() => {
    if each(false, true) {
      write_file("book", logbook_at_dusk(1))
      scenarios.main_host().run_function(() => {
        file_details.chmod("book", 0o444) catch e { panic("{e}") }
      })
    } else {
      scenarios.main_host().edit_disk(disk => disk.denied.push("book"))
    }

    for options in ["", "--new"] { expect_refusal(options, 1, "can't use the logbook") }
  })
}

test "a second game on a logbook is refused, and the first plays on" with scenarios {
  on_a_machine(() => {
    var game = GameProcess.new("--seed 7")
    _ = game.press(" ", "08:01")
    for options in ["", "--new"] { expect_refusal(options, 1, "logbook book: it's in use") }
    _ = game.press("", "08:10")
    game.quit()
    expect saved().day.now == 40
  })
}
