// These tests run the real main on a fake terminal. Time is simulated, so waiting takes no time.
import sockets { FakeSignals }
import system { FakeDisk, FakeEnv, FakeLog, FakeStdin, FakeStdout }
import unix { FakeTerminal }

fn env_with_home() -> FakeEnv {
  var env = FakeEnv.new()
  env.vars["HOME"] = "/here"
  env
}

with Env = env_with_home(),
  Fs, Disk, FileInfo, FileControl = FakeDisk.new(),
  Log = FakeLog.new(),
  Signals = FakeSignals.new(),
  Stdin = FakeStdin { input: [], stays_open: true },
  Stdout, Console = FakeStdout.new(),
  Terminal = FakeTerminal.new()

test "q and then y quits, and the terminal is put back" {
  // If a key were lost, the program would rightly keep running.
  run_as_written()
  Stdin.after(2s, "qy")
  expect main() == 0 and Terminal.mode is :normal
  expect Stdout.out.contains("Space to play")
}

test "Ctrl-C ends the game at once, even at the question, and isn't a success" {
  run_as_written()
  Stdin.after(500ms, each("", " q"))
  Stdin.after(1s, "\x03")
  expect main() == 130 and Terminal.mode is :normal
}

test "the terminal is put back after SIGTERM, even at the question" {
  run_as_written()  // If the signal were lost, the program would rightly keep running.
  Stdin.after(500ms, each("", " q"))
  Signals.after(1s, :term)
  _ = main()
  expect Terminal.mode is :normal and Signals.exit_signal == :term
}

test "it says so if there's no terminal" {
  Terminal.attached = false
  expect main() == 1 and Log.lines.any(line => line.contains("can't use the terminal"))
}

test "a whole day runs in four minutes, and ends in the report for the day and seed asked for" {
  set_time_limit(120s)
  run_as_written()
  Env.arguments = ["--day", "thursday", "--seed", "42"]
  Stdin.after(1s, " ")
  Stdin.after(242s, "qy")
  expect main() == 0 and Stdout.out.contains("--day thursday --seed 42")
}

test "a wrong option is refused before the screen is taken" {
  Env.arguments = [each("--day=sunday", "--seed=-1", "--seed=18446744073709551616")]
  expect main() == 2 and Stdout.out.is_empty()
}

test "the logbook is in the home folder, and only practice can do without one" {
  run_as_written()
  (has_home, is_practice) = (each(false, true), each(false, true))
  if not has_home { Env.vars.clear() }
  if is_practice { Env.arguments = ["--day", "monday"] }
  Stdin.after(1s, "qy")
  is_refused = not has_home and not is_practice
  expect main() == (if is_refused { 1 } else { 0 }) and Stdout.out.is_empty() == is_refused
  expect Log.lines.any(line => line.contains("no home folder")) == is_refused
  expect io.exists("/here/.tortoise-crossing") == (has_home and not is_practice)
}
