// Plays the real main over several sittings, on a simulated machine whose logbook is "book".
import extra/tui
import server/scenarios { HostProcess, read_file_bytes, run_command, start_command, write_file }
import ../clock
import ../main as program
import ./logbooks { logbook_at_dusk, overwrite_in_place }

pub fn on_a_machine(scene: fn()) { scenarios.run(program.main, autostart: false, scene) }

pub type GameProcess { pub process: HostProcess, pane: tui.Pane, bytes_seen: Size = 0 }

pub fn GameProcess.new(options: Str = "") -> GameProcess {
  process = start_command("--logbook book {options}", has_terminal: true)
  GameProcess { process, pane: tui.Pane.new(80, 24, 0) }
}

pub fn at_fridays_report() -> GameProcess {
  write_file("book", logbook_at_dusk(5))
  var game = GameProcess.new()
  _ = game.press(" ", "Enter for the week's report")
  game
}

pub fn GameProcess.screen(edit self) -> Text {
  output = @process.terminal_output()
  _ = @pane.push(output.bytes[@bytes_seen..])
  @bytes_seen = output.size
  @pane.frame(0).text()
}

// Types the keys, and returns the first screen that has the text.
pub fn GameProcess.press(edit self, keys: Str, until: Str) -> Text {
  @process.type_text(keys)
  for _ in 0..=clock.nightfall {
    scenarios.wait(clock.tick_length)
    shown = @screen()
    if shown.contains(until) { return shown }
  }

  panic("it didn't show {until}, but {@screen()}")
}

pub fn GameProcess.quit(self) {
  @process.type_text("qy")
  expect @process.wait_for_exit(1s) == 0
}

pub fn GameProcess.kill(self) {
  @process.signal(:kill)
  expect @process.wait_for_exit(1s) is not none
}

// What it wrote once it had put the terminal back.
pub fn GameProcess.last_words(self) -> Text {
  output = @process.terminal_output()
  (_, after_the_screen) = output.cut_text("\x1b[?1049l")
  after_the_screen else panic("it didn't put the terminal back")
}

pub fn expect_refusal(options: Str, status: Int, message: Str) {
  before = read_file_bytes("book")
  ended = run_command("--logbook book {options}", has_terminal: true)
  said = ended.stdout + ended.stderr
  expect ended.exit_code == status and said.contains(message) and not said.contains("\x1b[?1049h")
  expect read_file_bytes("book") == before
}

// As cp does it, so that it's the same file with new contents.
pub fn copy_over_logbook(contents: [u8]) {
  scenarios.main_host().run_function(() => {
    overwrite_in_place("book", contents) catch e { panic("{e}") }
  })
}
