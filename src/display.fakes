// Runs the real main on a terminal that a test can stall, in simulated time. A test gets these
// fakes by `with display`.
import io
import sockets { FakeSignals }
import system { FakeDisk, FakeEnv, FakeLog, FakeStdin, FakeStdout }
import unix { FakeTerminal }
import extra/tui
import ./clock
import ./game { Game }
import ./helpers/logbooks { saved }
import ./main as program
import ./saved_game

with Env = FakeEnv.new(),
  Fs, Disk, FileInfo, FileControl = FakeDisk.new(),
  Log = FakeLog.new(),
  Signals = FakeSignals.new(),
  Stdin = FakeStdin { input: [], stays_open: true },
  Stdout, Console = FakeStdout.new(),
  Terminal = FakeTerminal.new(),
  Wire = FakeWire {}

// The way from the game to the player's screen.
pub shared port Wire = FakeWire { stall, flow, accept, is_full, block, logbook_when_blocked }

// `room` is how many more bytes it will take, or none if it takes them all.
type FakeWire { room: Size? = none, logbook: List<u8>? = none }

const wire_flows = tasks.Notify.new()

fn FakeWire.stall(edit self, room: Size) { @room = room }

fn FakeWire.flow(edit self) {
  @room = none
  wire_flows.wake_all()
}

fn FakeWire.is_full(self) -> Bool { @room == 0 }

// Returns how many of these bytes it took.
fn FakeWire.accept(edit self, size: Size) -> Size {
  left = @room else return size
  @room = max(left - size, 0)
  min(left, size)
}

// A plain write that finds no room blocks the whole program. If the wire never flows again, the
// logbook stays as it was at the first of them.
fn FakeWire.block(edit self, logbook: [u8]) {
  if @logbook is none { @logbook = copy logbook }
}

fn FakeWire.logbook_when_blocked(self) -> List<u8>? { @logbook }

type OverWire {}

// Passes on as much as the wire takes before the wait is cut short, and returns how much that was.
fn pass_on(data: [u8]) -> Int {
  var sent = 0
  loop {
    taken = Wire.accept(data.size - sent)
    Stdout.write(data[sent..sent + taken])
    sent += taken
    if sent == data.size or wire_flows.wait(forever) is not :woke { return sent }
  }
}

OverWire is Stdout {
  forward flush

  fn write(self, data: [u8]) {
    if Wire.accept(data.size) < data.size { Wire.block(Fs.files["book"]) }
    Stdout.write(data)
  }

  fn write_unbuffered(self, data: [u8], more_ms: Int) -> Stdout.write_unbuffered {
    var sent = pass_on(data)
    if 0 < sent < data.size and more_ms > 0 {
      sent += tasks.uncanceled(Duration.from_ms(more_ms), () => pass_on(data[sent..]))
    }

    if sent == data.size { :done } else if sent == 0 { :canceled } else { :torn(sent) }
  }
}

const key_pressed = tasks.Notify.new()

// FakeStdin doesn't wake a read for input that's added while it waits.
OverWire is Stdin {
  forward read_into, open_file, stat_file

  fn read(self, max_bytes: Int) -> Stdin.read {
    if key_pressed.wait_until(() => not Stdin.input.is_empty()) {
      Stdin.read(max_bytes)
    } else {
      :canceled
    }
  }
}

pub fn wait(time: Duration) { _ = tasks.sleep(time) }

pub fn press(keys: Str) {
  Stdin.input.extend(keys)
  key_pressed.wake_all()
}

pub fn screen() -> Text {
  var pane = tui.Pane.new(80, 24, 0)
  _ = pane.push(Stdout.out)
  pane.frame(0).text()
}

// Starts seed 7's Monday, or the logbook's day, with three gates open and a head of lettuce down.
// From then on it's up to the player, who has to end the game. Returns its status.
pub fn play(player: concurrent fn()) -> u8 {
  run_as_written()
  Env.arguments = ["--logbook", "book", "--seed", "7"]
  (status, _) = tasks.all(
    () => with Stdin, Stdout = OverWire {} { program.main() },
    () => {
      wait(40ms)
      press(" 123z")
      wait(10ms)  // The player starts halfway to the first tick.
      player()
    },
  )

  status
}

pub fn saved_time() -> Text { clock.time_of_day(saved().day.now) }

// What the station clock shows on the player's screen.
pub fn time_shown() -> Text { screen().words().get(1) else panic("there's no clock") }

pub fn wait_until(time: Str) {
  while time_shown() != time { wait(clock.tick_length) }
}

// The game that's left in the logbook if the wire never flows again.
pub fn saved_for_good() -> Game {
  saved_game.decode(Wire.logbook_when_blocked() else io.read("book"))
}
