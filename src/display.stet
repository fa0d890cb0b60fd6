// Stands between the view and a terminal that may stop taking output, as on a stalled link.
//
// That gives term_ui three troubles:
// - Some of its writes block the whole program, so that not even a signal could get the game saved.
//   Here all output goes into a backlog, which is sent by a wait that a signal can cancel.
// - While a frame waits for the terminal, it reads no keys, but its timers go on. `lag` tells the
//   view how long that has lasted, so that it can stop the clock.
// - Keys that piled up behind a frame are read together, however far apart they were typed, so an
//   Esc would turn the next one into Alt and that key. Just after a hold-up, such an Esc is
//   dropped.
import screen_io { ScreenIo }
import system { Stdout }
import tasks
import terminal { Screen }

// The two ports are shared because the view runs in a task of its own.
shared port Output = Backlog { add, unsent, drop_first }
default Output = Backlog {}

type Backlog { bytes: List<u8> = [] }

fn Backlog.add(edit self, bytes: [u8]) { @bytes.extend(bytes) }

fn Backlog.unsent(self) -> List<u8> { @bytes }

fn Backlog.drop_first(edit self, count: Size) { @bytes.remove_range(0, count) }

// How long the terminal keeps the frames waiting.
shared port HoldUps = Stopwatch { start_wait, end_wait, lag, is_catching_up }
default HoldUps = Stopwatch {}

// term_ui takes an Esc and a key that comes within this time of it for Alt and that key.
const alt_time = 50ms

// The keys that were typed during a hold-up have all been read by this long after it.
const catch_up_time = 500ms

type Stopwatch {
  waiting_since: MonotonicTime? = none,
  // When the last wait ended that was long enough for an Esc and a later key to pile up.
  held_up_until: MonotonicTime? = none,
}

fn Stopwatch.start_wait(edit self) { @waiting_since = Clock.monotonic() }

fn Stopwatch.end_wait(edit self) {
  if @lag() >= alt_time { @held_up_until = Clock.monotonic() }
  @waiting_since = none
}

fn Stopwatch.lag(self) -> Duration {
  since = @waiting_since else return 0s
  Clock.monotonic() - since
}

fn Stopwatch.is_catching_up(self) -> Bool {
  @held_up_until is some(end) and Clock.monotonic() - end < catch_up_time
}

// How long the frame that's being drawn has waited for the terminal, or 0 if none is waiting.
pub fn lag() -> Duration { HoldUps.lag() }

// A pseudo-terminal that has filled up wakes its writer only once it's nearly empty, which makes a
// slow one look frozen. It has room much sooner, so a write that's waiting is tried afresh.
const retry_time = 100ms

// Waits until the terminal has taken the backlog, or the task is canceled.
fn send() {
  HoldUps.start_wait()
  while not tasks.is_canceled() {
    bytes = Output.unsent()
    if bytes.is_empty() { break }
    match tasks.limit_waits(retry_time, () => Stdout.write_unbuffered(bytes, 0)) {
      // A terminal that fails has hung up, which ends the game.
      :done | :failed(_) | :malformed => Output.drop_first(bytes.size)
      :torn(sent) => Output.drop_first(sent)
      :canceled | :timed_out => {}
    }
  }

  HoldUps.end_wait()
}

// Writes what's left of the backlog. That may block for good, so save the game first.
pub fn flush() {
  bytes = Output.unsent()
  Stdout.write(bytes)
  Output.drop_first(bytes.size)
}

// Drops each Esc that would make Alt of the key after it. The game has no use for Esc itself.
//
// Esc [ and Esc O begin the codes for keys such as the arrows, Delete and F1, so they're spared.
// Without its Esc, the rest of a code would be read as typing, and Delete's [3~ would work gate 3.
fn without_alt(typed: [u8]) -> List<u8> {
  var kept = List<u8>()
  for at, byte in typed {
    is_alt = byte == '\x1b' and typed.get(at + 1) is some(next) and next is not '[' | 'O'
    if not is_alt { kept.push(byte) }
  }

  kept
}

pub data Display { screen: Screen }

pub Display is ScreenIo {
  forward size, palette, is_full_screen, hold, release

  fn read(self, max_bytes: Size) -> ScreenIo.read {
    match ScreenIo.read(max_bytes) {
      :bytes(typed) if HoldUps.is_catching_up() => :bytes(without_alt(typed))
      other => other
    }
  }

  fn draw(self, text: Str) -> ScreenIo.draw {
    Output.add(text)
    send()
    :done
  }

  fn write(self, text: Str) { Output.add(text) }

  // A program that's continued takes the screen back, and then draws.
  fn wait_for_resize(self) -> ScreenIo.wait_for_resize {
    with Stdout = ToBacklog {}, ScreenIo = @screen.io() { ScreenIo.wait_for_resize() }
  }

  // The shell needs its screen back before the program stops, so this one has to block.
  fn suspend(self) -> ScreenIo.suspend {
    flush()
    ScreenIo.suspend()
  }
}

type ToBacklog {}

ToBacklog is Stdout {
  forward write_unbuffered

  fn write(self, bytes: [u8]) { Output.add(bytes) }

  fn flush(self) -> Stdout.flush { :done }
}
