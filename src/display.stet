// Stands between the view and a terminal that may stop taking output, as on a stalled link.
//
// While a frame waits for the terminal, term_ui reads no keys, but its timers go on.
import screen_io { ScreenIo }

// It's shared because the view runs in a task of its own.
shared port Output = Backlog { set_waiting_since, waiting_since }
default Output = Backlog {}

type Backlog { since: MonotonicTime? = none }

fn Backlog.set_waiting_since(edit self, since: MonotonicTime?) { @since = since }

fn Backlog.waiting_since(self) -> MonotonicTime? { @since }

// How long the frame that's being drawn has waited for the terminal, or 0 if none is waiting.
pub fn lag() -> Duration {
  since = Output.waiting_since() else return 0s
  Clock.monotonic() - since
}

pub data Display {}

pub Display is ScreenIo {
  forward size, palette, is_full_screen, hold, release, read, write, wait_for_resize, suspend

  fn draw(self, text: Str) -> ScreenIo.draw {
    Output.set_waiting_since(Clock.monotonic())
    outcome = ScreenIo.draw(text)
    Output.set_waiting_since(none)
    outcome
  }
}
