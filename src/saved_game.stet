// A game that has been put down, as the bytes of a logbook: a title line, the game and a checksum.
import bytes { Bytes }
import crc
import ./app { Action, App, Refusal }
import ./clock { Tick }
import ./crossing { Crossing }
import ./progress { Progress }
import ./schedule { Shift }

data SavedGame {
  shift: Shift,
  day: Crossing,
  is_in_help: Bool,
  last_refusal: (Refusal, Tick)?,
  progress: Progress,
  last_control: Action? = none,
}

SavedGame is Bytes {
  is_saved = true
  progress as "logbook"
}

pub const title = "Tortoise Crossing logbook\n"
const checksum_size = 4

pub fn encode(app: App) -> List<u8> {
  body = bytes.encode(SavedGame {
    shift: app.shift,
    day: app.day,
    is_in_help: app.phase is :help,
    last_refusal: app.last_refusal,
    last_control: app.last_control,
    progress: app.progress else panic("practice is never saved"),
  })

  concat([title, body, crc.crc32(0, body).be_bytes()])
}

pub type Flaw = not_a_logbook | damaged

// A day that was running comes back paused, and the question about quitting isn't up.
pub fn decode(contents: [u8]) -> App {
  rest = contents.strip_prefix(title) else fail Flaw.not_a_logbook
  if rest.size < checksum_size { fail Flaw.damaged }
  body = rest[..rest.size - checksum_size]
  if rest.be32(body.size) != some(crc.crc32(0, body)) { fail Flaw.damaged }
  game = bytes.try_decode<SavedGame>(body) else fail Flaw.damaged
  App {
    shift: game.shift,
    day: game.day,
    phase: if game.is_in_help { :help } else { :paused },
    last_refusal: game.last_refusal,
    last_control: game.last_control,
    progress: game.progress,
  }
}

// The clock, the trains, the tortoises, the controls, the tries and the records all come back.
pub fn comes_back_the_same(app: App) -> Bool {
  require app.progress is not none

  claim succeeds and result

  decode(encode(app)) == App {
    ..app,
    phase: if app.phase is :help { :help } else { :paused },
    is_asking_to_quit: false,
    is_save_due: false,
    is_unsaved: false,
    report_wait: 0,
  }
}
