// A game that has been put down, as the bytes of a logbook: a title line, the game and a checksum.
import bytes { Bytes }
import crc
import ./clock { Tick }
import ./crossing { Crossing }
import ./game { Action, Game, Refusal }
import ./progress { Progress }
import ./schedule { Shift }

data SavedGame {
  shift: Shift,
  day: Crossing,
  is_in_help: Bool,
  last_refusal: (Refusal, Tick)?,
  progress: Progress,
  last_control: Action? = none,
}

SavedGame is Bytes {
  is_saved = true
  progress as "logbook"  // Earlier releases saved it under this name.
}

pub const title = "Tortoise Crossing logbook\n"
const checksum_size = 4

pub fn encode(game: Game) -> List<u8> {
  body = bytes.encode(SavedGame {
    shift: game.shift,
    day: game.day,
    is_in_help: game.phase is :help,
    last_refusal: game.last_refusal,
    last_control: game.last_control,
    progress: game.progress else panic("practice is never saved"),
  })

  concat([title, body, crc.crc32(0, body).be_bytes()])
}

pub type Flaw = not_a_logbook | damaged

// A day that was running comes back paused.
pub fn decode(contents: [u8]) -> Game {
  rest = contents.strip_prefix(title) else fail Flaw.not_a_logbook
  if rest.size < checksum_size { fail Flaw.damaged }
  body = rest[..rest.size - checksum_size]
  if rest.be32(body.size) != some(crc.crc32(0, body)) { fail Flaw.damaged }
  saved = bytes.try_decode<SavedGame>(body) else fail Flaw.damaged
  Game {
    shift: saved.shift,
    day: saved.day,
    phase: if saved.is_in_help { :help } else { :paused },
    last_refusal: saved.last_refusal,
    last_control: saved.last_control,
    progress: saved.progress,
  }
}

// The clock, the trains, the tortoises, the controls, the tries and the records all come back.
pub fn comes_back_the_same(game: Game) -> Bool {
  require game.progress is not none

  claim succeeds and result

  decode(encode(game)) == Game { ..game, phase: if game.phase is :help { :help } else { :paused } }
}
