// How long a train makes a tortoise hide in its shell.
import ./route { Row, Track }
import ./train { Speed, Train, caution_speed }

const ticks_per_excess_speed = 2
const ticks_per_row = 4

// `distance` is in rows.
pub fn hiding_ticks(speed: Speed, distance: Size) -> Size {
  claim result == max(2 * (speed - 16) - 4 * distance, 0)

  // A train that's crawling or standing frightens nobody.
  claim if speed <= caution_speed { result == 0 }
  claim result <= 64

  max((speed - caution_speed) * ticks_per_excess_speed - distance * ticks_per_row, 0)
}

pub proof fn faster_or_nearer_is_worse(slow: Speed, fast: Speed, near: Size, far: Size) {
  require slow <= fast, near <= far

  claim hiding_ticks(slow, far) <= hiding_ticks(fast, near)
  claim if hiding_ticks(slow, far) > 0 and (slow < fast or near < far) {
    hiding_ticks(slow, far) < hiding_ticks(fast, near)
  }
}

// The rows from a tortoise to the train's rails, plus the way along them from the crossing to the
// nearest part of the train. On the screen, two columns are as long as a row.
pub fn distance(passing: Train, track: Track, row: Row) -> Size {
  claim result == rows_away(passing, track, row)

  north_rail = route.north_rail(track)
  across = max(north_rail - row, max(row - (north_rail + 1), 0))
  along = max(-passing.nose, max(passing.tail() - train.crossing_width, 0))
  across + along / (2 * train.column)
}

// The same distance, worked out from where things are on the ground. It shares no helper or
// constant with the code, so that one slip can't change both.
spec fn rows_away(passing: Train, track: Int, row: Int) -> Int {
  to_nearer_rail = min((row - (5 * track + 2)).abs(), (row - (5 * track + 3)).abs())
  tail = passing.nose - passing.kind.length
  gap = if passing.nose < 0 { -passing.nose } else if tail > 512 { tail - 512 } else { 0 }
  to_nearer_rail + gap / 64
}

// The hiding time that NOTES.md gives, for one track's train if it has one.
pub spec fn scare_from(passing: Train?, track: Int, row: Int) -> Int {
  current = passing else return 0
  max(2 * (current.speed - 16) - 4 * rows_away(current, track, row), 0)
}
