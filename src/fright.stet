// How long a train makes a tortoise hide in its shell.
import ./route { Row, Track }
import ./train { Speed, Train, caution_speed }

const ticks_per_excess_speed = 2
const ticks_per_row = 4

// `distance` is in rows.
pub fn hiding_ticks(speed: Speed, distance: Size) -> Size {
  // A train that's crawling or standing frightens nobody.
  claim if speed <= caution_speed { result == 0 }
  claim result <= 64

  max((speed - caution_speed) * ticks_per_excess_speed - distance * ticks_per_row, 0)
}

pub proof fn faster_or_nearer_is_worse(slow: Speed, fast: Speed, near: Size, far: Size) {
  require slow <= fast, near <= far

  claim hiding_ticks(slow, far) <= hiding_ticks(fast, near)
  claim if hiding_ticks(slow, far) > 0 and (slow < fast or near < far) {
    hiding_ticks(slow, far) < hiding_ticks(fast, near)
  }
}

// The rows from a tortoise to the train's rails, plus the way along them from the crossing to the
// nearest part of the train. On the screen, two columns are as long as a row.
pub fn distance(passing: Train, track: Track, row: Row) -> Size {
  north_rail = route.north_rail(track)
  across = max(north_rail - row, max(row - (north_rail + 1), 0))
  along = max(-passing.nose, max(passing.tail() - train.crossing_width, 0))
  across + along / (2 * train.column)
}
