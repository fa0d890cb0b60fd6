// The path over the railroad, in rows from north to south. It begins and ends on a verge, which is
// a row of safe grass, and there's another between each track and the next.

pub const track_count = 3

// A verge and the four rows of the track below it.
pub const rows_per_track = 5
pub const last_row = track_count * rows_per_track

pub type Track = Int where 0 <= it < track_count
pub type Row = Int where 0 <= it <= last_row

// Each heading has a lane of its own, so tortoises never meet head on.
pub table Heading | step: Int | start: Row | goal: Row {
  south           | 1         | 0          | last_row
  north           | -1        | last_row   | 0
}

// Returns none for a verge.
pub fn track_at(row: Row) -> Track? {
  claim every track: Track {
    (result == some(track)) == (5 * track + 1 <= row <= 5 * track + 4)
  }

  if row % rows_per_track == 0 { none } else { row / rows_per_track }
}

// A track's two middle rows hold its rails, and the outer two its gate.
pub fn north_rail(track: Track) -> Row { track * rows_per_track + 2 }
