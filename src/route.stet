// The path over the railroad, in rows from north to south. It begins and ends on a verge, which is
// a row of safe grass, and there's another between each track and the next.

pub const track_count = 3

// A verge and the four rows of the track below it.
pub const rows_per_track = 5
pub const last_row = track_count * rows_per_track

pub type Track = Int where 0 <= it < track_count
pub type Verge = Int where 0 <= it <= track_count
pub type Row = Int where 0 <= it <= last_row

// Each heading has a lane of its own, so tortoises never meet head on.
pub table Heading | step: Int | start: Row | goal: Row {
  south           | 1         | 0          | last_row
  north           | -1        | last_row   | 0
}

// Returns none for a verge.
pub fn track_at(row: Row) -> Track? {
  claim every track: Track {
    (result == some(track)) == (5 * track + 1 <= row <= 5 * track + 4)
  }

  if row % rows_per_track == 0 { none } else { row / rows_per_track }
}

// A track's two middle rows hold its rails, and the outer two its gate.
pub fn north_rail(track: Track) -> Row { track * rows_per_track + 2 }

// The verge at this row, or else the next one that a tortoise will come to.
pub fn verge_ahead(row: Row, heading: Heading) -> Verge {
  match heading {
    :south => row.ceil_div(rows_per_track)
    :north => row / rows_per_track
  }
}

expect [0, 1, 4, 5, 14].map(row => Int(verge_ahead(row, :south))) == [0, 1, 1, 1, 3]
expect [15, 14, 11, 10, 1].map(row => Int(verge_ahead(row, :north))) == [3, 2, 2, 2, 0]
