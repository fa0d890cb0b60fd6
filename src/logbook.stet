// What the player has achieved, this week and before.
import ./records { Records }
import ./week { Week }

pub data Logbook { week: Week, records: Records }

pub fn Logbook.new(take records: Records = Records.new()) -> Logbook {
  Logbook { week: Week.new(), records }
}
