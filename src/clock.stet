// The game's time, which is counted in ticks from the start of the keeper's shift.

pub const ticks_per_minute = 4
pub const ticks_per_hour = 60 * ticks_per_minute
const opening_hour = 8
const closing_hour = 18

// The last tick of the day.
pub const nightfall = (closing_hour - opening_hour) * 60 * ticks_per_minute

// How long a tick lasts for the player.
pub const tick_length = 100ms

pub type Tick = Int where 0 <= it <= nightfall

// Returns what the station clock shows, such as "08:05".
pub fn time_of_day(tick: Tick) -> Text {
  minutes = opening_hour * 60 + tick / ticks_per_minute
  "{(minutes / 60).zero_pad(2)}:{(minutes % 60).zero_pad(2)}"
}

// Writes a number of ticks as minutes, with nothing rounded away.
pub fn as_minutes(ticks: Int) -> Text {
  require ticks >= 0

  whole = ticks / ticks_per_minute
  fraction = ["", "¼", "½", "¾"][ticks % ticks_per_minute]
  if whole == 0 and ticks > 0 { fraction } else { "{whole}{fraction}" }
}

expect time_of_day(0) == "08:00"
expect time_of_day(263) == "09:05"
expect time_of_day(nightfall) == "18:00"
expect [0, 1, 4, 6, 403].map(ticks => as_minutes(ticks)) == ["0", "¼", "1", "1½", "100¾"]
