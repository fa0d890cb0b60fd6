// The day's totals, and the keeper's rating.
import ./clock
import ./crossing { Crossing }
import ./line { Service }

pub data Report {
  trains: Size,
  late_trains: Size,
  late_ticks: Int,
  across: Size,
  gave_up: Size,
  // Those who are neither across nor gone. At nightfall, they're stranded.
  unfinished: Size,
}

// The ticks from when each train was due until it came, or until now if it hasn't.
spec fn ticks_overdue(services: [Service], now: Int) -> Int {
  services.sum(service => max((service.arrival else now) - service.due, 0))
}

pub fn Report.new(day: Crossing) -> Report {
  claim never panics
  claim result.late_ticks == day.lines.sum(each_line => ticks_overdue(each_line.services, day.now))
  claim result.across == day.tortoises.count(walker => walker.place is :across(_))
  claim result.gave_up == day.tortoises.count(walker => walker.place is :gave_up(_))
  claim result.across + result.gave_up + result.unfinished == day.tortoises.size
  claim result.late_trains == day.lines.sum(
    each_line => each_line.services.count(service => (service.arrival else day.now) > service.due)
  )

  Report {
    trains: day.lines.sum(each_line => each_line.services.size),
    late_trains: day.lines.sum(
      each_line => each_line.services.count(service => service.late_ticks > 0)
    ),
    late_ticks: day.lines.sum(each_line => each_line.late_ticks()),
    across: day.tortoises.count(walker => walker.place is :across(_)),
    gave_up: day.tortoises.count(walker => walker.place is :gave_up(_)),
    unfinished: day.tortoises.count(walker => walker.place is :expected | :at(_)),
  }
}

// A tortoise who doesn't get across weighs as much as this many lost minutes.
pub const minutes_per_tortoise = 15

// What counts against the keeper at the end of the day, in ticks.
pub fn Report.score(self) -> Int {
  claim result == @late_ticks + 4 * 15 * (@gave_up + @unfinished)

  @late_ticks + (@gave_up + @unfinished) * minutes_per_tortoise * clock.ticks_per_minute
}

pub const most_stars = 5

pub fn Report.stars(self) -> Int {
  // A star is lost for going over each of 20, 60, 120 and 240 minutes.
  spec ticks = @late_ticks + 4 * 15 * (@gave_up + @unfinished)
  claim if ticks >= 0 {
    result == 5 - [20, 60, 120, 240].count(minutes => ticks > 4 * minutes)
  }

  stars_for(@score().ceil_div(clock.ticks_per_minute))
}

table stars_for(score_minutes: Int) -> Int {
  0..=20    => 5
  21..=60   => 4
  61..=120  => 3
  121..=240 => 2
  else      => 1
}
