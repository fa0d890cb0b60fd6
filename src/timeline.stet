// The timetable as a strip for each track, along which trains slide left until they're due.
import extra/tui { Frame, Style }
import ./clock
import ./crossing { Crossing }
import ./line { Service }
import ./palette { bold, ink }
import ./route
import ./sprites
import ./train

// The column that stands for the present. Each one to its right is a minute later.
const now_column = 10

pub fn draw(day: Crossing, columns: Size) -> Frame {
  var frame = Frame.new((columns, route.track_count))
  for track, state in day.lines {
    frame.put(now_column, track, "·".repeat(columns), ink(palette.faint))

    // A train that's overdue stays at the front, on top of any that are stuck behind it.
    for service in reverse state.services { draw_service(edit frame, track, service, day.now) }
    frame.put(0, track, " Track {track + 1} ┃", bold(palette.white))
  }

  frame
}

// A train's bar is as long as it takes to pass at full speed.
fn draw_service(edit frame: Frame, y: Int, service: Service, now: Int) {
  kind = service.kind
  ticks_ahead = (service.arrival else max(service.due, now)) - now
  passing_ticks = (train.crossing_width + kind.length) / kind.top_speed
  label = if service.arrival is none and service.late_ticks > 0 {
    "{kind.title}, {clock.as_minutes(service.late_ticks)} min late "
  } else {
    kind.title.pad_end(passing_ticks / clock.ticks_per_minute)
  }

  style = Style { ..ink(sprites.train_color(kind)), reverse: true }
  frame.put(now_column + ticks_ahead.ceil_div(clock.ticks_per_minute), y, label, style)
}
