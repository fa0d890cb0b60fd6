// The picture of the crossing: the route's rows, with a row of meadow above and below.
import extra/tui { Color, Frame, Style }
import ./crossing { Crossing }
import ./keys
import ./line { Line }
import ./palette { bold, ink }
import ./route { Heading, Row, Track, Verge }
import ./sprites
import ./tortoise { Tortoise }
import ./train { Aspect, Train }

const crossing_start = train.sight / train.column
const crossing_columns = train.crossing_width / train.column
const crossing_end = crossing_start + crossing_columns

pub const columns = crossing_end + crossing_start
pub const rows = route.last_row + 3

// The room for one tortoise, with its head and a mark over its tail.
const slot_columns = 6
const longest_queue = 5

const meadow = "  ,      \"    .   ✿     ,    \"                    .    ,    ✿      \"     .   ,  "

pub fn draw(day: Crossing) -> Frame {
  var frame = Frame.new((columns, rows))
  frame.put(0, 0, meadow, ink(palette.leaf, palette.grass))
  frame.put(0, rows - 1, sprites.mirrored(meadow), ink(palette.leaf, palette.grass))
  for verge in 0..=route.track_count { draw_verge(edit frame, verge, day.lettuce.is_on(verge)) }
  for track in 0..route.track_count { draw_track(edit frame, track, day.lines[track]) }
  for heading in Heading.all {
    for row in 0..=route.last_row {
      here =
        day.tortoises.filter(walker => walker.place == :at(row) and walker.visit.heading == heading)
      draw_queue(edit frame, here, heading, row)
    }

    draw_leavers(edit frame, day, heading)
  }

  frame
}

fn frame_row(row: Row) -> Int { row + 1 }

fn is_eastbound(track: Track) -> Bool { track != 1 }

fn draw_verge(edit frame: Frame, verge: Verge, has_lettuce: Bool) {
  y = frame_row(verge * route.rows_per_track)
  frame.put(0, y, " ".repeat(columns), ink(palette.leaf, palette.grass))
  if has_lettuce {
    frame.put(columns / 2 - 2, y, "@@@@", bold(palette.green, palette.grass))
  } else {
    frame.put(columns / 2 - 2, y, "[{keys.lettuce[verge]}]", ink(palette.shell, palette.grass))
  }
}

fn draw_track(edit frame: Frame, track: Track, state: Line) {
  y = frame_row(route.north_rail(track))
  for rail in [y, y + 1] {
    frame.put(0, rail, "═╪══".repeat(columns / 4), ink(palette.faint, palette.ballast))
    frame.put(crossing_start, rail, "═".repeat(crossing_columns), ink(palette.gray, palette.boards))
  }

  draw_gate(edit frame, track, state)
  draw_signal(edit frame, track, state.signal)
  if state.train is some(passing) { draw_train(edit frame, track, passing) }
}

const label_style = ink(palette.gray, palette.ballast)

// A gate has a barrier on each side of its track.
fn draw_gate(edit frame: Frame, track: Track, state: Line) {
  y = frame_row(route.north_rail(track)) - 1
  (word, color, barrier) = gate_look(state.is_gate_open, state.is_locked())
  for edge in [y, y + 3] {
    frame.put(0, edge, " ".repeat(columns), label_style)
    frame.put(crossing_start - 1, edge, "▐", ink(color, palette.ballast))
    frame.put(crossing_start, edge, barrier.repeat(crossing_columns), ink(color, palette.boards))
    frame.put(crossing_end, edge, "▌", ink(color, palette.ballast))
  }

  frame.put(crossing_start - 18, y, "[{keys.gates[track]}] gate", label_style)
  frame.put(crossing_start - 9, y, word, bold(color, palette.ballast))
}

fn draw_signal(edit frame: Frame, track: Track, signal: Aspect) {
  y = frame_row(route.north_rail(track)) - 1
  lamp = "● {signal.name.upper_ascii()}"
  frame.put(crossing_end + 3, y, "[{keys.signals[track]}] signal", label_style)
  frame.put(crossing_end + 14, y, lamp, bold(lamp_color(signal), palette.ballast))
}

table gate_look(is_open: Bool, is_locked: Bool) -> (Str, Color, Str) {
  true  | _     => ("OPEN", palette.green, " ")
  false | false => ("SHUT", palette.white, "━")
  false | true  => ("LOCKED", palette.red, "╳")
}

table lamp_color(signal: Aspect) -> Color {
  :green  => palette.green
  :yellow => palette.yellow
  :red    => palette.red
}

// Arrows ahead of the train show its stopping distance. The gate locks when they reach the
// crossing.
fn draw_train(edit frame: Frame, track: Track, passing: Train) {
  nose = crossing_start + passing.nose.ceil_div(train.column)
  reach =
    crossing_start + (passing.nose + train.stopping_distance(passing.speed)).ceil_div(train.column)
  arrow = if passing.brake is :emergency { "*" } else if is_eastbound(track) { "»" } else { "«" }
  for index, picture in sprites.train_picture(passing.kind) {
    y = frame_row(route.north_rail(track)) + index
    put_along(
      edit frame,
      track,
      nose - picture.char_count(),
      y,
      picture,
      sprites.train_color(passing.kind),
    )
  }

  if not passing.has_reached_crossing() {
    put_along(
      edit frame,
      track,
      nose,
      frame_row(route.north_rail(track)) + 1,
      arrow.repeat(reach - nose),
      palette.yellow,
    )
  }
}

// Counts `x` from the side that this track's trains come from.
fn put_along(edit frame: Frame, track: Track, x: Int, y: Int, picture: Str, color: Color) {
  style = ink(color, palette.ballast)
  if is_eastbound(track) { return frame.put(x, y, picture, style) }
  frame.put(columns - x - picture.char_count(), y, sprites.mirrored(picture), style)
}

// The southbound lane is on the west, and its queue goes back to the west. The other mirrors it.
// `x` is the column just past the picture's head, as it would be in the southbound lane.
fn put_in_lane(edit frame: Frame, heading: Heading, x: Int, y: Int, picture: Str, style: Style) {
  match heading {
    :south => frame.put(x - picture.char_count(), y, picture, style)
    :north => frame.put(columns - x, y, sprites.mirrored(picture), style)
  }
}

const lane_end = crossing_start + slot_columns

fn draw_queue(edit frame: Frame, queue: [Tortoise], heading: Heading, row: Row) {
  ground = if route.track_at(row) is none { palette.grass } else { palette.boards }
  for position, walker in queue.first_items(longest_queue) {
    (picture, color) = tortoise_look(walker)
    put_in_lane(
      edit frame,
      heading,
      lane_end - position * slot_columns,
      frame_row(row),
      picture,
      ink(color, ground),
    )
  }

  if queue.size > longest_queue {
    x = if heading is :south { 2 } else { columns - 5 }
    frame.put(x, frame_row(row), "+{queue.size - longest_queue}", bold(palette.white, ground))
  }
}

fn tortoise_look(walker: Tortoise) -> (Text, Color) {
  shell = sprites.shell(walker.visit.age)
  if walker.hiding > 0 { return ("{shell} ", palette.gray) }
  if walker.basking > 0 { return ("z{shell}_", palette.blue) }
  match walker.mood() {
    :content => ("{shell}o", palette.shell)
    :restless => ("?{shell}o", palette.yellow)
    :fed_up => ("!{shell}o", palette.red)
  }
}

const ticks_per_meadow_column = 3

// Those who are across plod off through the meadow, each a little ahead of the next.
fn draw_leavers(edit frame: Frame, day: Crossing, heading: Heading) {
  leavers = day.tortoises.filter_map(walker => match walker.place {
    :across(when) if walker.visit.heading == heading => some((day.now - when, walker.visit.age))
    else => none
  })

  y = if heading is :south { rows - 1 } else { 0 }
  var x = lane_end - slot_columns
  for (ticks_since, age) in leavers.sorted_by(leaver => leaver.0) {
    x = max(x + slot_columns, lane_end + ticks_since / ticks_per_meadow_column)
    put_in_lane(
      edit frame,
      heading,
      x,
      y,
      "{sprites.shell(age)}o",
      ink(palette.shell, palette.grass),
    )
  }
}
