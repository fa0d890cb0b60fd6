import ./helpers/player { new_week }
import ./helpers/samples { crossing_with, play_until, run_until, tick_at, visit }
import ./helpers/screens { invisible_text }
import ./tortoise { Age, Mood, Visit }

fn lines_of(day: Crossing) -> List<Text> { draw(day).text().lines().map(text => "{text}") }

test "an express locks its gate, and a tortoise pulls in its head before one who is farther off" {
  var day = crossing_with([(0, :express, 100)], [visit(1), visit(1, heading: :north)])
  run_until(edit day, 50)
  expect lines_of(day)[1].contains("▄▆▄o") and lines_of(day)[2].contains("[1] gate SHUT")
  run_until(edit day, 92)
  expect not lines_of(day)[1].contains("o") and lines_of(day)[1].contains("▄▆▄")
  expect lines_of(day)[2].contains("[1] gate LOCKED") and lines_of(day)[16].contains("o▄▆▄")
}

test "a halted train is drawn just short of the crossing, from either side" {
  var day = crossing_with([(0, :local, 100), (1, :local, 100)], [])
  for track in [0, 0, 1, 1] { day.change_signal(track) }
  run_until(edit day, 200)
  expect lines_of(day)[3].contains("█▀█▀██▀▙{"═".repeat(16)}═╪")
  expect lines_of(day)[8].contains("╪══{"═".repeat(16)}▟▀██▀█▀█")
  expect lines_of(day)[2].contains("[a] signal ● RED")
}

test "a long queue is counted, and shows its impatience until it's fed" {
  var day = crossing_with([], List.filled(8, visit(1)))
  run_until(edit day, 250)
  expect lines_of(day)[1].count("!▄▆▄o") == 5 and lines_of(day)[1].contains("+3")
  day.drop_lettuce(0)
  day.tick()
  expect lines_of(day)[1].contains("@@@@") and not lines_of(day)[1].contains("!")
}

test "a restless tortoise has a ?, until there's lettuce on its own strip" {
  var player = new_week()
  for (time, on_top, at_bottom, typed) in [
    ("09:09", 0, 0, ""),
    ("09:10", 0, 1, ""),
    ("09:12", 1, 1, "v"),
    ("09:13", 1, 0, ""),
  ] {
    play_until(edit player.sitting.game, tick_at(time))
    marks = player.screen().lines().map(text => text.count("?"))
    expect marks[2] == on_top and marks[17] == at_bottom
    expect marks[..23].sum() == on_top + at_bottom
    _ = player.press(typed)
  }
}

test "tortoises who are across walk off without overlapping" {
  var day = crossing_with([], List.filled(3, visit(1)))
  for track in 0..3 { day.work_gate(track) }
  run_until(edit day, 160)
  expect lines_of(day)[rows - 1].count("▄▆▄o") == 3
}

test "a tortoise who is hiding on a track can be seen on a terminal with 16 colors" {
  var day = crossing_with([(1, :express, 100)], [visit(70)])
  day.work_gate(0)
  run_until(edit day, 110)
  expect day.tortoises[0].track() == 0 and day.tortoises[0].hiding > 0
  expect draw(day).text().contains("▄▆▄")
  expect invisible_text(draw(day), :ansi16).filter(text => text.contains("▄▆▄")) == []
}

test "a train that's waiting for a basking tortoise isn't drawn under it" {
  var day = crossing_with([(0, :local, 80)], [Visit { ..visit(1, :ancient), basks_at: 2 }])
  day.work_gate(0)
  for _ in 0..2 { day.change_signal(0) }
  run_until(edit day, 110)
  expect lines_of(day)[3].contains("█▀█▀██▀▙z▄▇▇▄_")
}

// What's drawn on either side of the crossing's 16 columns, at this row of the route.
fn beside_the_crossing(day: Crossing, row: Row) -> List<Char> {
  cells = lines_of(day)[row + 1].pad_end(80).char_list()
  cells[..32] + cells[48..]
}

test "a tortoise on a track is drawn within the crossing, whatever its age, lane or mood" {
  guest = Visit { ..visit(1, each(Age.all), each(Heading.all)), basks_at: 7 }
  var day = crossing_with([], [guest]), deserted = crossing_with([], [])
  mood = each(Mood.all)
  while day.tortoises[0].mood() != mood { day.tick() }
  for track in 0..3 {
    day.work_gate(track)
    deserted.work_gate(track)
  }

  day.tick()
  while day.tortoises[0].place is :at(row) {
    if row % 5 != 0 {
      expect beside_the_crossing(day, row) == beside_the_crossing(deserted, row)
    }

    run_until(edit day, day.now + 5)
  }
}
