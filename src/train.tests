import ./clock
import ./helpers/player { new_week }
import ./helpers/samples { play_until, tick_at }

fn Train.drive_for(edit self, ticks: Int, is_obstructed: Bool, signal: Aspect = :green) {
  for _ in 0..ticks {
    if not @has_left() { @drive(signal, is_obstructed) }
  }
}

expect [0, 2, 3, 6, 48].map(speed => stopping_distance(speed)) == [0, 0, 1, 6, 552]

test "a train comes from out of sight, and reaches a clear crossing on time" {
  var train = Train.new(each(Kind.all))
  expect train.nose < -sight
  train.drive_for(approach_ticks - 1, false)
  expect not train.has_reached_crossing()
  train.drive(:green, false)
  expect train.has_reached_crossing() and train.speed == train.kind.top_speed
}

test "an obstruction that appears at any tick stops the train, unless it's committed" {
  var train = Train.new(each(Kind.all))
  train.drive_for(each(0..approach_ticks), false)
  was_committed = train.is_committed()
  train.drive_for(200, true)
  if was_committed {
    expect train.has_left()
  } else {
    expect train.speed == 0 and -2 * column < train.nose <= 0
  }
}

test "an obstruction that clears before the last safe moment costs nothing" {
  var train = Train.new(:express)
  train.drive_for(48, true)
  train.drive_for(12, false)
  expect train.nose == 1 and train.speed == 48
}

test "an emergency stop goes on after the way clears, and the brakes then recharge" {
  var train = Train.new(:express)
  train.drive_for(49, true)
  expect train.brake is :emergency
  train.drive_for(23, false)
  expect train.brake == :halted(30)
  train.drive_for(30, false)
  expect train.speed == 0
  train.drive(:green, false)
  expect train.speed == 1
}

test "a train stops at a red signal without its emergency brake, and starts at once on green" {
  var train = Train.new(each(Kind.all))
  is_obstructed = each(false, true)
  for _ in 0..200 {
    train.drive(:red, is_obstructed)
    expect train.brake is :released
  }

  expect train.speed == 0 and train.nose == 0
  train.drive(:green, false)
  expect train.has_reached_crossing()
}

test "a standing train doesn't start toward an obstruction" {
  var train = Train.new(:local)
  train.drive_for(200, true, :red)
  train.drive_for(5, true, :green)
  expect train.nose == 0 and train.brake is :released
}

test "a yellow signal takes a train over the crossing at a crawl, and then lets it go" {
  var train = Train.new(each(Kind.all))
  for _ in 0..400 {
    train.drive_for(1, false, :yellow)
    if train.has_reached_crossing() and not train.has_passed() {
      expect train.speed == caution_speed
    }
  }

  expect train.has_left() and train.speed == train.kind.top_speed
}

test "a train overruns a signal that turns red too late, and slows to a crawl without stopping" {
  var train = Train.new(:express)
  train.drive_for(55, false)
  for ticks in 1..=300 {
    had_passed = train.has_passed()
    train.drive_for(1, false, :red)
    if not had_passed { expect train.speed == max(48 - ticks, 16) }
  }

  expect train.has_left()
}

test "an express that overruns a red signal crawls over the crossing, and keeps its gate locked" {
  var player = new_week()
  play_until(edit player.sitting.game, tick_at("08:38"))
  _ = player.press(" dd ")
  var reached: Text? = none, crawling: Text? = none
  loop {
    player.sitting.game.tick()
    express = player.sitting.game.day.lines[2].train else panic("it's gone")
    time = clock.time_of_day(player.sitting.game.day.now)
    if express.has_passed() { break }
    if express.has_reached_crossing() and reached is none { reached = time }
    if express.speed == 16 and crawling is none { crawling = time }
    if crawling is not none { expect express.speed == 16 }
    if time == "08:50" { expect player.press("3").contains("[3] gate LOCKED") }
  }

  expect reached == "08:39" and crawling == "08:46"
  play_until(edit player.sitting.game, tick_at("08:55"))
  expect player.press("3").contains("[3] gate OPEN")
}

test "a train stands for seven and a half minutes after an emergency stop" {
  var train = Train.new(each(Kind.all))
  while train.speed > 0 { train.drive(:green, true) }
  var ticks_stood = 0
  loop {
    train.drive(:green, false)
    if train.speed > 0 { break }
    ticks_stood += 1
  }

  expect clock.as_minutes(ticks_stood) == "7½"
}
