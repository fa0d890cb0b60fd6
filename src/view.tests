import colors { ColorSupport }
import random
import ./app { Phase }
import ./logbook { Logbook }
import ./records { FinishedWeek }
import ./schedule
import ./helpers/player { Player, friday_game, game_at_dusk, new_week, small_game }
import ./helpers/samples {
  crossing_with, friday, monday, play_until, playing, random_action, run_until, tick_at, visit,
}
import ./helpers/screens { expect_shown, invisible_text, question, squeezed }

test "the clock runs" {
  var player = small_game()
  expect player.wait(8).contains("08:02")
}

test "the header counts tortoises and lost minutes as they happen" {
  var player = small_game()
  _ = player.press("123")
  expect player.wait(210).contains("Across 1   Gave up 0   Lost 2½ min")
}

test "the game waits while the window is too small, and is centered in a large one" {
  var player = small_game()
  player.session.resize(each((79, 24), (80, 23)))
  expect player.wait(20).contains("needs 80 columns") and player.app.day.now == 0
  player.session.resize((100, 30))
  expect player.wait(4).lines()[3].starts_with("           Monday 08:01")
}

test "a window of any size can be drawn" (width: u8, height: u8) {
  var player = small_game()
  player.session.resize((Int(width), Int(height)))
  expect player.wait(1).contains("[1] gate") == (width >= 80 and height >= 24)
}

test "nightfall brings the report, which stays as it is" {
  var player = game_at_dusk()
  shown = player.wait(1)
  expect_shown(shown, [
    "REPORT FOR MONDAY",
    "★★★★☆",
    "Minutes lost by trains    10¼   1 of 2 trains late",
    "Tortoises who gave up       1   Doris",
    "Stranded at nightfall       1",
    "Safely across               0",
    "The worst delay was to the 17:49 express on track 3: 10¼ min.",
    "--day monday --seed 7",
  ])

  _ = player.press("3az ?")
  expect player.wait(10) == shown
}

test "the report page writes the lost minutes, and the stars and verdict that they earn" {
  (late_ticks, minutes, stars, verdict) = each(
    (80, "20", "★★★★★", "Slow and steady"),
    (81, "20¼", "★★★★☆", "A good day's work"),
    (242, "60½", "★★★☆☆", "The stationmaster sighs"),
    (483, "120¾", "★★☆☆☆", "building a tunnel"),
    (961, "240¼", "★☆☆☆☆", "A hare has applied"),
  )

  var day = crossing_with([(0, :local, clock.nightfall - late_ticks)], [])
  day.work_gate(0)
  run_until(edit day, clock.nightfall)
  var player = Player.new(playing(day))
  shown = player.screen()
  expect shown.contains(" {minutes}   1 of 1 trains late")
  expect shown.contains(stars) and shown.contains(verdict)
}

test "from the report, the player can go on, try again or quit" {
  (typed, heading) = each(("\r", "Tuesday 08:00"), ("r", "Monday 08:00"), ("qy", "REPORT"))
  var player = game_at_dusk()
  _ = player.wait(1)
  expect player.press(typed).contains(heading) and player.session.has_quit() == (typed == "qy")
}

test "every frame of a day can be drawn, and no news is cut off, whatever is pressed" {
  set_time_limit(120s)
  var player = Player.new(App.new(schedule.Shift { seed: 3, weekday: :friday }, :playing))
  var rng = random.new(each(1, 2))
  while not player.app.day.is_over() {
    at = rng.below(100)
    if at < 11 { _ = player.press("123asdzxcvu"[at..at + 1]) }
    _ = player.wait(1)
    expect news.latest(player.app).text.char_count() < columns
  }

  expect player.screen().contains("REPORT FOR FRIDAY")
}

fn expect_all_visible(app: App) {
  for is_asking_to_quit in [false, true] {
    frame = draw(App { ..app, is_asking_to_quit })
    for support in [ColorSupport.ansi16, :ansi256] { expect invisible_text(frame, support) == [] }
  }
}

test "all that's drawn stands out from its background, in 16 colors or 256" (
  shift: schedule.Shift,
) {
  set_time_limit(120s)
  var app = App.new(shift), rng = random.new(shift.seed)
  for phase in [Phase.help, :paused, :playing] {
    app.phase = phase
    expect_all_visible(app)
  }

  while not app.day.is_over() {
    app.act(random_action(edit rng))
    play_until(edit app, app.day.now + 60)
    expect_all_visible(app)
  }
}

test "the day's report has this try's score, the standing score and the week's total" {
  var player = new_week()
  for (typed, score, standing, total) in [
    ("123", "4830¾", "4830¾ after 1 try", "4830¾"),
    ("r", "450", "450 after 2 tries", "450"),
    ("r2", "2255¼", "450 after 3 tries", "450"),
    ("\r", "480", "480 after 1 try", "930"),
  ] {
    shown = player.play_day(typed)
    expect squeezed(shown).contains(
      "This try's score {score}\nStanding score {standing}\nWeek's total so far {total}\n"
    )
    expect player.wait(5) == shown and not shown.contains("Practice")
  }
}

test "practice says so on every page, has a score but no week, and goes on after Friday" {
  var player = friday_game()
  expect player.screen().contains("Practice") and player.press(" ").contains("Practice")
  shown = squeezed(player.play_day(""))
  expect shown.contains("Practice") and shown.contains("This try's score 645\nEnter for Monday")
  expect player.press("\r").contains("Monday 08:00    Practice") and player.app.shift.seed == 8
}

test "Enter on Friday's report shows the week's, with each day's standing try and the totals" {
  var player = new_week()
  for typed in ["123", "r", "r2", "\r", "\r", "\r", "\r"] { _ = player.play_day(typed) }
  shown = player.press("\r")
  expect squeezed(shown) == """
    ▄▆▄o THE WEEK'S REPORT FOR SEED 7 o▄▆▄
    Stars Lost minutes Gave up Stranded Score Tries
    Monday 1 ★ 0 30 0 450 3
    Tuesday 1 ★ 0 32 0 480 1
    Wednesday 1 ★ 0 35 0 525 1
    Thursday 1 ★ 0 30 0 450 1
    Friday 1 ★ 0 43 0 645 1
    Total 5 ★ 0 170 0 2550 7
    First week on this seed
    Recent seeds Record Weeks
    Seed 7 2550 1
    Enter for seed 8 r to play this week again q to quit
    """

  _ = player.press("1az ?")
  expect player.wait(5) == shown
  expect squeezed(player.press("q\rr")) == squeezed(shown)
    .replace("Enter for seed 8 r to play this week again q to quit", squeezed(question))
  expect player.press("n") == shown
}

test "r plays the seed's week afresh against its record, and Enter goes on to the next seed" {
  (first, second, outcome) = each(
    ("", "2", "4641 5\n2091 min behind the record"),
    ("2", "", "2550 5\nNew record, by 2091 min"),
    ("", "", "2550 5\nEquals the record"),
  )

  var player = new_week()
  _ = player.play_week(first)
  expect player.press("r").contains("Monday 08:00")
  expect player.play_week(second).contains(outcome)
  expect player.press("\r").contains("Monday 08:00")
  expect player.play_week("").contains("""
    Total 5 ★ 0 176 4 2700 5
    First week on this seed
    Recent seeds Record Weeks
    Seed 8 2700 1
    Seed 7 2550 2
    """)
}

test "the week's report has room for five of the longest seeds" {
  var book = Logbook.new()
  last = u64.max_value() - 1
  for back in reverse 1..=5 {
    book.records.add(FinishedWeek { seed: last - u64(back), score: 399_999 })
  }

  var player = Player.new(App.new(schedule.Shift { ..monday, seed: last }, :playing, book))
  shown = player.play_week("123")
  expect shown.count("\nSeed ") == 5 and shown.contains("SEED {last} o▄▆▄")
  expect shown.ends_with(
    "Seed {last - 4} 99999¾ 1\nEnter for seed {last + 1} r to play this week again q to quit"
  )
}

fn Player.expect_room_for_not_saved(self) {
  var other = copy self
  saved = other.screen()
  other.app.is_unsaved = true
  unsaved = other.screen()
  expect unsaved.contains("Not saved")
  expect squeezed(unsaved.replace("Not saved", "")) == squeezed(saved)
  expect_all_visible(other.app)
}

test "Not saved hides nothing, on any page or beside the longest header" {
  wednesday = schedule.Shift { seed: 7, weekday: :wednesday }
  var player = Player.new(App.new(wednesday, :help, Logbook.new()))
  player.expect_room_for_not_saved()

  // Every train is held all day. The morning's tortoises give up, and the afternoon's get across.
  _ = player.press(" aassdd")
  play_until(edit player.app, clock.nightfall / 2)
  _ = player.press("123")
  play_until(edit player.app, clock.nightfall - 1)
  player.expect_room_for_not_saved()
  _ = player.wait(1)
  player.expect_room_for_not_saved()
  for _ in 0..2 { _ = player.play_day("\r") }
  _ = player.press("\r")
  player.expect_room_for_not_saved()
  player.session.resize((60, 20))
  player.expect_room_for_not_saved()
}

test "Not saved doesn't crowd the question out of a tiny window" {
  var player = new_week()
  player.app.is_unsaved = true
  player.session.resize((40, 2))
  expect player.press("q").words().list().join(" ").starts_with(squeezed(question))
}

test "the help says whether the game is saved" {
  var player = new_week(), learner = friday_game()
  expect player.press("?").contains("The logbook saves on the hour")
  expect learner.screen().contains("nothing is saved")
}

const too_late = "It's too late to take that lettuce back."
const nothing_to_take_back = "There's nothing to take back."

test "u is offered in the help, and in the whole line of keys, running or paused" {
  var player = new_week()
  expect player.screen().lines()[23]
    == "1 2 3 gates  a s d signals  z x c v lettuce  u undo  Space pause  ? help  q quit"
  expect player.press(" ").lines()[23].contains("u to undo")
  expect_shown(squeezed(player.press("?")), ["u Undo Takes back your last control.", "walking"])
}

test "u shuts a gate that was opened by a slip, and saves the day's score" {
  var player = new_week()
  expect player.press("2u").contains("[2] gate SHUT")
  expect_shown(squeezed(player.play_day("")), [
    "lost by trains 0 ",
    "who gave up 30 ",
    "This try's score 450\n",
  ])
  expect squeezed(player.play_day("r2")).contains("This try's score 2255¼\n")
}

test "u goes back one step only" {
  var player = new_week()
  expect_shown(player.press(" 13u"), ["[1] gate OPEN", "[3] gate SHUT"])
  expect_shown(player.press("u"), ["[1] gate OPEN", "[3] gate SHUT", nothing_to_take_back])
  expect player.press("1").contains("[1] gate SHUT")
  shown = player.press("u")
  expect shown.contains("[1] gate OPEN") and not shown.contains(nothing_to_take_back)
}

test "u gives a signal the color that it showed before" {
  var player = new_week()
  expect player.press(" ssu").contains("[s] signal ● YELLOW")
  expect player.press("ssu").contains("[s] signal ● RED")
}

test "u passes over a refused control, and takes lettuce back until its 30 minutes are over" {
  (time, basket, is_too_late) = each(("08:29", "Lettuce 8", false), ("08:30", "Lettuce 7", true))
  var player = new_week()
  expect player.press("axx").contains("There's still lettuce there.")
  play_until(edit player.app, tick_at(time))
  shown = player.press("u")
  expect_shown(shown, [basket, "[a] signal ● YELLOW"])
  expect shown.contains(too_late) == is_too_late and not shown.contains("@@@@")
}

test "lettuce can be taken back from waiting tortoises only before they've had any" {
  var player = new_week()
  play_until(edit player.app, tick_at("08:20"))
  waiting = copy player.app.day
  expect waiting.tortoises.count(walker => walker.place == :at(15)) == 2
  expect player.press(" vu").contains("Lettuce 8") and player.app.day == waiting
  _ = player.press("v ")
  play_until(edit player.app, tick_at("08:21"))
  expect_shown(player.press("u"), [too_late, "@@@@", "Lettuce 7"])
}

test "lettuce that has lured a basking tortoise can't be taken back" {
  var player = new_week()
  _ = player.press("123")
  play_until(edit player.app, tick_at("08:32"))
  expect player.app.day.tortoises.any(walker => walker.track() == 0 and walker.basking > 0)
  _ = player.press("z")
  play_until(edit player.app, tick_at("08:33"))
  expect_shown(player.press("u"), [too_late, "Lettuce 7"])
}

test "u shuts a gate long afterward, but doesn't call off the emergency stop for it" {
  var player = new_week()
  _ = player.press("2")
  play_until(edit player.app, tick_at("09:17"))
  stopping = "The local train on track 2 is making an emergency stop!"
  expect player.screen().contains(stopping)
  expect_shown(player.press("u"), ["[2] gate SHUT", stopping])
  expect player.wait(20).contains("The local train on track 2 is recharging its brakes.")
  play_until(edit player.app, tick_at("18:00"))
  expect_shown(squeezed(player.screen()), ["lost by trains 11 ", "This try's score 461\n"])
}

test "u does nothing in the help, the question or the report, and a new try has nothing for it" {
  var player = new_week()
  _ = player.press("d")
  expect player.press("?u ").contains("[d] signal ● YELLOW")
  expect player.press("qun").contains("[d] signal ● YELLOW")
  expect player.press("u").contains("[d] signal ● GREEN")
  ending = player.play_day("d")
  at_nightfall = copy player.app
  expect player.press("u") == ending and player.app == at_nightfall
  expect_shown(player.press("ru"), ["Monday 08:00", nothing_to_take_back])
}

test "an express that overruns a red signal crawls over the crossing, and keeps its gate locked" {
  var player = new_week()
  play_until(edit player.app, tick_at("08:38"))
  _ = player.press(" dd ")
  var reached: Text? = none, crawling: Text? = none
  loop {
    player.app.tick()
    express = player.app.day.lines[2].train else panic("it's gone")
    time = clock.time_of_day(player.app.day.now)
    if express.has_passed() { break }
    if express.has_reached_crossing() and reached is none { reached = time }
    if express.speed == 16 and crawling is none { crawling = time }
    if crawling is not none { expect express.speed == 16 }
    if time == "08:50" { expect player.press("3").contains("[3] gate LOCKED") }
  }

  expect reached == "08:39" and crawling == "08:46"
  play_until(edit player.app, tick_at("08:55"))
  expect player.press("3").contains("[3] gate OPEN")
}
