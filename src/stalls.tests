// These tests run the real main on a terminal that stops taking output, in simulated time. That
// terminal is in display.fakes.
import io
import sim
import unix { SignalKind }
import ./clock
import ./display {
  Wire, play, press, saved_for_good, saved_time, screen, time_shown, wait, wait_until,
}
import ./game { Action, Game }
import ./helpers/logbooks { logbook_at_dusk, saved }
import ./helpers/samples { monday }
import ./progress { Progress }

with display

test "Space on a frozen terminal pauses the day about where it froze" {
  status = play(() => {
    wait_until("08:10")
    Wire.stall(0)
    wait(5s)
    press(" ")
    wait(60s)
    Wire.flow()
    wait(5s)
    expect "08:10" <= time_shown() <= "08:15"
    expect screen().contains("PAUSED") and screen().contains("Lost 0 min")
    press("qy")
  })

  expect status == 0
}

test "with nothing typed, the day runs on from there at its usual rate" {
  status = play(() => {
    wait_until("08:10")
    Wire.stall(0)
    wait(65s)
    Wire.flow()
    wait(10ms)
    expect "08:10" <= time_shown() <= "08:15"
    wait_until("08:20")
    wait(4s)
    expect time_shown() == "08:30"
    press("qy")
  })

  expect status == 0
}

test "leaving a terminal that has filled up doesn't play the day out" {
  (keys, expected_status) = each(("qy", 0), ("\x03", 130))
  status = play(() => {
    Wire.stall(16 << 10)
    wait(20s)
    press(keys)
    wait(4m)
    Wire.flow()
  })

  expect status == u8(expected_status) and saved().shift == monday and saved_time() <= "08:50"
  expect saved().progress == Progress.new()
}

test "an Esc that's typed on a frozen terminal doesn't swallow the next key" {
  _ = play(() => {
    Wire.stall(0)
    for key in ["\x1b", "\x1b", "a", "\x1b[A", "\x1b", " "] {
      wait(1s)
      press(key)
    }

    Wire.flow()
    wait(1s)
    expect screen().contains("PAUSED") and screen().contains("[a] signal ● YELLOW")

    // On a terminal that's working, these are Alt and a key, which do nothing.
    press("\x1ba\x1b ")
    wait(1s)
    expect screen().contains("PAUSED") and screen().contains("[a] signal ● YELLOW")
    press("qy")
  })
}

test "a Delete that's typed on a frozen terminal isn't taken for the 3 in its code" {
  _ = play(() => {
    Wire.stall(0)
    wait(1s)
    press("\x1b[3~")
    wait(1s)
    Wire.flow()
    wait(1s)
    expect screen().contains("[3] gate OPEN")
    press("qy")
  })
}

// A pseudo-terminal makes room about 1,800 bytes at a time, and doesn't say when it has.
test "a terminal that's only slow plays on, and Space still pauses it" {
  _ = play(() => {
    for round in 0..22 {
      if round == 20 { press(" ") }
      Wire.stall(1800)
      wait(1s)
    }

    Wire.flow()
    wait(10ms)
    expect screen().contains("PAUSED") and "08:30" <= time_shown() <= "08:50"
    press("qy")
  })
}

// It begins some time into the day, with some room left in a buffer.
data Stall { start_ms: Moments, room: Room, seconds: u8 }
type Moments = Int where 0 <= it <= 2000
type Room = Int where 0 <= it <= 4000

// Returns once the wire has no room, with how many ticks the player can have seen by then.
fn Stall.begin(self) -> Int {
  started = Clock.monotonic()
  wait(Duration.from_ms(@start_ms))
  Wire.stall(@room)
  while not Wire.is_full() { wait(10ms) }
  (Clock.monotonic() - started + 50ms).ms() / 100
}

table Typed | key: Str {
  gate      | "1"
  signal    | "a"
  take_back | "u"
  space     | " "
  escape    | "\x1b"
}

type Typing = List<(Moments, Typed)> where it.size <= 8

test "no stall costs more than two seconds of the day, or loses, repeats or reorders a key" (
  stall: Stall,
  typing: Typing,
) {
  set_time_limit(120s)
  var expected = Game.new(monday, :playing)

  // The last control is a signal, since it may be too late to take the lettuce back.
  for action in [Action.gate(0), :signal(1)] { expected.act(action) }
  for (_, typed) in typing {
    match typed {
      :gate => expected.act(:gate(0))
      :signal => expected.act(:signal(0))
      :take_back => expected.take_back()
      :space => expected.play_or_pause()
      :escape => {}
    }
  }

  _ = play(() => {
    press("s")
    ticks_seen = stall.begin()
    for (pause_ms, typed) in typing {
      wait(Duration.from_ms(pause_ms))
      press(typed.key)
      if typed is :escape { wait(100ms) }  // Any sooner, and the next key is rightly Alt and that.
    }

    wait(1s * Int(stall.seconds))
    Wire.flow()
    wait(3s)
    expect screen().contains("PAUSED") == (expected.phase is :paused)
    press("\x03")
    wait(1s)

    // The timer takes a moment to start again.
    ticks_since = if expected.phase is :paused { 0 } else { 30 }
    expect ticks_seen + ticks_since - 2 <= saved().day.now <= ticks_seen + ticks_since + 20
  })

  (line, expected_line) = (saved().day.lines[0], expected.day.lines[0])
  expect line.is_gate_open == expected_line.is_gate_open and line.signal == expected_line.signal
  expect saved().last_control == expected.last_control
}

test "a signal saves the game on a terminal that never comes back" {
  (signal, delay) = (each(SignalKind.term, :hup), each(15s, 100ms))
  _ = play(() => {
    wait_until("08:10")
    Wire.stall(0)
    Signals.after(delay, signal)
  })

  day = saved_for_good().day
  expect Signals.exit_signal == signal and "08:10" <= clock.time_of_day(day.now) <= "08:15"
  expect day.lines.all(line => line.is_gate_open) and day.lettuce.heads_left == 7
}

type Mishap = nothing | keys(Str) | continued | resized

// Only a write that comes after the save may block, whatever led to it and however little room was
// left. The rooms are close enough together to run out in each of the library's own writes.
test "no use of a frozen terminal comes between a signal and its save" {
  set_time_limit(120s)
  is_paused = each(false, true)
  room = each(0, 1, 20, 40, 60, 80, 100, 120, 500)
  mishap = each(Mishap.nothing, :keys("qy"), :keys("\x03"), :keys("\x1a"), :continued, :resized)
  delay = each(10ms, 3s)
  _ = play(() => {
    wait(1s)
    press(if is_paused { "s " } else { "s" })
    wait(10ms)
    Wire.stall(room)
    match mishap {
      :nothing => {}
      :keys(keys) => press(keys)
      :continued => Signals.after(0s, :cont)
      :resized => Signals.after(0s, :winch)
    }

    Signals.after(delay, :term)
  })

  // FakeSignals looks for a new signal only now and then, so one more tick may come first.
  day = saved_for_good().day
  expect 10 <= day.now <= if is_paused { 10 } else { 11 + delay.ms() / 100 }
  expect day.lines.all(line => line.is_gate_open) and day.lines[1].signal is :yellow
  expect day.lettuce.heads_left == 7
}

table Hasty | keys: Str {
  enter     | "\r"
  again     | "r"
  ask_stay  | "qn"
}

type Gap = Int where 0 <= it <= 330
type Haste = List<(Gap, Hasty)> where it.size <= 3

test "the week's report is on the screen for a second before any key can leave it" (
  haste: Haste,
  frozen_ms: u16?,
  is_going_on: Bool,
) {
  set_time_limit(120s)
  sim.set_max_delay(0ms)  // The second is timed to the tick.
  io.save("book", logbook_at_dusk(5))
  _ = play(() => {
    wait(1s)
    if frozen_ms is not none { Wire.stall(0) }
    press("\r")
    var waited = 0s
    for (gap_ms, hasty) in haste {
      wait(Duration.from_ms(gap_ms))
      waited += Duration.from_ms(gap_ms)
      press(hasty.keys)
    }

    if frozen_ms is some(ms) {
      wait(Duration.from_ms(ms))
      Wire.flow()
      waited = 0s
    }

    wait(1010ms - waited)
    expect screen().contains("THE WEEK'S REPORT")
    press(if is_going_on { "\r" } else { "r" })
    wait(10ms)
    expect screen().contains("Monday 08:00")
    press("qy")
  })

  expect saved().shift.seed == if is_going_on { 8 } else { 7 }
  expect saved().progress?.records.weeks.size == 1
}
