// The controls, the pause and the help. q is in quitting.tests, and u in undo.tests.
import ./crossing { Crossing }
import ./helpers/player { Player, small_game }
import ./helpers/samples { crossing_with, monday, playing, run_until, visit }
import ./helpers/screens { expect_shown, question }
import ./route { Track, Verge }

test "each key works its own gate, signal or verge" {
  var player = small_game()
  shown = player.press("13sddc")
  expect_shown(shown, [
    "[1] gate OPEN",
    "[2] gate SHUT",
    "[3] gate OPEN",
    "[a] signal ● GREEN",
    "[s] signal ● YELLOW",
    "[d] signal ● RED",
    "Lettuce 7",
  ])

  expect shown.lines()[12].contains("@@@@")
}

test "the help comes first, and neither time nor the controls work behind it" {
  var player = Player.new(Game.new(monday))
  expect player.press("1z").contains("Space to play")
  _ = player.wait(20)
  shown = player.press(" ")
  expect shown.contains("08:00") and shown.contains("[1] gate SHUT") and shown.contains("Lettuce 8")
  expect player.press("?").contains("Space to play")
}

test "a pause stops the clock, but not the controls" {
  var player = small_game()
  _ = player.press(" 1")
  shown = player.wait(20)
  expect shown.contains("PAUSED") and shown.contains("08:00") and shown.contains("[1] gate OPEN")
  _ = player.press(" ")
  expect player.wait(4).contains("08:01")
}

type Input =
  | gate(Track)
  | signal(Track)
  | lettuce(Verge)
  | take_back
  | stray
  | space
  | help
  | ask
  | yes
  | no
  | resize
  | wait(Ticks)

type Ticks = Int where 1 <= it <= 40
type Inputs = List<Input> where it.size <= 40

// Returns whether the control could be taken back.
fn undo(edit day: Crossing, control: Input) -> Bool {
  match control {
    :gate(track) => day.work_gate(track) catch _ { return false }
    :signal(track) => for _ in 0..2 { day.change_signal(track) }
    :lettuce(verge) => day.pick_up_lettuce(verge) catch _ { return false }
    else => panic("it's not a control")
  }

  true
}

// The model has no Game, and works a crossing of its own as README.md says that the keys do.
test "any run of keys, pauses and resizes has just the effect that's described" (inputs: Inputs) {
  set_time_limit(120s)
  var day = crossing_with(
    [(0, :express, 70), (1, :goods, 90), (2, :local, 110), (0, :local, 200)],
    [visit(1), visit(1, :young, :north), visit(60, :ancient)],
  )
  run_until(edit day, 55)
  var player = Player.new(playing(day)), is_running = true, is_help_shown = false, has_room = true
  var is_asked = false, last: Input? = none
  _ = player.screen()
  for input in inputs {
    is_live = has_room and not is_asked
    can_work = is_live and not is_help_shown
    match input {
      :gate(track) => {
        _ = player.press(["1", "2", "3"][track])
        if can_work and not day.lines[track].is_locked() {
          day.work_gate(track)
          last = input
        }
      }
      :signal(track) => {
        _ = player.press(["a", "s", "d"][track])
        if can_work {
          day.change_signal(track)
          last = input
        }
      }
      :lettuce(verge) => {
        _ = player.press(["z", "x", "c", "v"][verge])
        if can_work and day.lettuce.refusal(verge) is none {
          day.drop_lettuce(verge)
          last = input
        }
      }
      :take_back => {
        _ = player.press("u")
        if can_work and last is some(control) and undo(edit day, control) { last = none }
      }
      :stray => _ = player.press("04fbrQYNU\r")
      :space => {
        _ = player.press(" ")
        if is_live { (is_running, is_help_shown) = (not is_running, false) }
        is_asked = false
      }
      :help => {
        _ = player.press("?")
        if is_live { (is_running, is_help_shown) = (false, true) }
      }
      :ask => {
        _ = player.press("q")
        is_asked = true
      }
      :yes if is_asked => {
        var leaver = copy player  // It's a copy that quits, so that the run can go on.
        _ = leaver.press("y")
        expect leaver.session.has_quit()
      }
      :yes => _ = player.press("y")
      :no => {
        _ = player.press("n")
        is_asked = false
      }
      :resize => {
        has_room = not has_room
        player.session.resize((if has_room { 80 } else { 79 }, 24))
        _ = player.screen()
      }
      :wait(ticks) => {
        _ = player.wait(ticks)
        if is_running and is_live { run_until(edit day, day.now + ticks) }
      }
    }

    shown = player.screen()
    expect player.sitting.game.day == day and not player.session.has_quit()
    expect shown.contains(question) == is_asked
    expect shown.contains("T O R T O I S E") == (has_room and is_help_shown)
    expect shown.contains("PAUSED") == (has_room and not (is_asked or is_running or is_help_shown))
  }
}
