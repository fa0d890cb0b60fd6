// The game that's being played, apart from how it's drawn. All of it is saved, and outlasts a
// sitting.
import ./clock { Tick }
import ./crossing { Crossing }
import ./lettuce
import ./progress { Progress }
import ./records { FinishedWeek }
import ./report { Report }
import ./route { Track, Verge }
import ./schedule { Shift, Weekday }

pub type Action = gate(Track) | signal(Track) | lettuce(Verge)

pub type Refusal =
  | gate_locked(Track)
  | no_lettuce(Verge, lettuce.Refusal)
  | lettuce_spent
  | nothing_to_take_back

// The clock runs only while playing. The controls work in a pause too.
pub type Phase = help | playing | paused

const refusal_ticks = 25

pub data Game {
  shift: Shift,
  day: Crossing,
  phase: Phase = :help,
  last_refusal: (Refusal, Tick)? = none,
  // This try's last action that wasn't refused, until it's taken back.
  last_control: Action? = none,
  // There's none in practice.
  progress: Progress? = none,
}

pub fn Game.new(shift: Shift, phase: Phase = :help, take progress: Progress? = none) -> Game {
  claim never panics

  Game { shift, day: Crossing.new(schedule.plan(shift.seed, shift.weekday)), phase, progress }
}

// This week's tries on the day with this number, from 0 for Monday.
pub spec fn Game.tries_on(self, number: Int) -> [Report] {
  progress = @progress else return []
  if 0 <= number < 5 { progress.week.tries[number] } else { [] }
}

pub spec fn Game.finished_weeks(self) -> [FinishedWeek] {
  if @progress is some(progress) { progress.records.weeks } else { [] }
}

pub fn Game.tick(edit self) {
  claim never panics
  claim self == Game {
    ..old self,
    day: if old @phase is :playing { (old @day).ticked() } else { old @day },
    progress: @progress,
  }

  // Each nightfall is one try, of this day, and no other tick touches the week or the records.
  spec is_running = old @phase is :playing and (old @day).now < 2400
  claim if is_running and @day.now == 2400 and old @progress is not none {
    @finished_weeks() == (old self).finished_weeks()
      and @is_week_finished() == (old self).is_week_finished()
      and every number in 0..5 {
        before = (old self).tries_on(number)
        @tries_on(number)
          == if number == Int(@shift.weekday) { before + [Report.new(@day)] } else { before }
      }
  } else {
    @progress == old @progress
  }

  if @phase is not :playing or @day.is_over() { return }
  @day.tick()
  if @day.is_over() and edit @progress is some(progress) {
    progress.week.add_try(@shift.weekday, Report.new(@day))
  }
}

pub fn Game.is_week_finished(self) -> Bool {
  @progress is some(progress) and progress.is_week_finished
}

// A week is under way from its first tick until it's finished.
pub fn Game.is_week_under_way(self) -> Bool {
  claim result
    == (@progress is not none
      and not @is_week_finished()
      and (@day.now >= 1 or any number in 0..5 { @tries_on(number).size >= 1 }))

  progress = @progress else return false
  not progress.is_week_finished
    and (@day.now > 0 or progress.week.tries.any(tries => not tries.is_empty()))
}

// Whether this shift has just begun, with no records lost or added. The week's tries are kept,
// unless it had been finished.
spec fn Game.has_begun(self, before: Game, shift: Shift) -> Bool {
  @shift == shift
    and @day.now == 0
    and @last_control is none
    and (@progress is none) == (before.progress is none)
    and not @is_week_finished()
    and @finished_weeks() == before.finished_weeks()
    and every number in 0..5 {
      @tries_on(number) == if before.is_week_finished() { [] } else { before.tries_on(number) }
    }
}

// What Enter does on a report.
pub fn Game.go_on(edit self) {
  // After Friday the week counts, with its own seed and total, unless it already has.
  claim if (old @shift).weekday is :friday
      and old @progress is some(was)
      and not was.is_week_finished {
    counted = FinishedWeek { seed: @shift.seed, score: was.week.total().score }
    @is_week_finished()
      and @finished_weeks() == was.records.weeks + [counted]
      and @progress?.week == some(was.week)
      and @shift == old @shift
      and @day == old @day
  } else {
    @has_begun(old self, (old @shift).next())
  }

  if @shift.weekday is :friday
      and edit @progress is some(progress)
      and not progress.is_week_finished {
    progress.finish_week(@shift.seed)
    return
  }

  @begin(@shift.next())
}

// What r does on a report.
pub fn Game.try_again(edit self) {
  spec weekday = if (old self).is_week_finished() { Weekday.monday } else { (old @shift).weekday }
  claim @has_begun(old self, Shift { seed: (old @shift).seed, weekday })

  @begin(if @is_week_finished() { Shift { ..@shift, weekday: :monday } } else { @shift })
}

fn Game.begin(edit self, shift: Shift) {
  if edit @progress is some(progress) and progress.is_week_finished {
    progress = Progress.new(progress.records)
  }

  self = Game.new(shift, :playing, @progress)
}

pub fn Game.play_or_pause(edit self) {
  claim self == Game { ..old self, phase: if old @phase is :playing { :paused } else { :playing } }

  @phase = if @phase is :playing { :paused } else { :playing }
}

spec fn refusal_of(action: Action, day: Crossing) -> Refusal? {
  match action {
    :gate(track) if day.lines[track].is_locked() => :gate_locked(track)
    :lettuce(verge) if day.lettuce.is_on(verge) => :no_lettuce(verge, :already_there)
    :lettuce(verge) if day.lettuce.heads_left == 0 => :no_lettuce(verge, :basket_empty)
    else => none
  }
}

spec fn refusal_to_take_back(last: Action?, day: Crossing) -> Refusal? {
  match last {
    none => :nothing_to_take_back
    some(:gate(track)) if day.lines[track].is_locked() => :gate_locked(track)
    some(:lettuce(verge)) if not day.lettuce.is_untouched[verge] => :lettuce_spent
    else => none
  }
}

pub fn Game.act(edit self, action: Action) {
  claim never panics
  claim @shift == old @shift and @phase == old @phase and @progress == old @progress

  // An action does its own job and no other, or else changes nothing and says why.
  spec before = old @day
  claim if @last_refusal is some((why, when)) {
    @day == before and when == before.now and refusal_of(action, before) == some(why)
  } else {
    refusal_of(action, before) is none and match action {
      :gate(track) => @day.has_worked_gate(before, track)
      :signal(track) => @day.has_changed_signal(before, track)
      :lettuce(verge) => @day.has_dropped_lettuce(before, verge)
    }
  }

  // A refused action isn't the one to take back.
  claim @last_control == if @last_refusal is none { some(action) } else { old @last_control }

  refusal = carry_out(edit @day, action)
  @note_outcome(refusal, next_to_take_back: action)
}

fn carry_out(edit day: Crossing, action: Action) -> Refusal? {
  match action {
    :gate(track) => day.work_gate(track) catch _ { return :gate_locked(track) }
    :signal(track) => day.change_signal(track)
    :lettuce(verge) => day.drop_lettuce(verge) catch why { return :no_lettuce(verge, why) }
  }

  none
}

// What u does. A gate that's locked stays shut, as it would for its own key.
pub fn Game.take_back(edit self) {
  claim never panics
  claim self
    == Game { ..old self, day: @day, last_refusal: @last_refusal, last_control: @last_control }

  // It undoes the last control and no other, once, or else changes nothing and says why.
  spec before = old @day
  spec refusal = refusal_to_take_back(old @last_control, before)
  claim if @last_refusal is some((why, when)) {
    @day == before
      and @last_control == old @last_control
      and when == before.now
      and refusal == some(why)
  } else {
    refusal is none and @last_control is none and match old @last_control {
      some(:gate(track)) => before.has_worked_gate(@day, track)
      some(:signal(track)) => before.has_changed_signal(@day, track)
      some(:lettuce(verge)) => @day.has_picked_up_lettuce(before, verge)
      none => false
    }
  }

  refusal = undo(edit @day, @last_control)
  @note_outcome(refusal, next_to_take_back: none)
}

fn undo(edit day: Crossing, last_control: Action?) -> Refusal? {
  match last_control {
    some(:gate(track)) => day.work_gate(track) catch _ { return :gate_locked(track) }
    some(:signal(track)) => day.change_signal_back(track)
    some(:lettuce(verge)) => day.pick_up_lettuce(verge) catch _ { return :lettuce_spent }
    none => return :nothing_to_take_back
  }

  none
}

fn Game.note_outcome(edit self, refusal: Refusal?, next_to_take_back: Action?) {
  match refusal {
    some(why) => @last_refusal = (why, @day.now)
    none => (@last_refusal, @last_control) = (none, next_to_take_back)
  }
}

// Why the player's last action was refused, if that was a moment ago and is still of use to know.
pub fn Game.refusal(self) -> Refusal? {
  // The same action would be refused now, for the same reason.
  claim match result {
    some(:gate_locked(track)) => refusal_of(:gate(track), @day) == result
    some(:no_lettuce(verge, _)) => refusal_of(:lettuce(verge), @day) == result
    some(:lettuce_spent | :nothing_to_take_back) =>
      refusal_to_take_back(@last_control, @day) == result
    none => true
  }

  (why, when) = try @last_refusal
  still_applies = match why {
    :gate_locked(track) => @day.lines[track].is_locked()
    :no_lettuce(verge, reason) => @day.lettuce.refusal(verge) == some(reason)
    :lettuce_spent =>
      @last_control is some(:lettuce(verge)) and not @day.lettuce.is_untouched[verge]
    :nothing_to_take_back => @last_control is none
  }

  if still_applies and @day.now < when + refusal_ticks { why } else { none }
}
