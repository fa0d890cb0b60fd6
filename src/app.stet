// What the player is doing, apart from how it's drawn.
import ./clock { Tick }
import ./crossing { Crossing }
import ./lettuce
import ./route { Track, Verge }
import ./schedule { Shift }

pub type Action = gate(Track) | signal(Track) | lettuce(Verge)

pub type Refusal = gate_locked(Track) | no_lettuce(lettuce.Refusal)

// The clock runs only while playing. The controls work in a pause too.
pub type Phase = help | playing | paused

const refusal_ticks = 25

pub data App {
  shift: Shift,
  day: Crossing,
  phase: Phase = :help,
  last_refusal: (Refusal, Tick)? = none,
}

pub fn App.new(shift: Shift, phase: Phase = :help) -> App {
  App { shift, day: Crossing.new(schedule.plan(shift.seed, shift.weekday)), phase }
}

pub fn App.tick(edit self) {
  if @phase is :playing and not @day.is_over() { @day.tick() }
}

pub fn App.play_or_pause(edit self) {
  @phase = if @phase is :playing { :paused } else { :playing }
}

pub fn App.act(edit self, action: Action) {
  @last_refusal = none
  match action {
    :gate(track) => @day.work_gate(track) catch _ {
      @last_refusal = (:gate_locked(track), @day.now)
    }
    :signal(track) => @day.change_signal(track)
    :lettuce(verge) => @day.drop_lettuce(verge) catch why {
      @last_refusal = (:no_lettuce(why), @day.now)
    }
  }
}

// Why the player's last action was refused, if that was a moment ago and is still of use to know.
pub fn App.refusal(self) -> Refusal? {
  (why, when) = try @last_refusal
  if why is :gate_locked(track) and not @day.lines[track].is_locked() { return none }
  if @day.now < when + refusal_ticks { why } else { none }
}
