// What the player is doing, apart from how it's drawn.
import ./crossing { Crossing }
import ./schedule

pub type App { pub readonly day: Crossing }

pub fn App.new() -> App { App { day: Crossing.new(schedule.plan(1, :monday)) } }

pub fn App.tick(edit self) {
  if not @day.is_over() { @day.tick() }
}
