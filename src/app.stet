// What the player is doing, apart from how it's drawn.
import ./clock { Tick }

pub type App { pub readonly now: Tick = 0 }

pub fn App.new() -> App { App {} }

pub fn App.tick(edit self) {
  if @now < clock.nightfall { @now += 1 }
}
