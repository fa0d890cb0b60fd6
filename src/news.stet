// The one line that tells the player what most needs their attention.
import ./crossing { Crossing }
import ./game { Game, Refusal }
import ./keys
import ./route { Track }
import ./tortoise { Tortoise }

pub type Tone = alarm | advice | calm

pub data News { tone: Tone, text: Text }

// How long it's news that a tortoise has given up.
const farewell_ticks = 30

const standing_advice = "Open a gate when its track is free. Shut it well before the next train."

pub fn latest(game: Game) -> News {
  day = game.day
  alarm = game.refusal().map(why => refusal_text(why)) else farewell(day) else train_trouble(day)
  if alarm is some(text) { return News { tone: :alarm, text } }
  if (tortoise_trouble(day) else hiders(day)) is some(text) { return News { tone: :advice, text } }
  News { tone: :calm, text: standing_advice }
}

fn refusal_text(why: Refusal) -> Text {
  match why {
    :gate_locked(track) => "Gate {track + 1} won't open: it's too late for the train to stop."
    :no_lettuce(_, :basket_empty) => "There's no lettuce left today."
    :no_lettuce(_, :already_there) => "There's still lettuce there."
    :lettuce_spent => "It's too late to take that lettuce back."
    :nothing_to_take_back => "There's nothing to take back."
  }
}

fn farewell(day: Crossing) -> Text? {
  leaver = try day.tortoises.last_where(
    walker => walker.place is :gave_up(when) and day.now < when + farewell_ticks
  )
  "{leaver.visit.name} gave up waiting and went home."
}

fn train_trouble(day: Crossing) -> Text? {
  for track in 0..route.track_count {
    if trouble_on(day, track) is some(text) { return text }
  }

  none
}

fn trouble_on(day: Crossing, track: Track) -> Text? {
  // Unless its signal is red, a standing train is news exactly when it isn't about to start.
  claim if day.lines[track].train?.speed == 0
      and day.lines[track].signal is not :red
      and not day.is_over() {
    (result is not none) == (day.ticked().lines[track].train?.speed == 0)
  }

  state = day.lines[track]
  current = try state.train
  subject = "The {current.kind.name} train on track {track + 1}"
  if current.brake is :emergency { return "{subject} is making an emergency stop!" }
  if current.speed > 0 { return none }
  if state.is_gate_open {
    return "{subject} is waiting for you to shut the gate: [{keys.gates[track]}]"
  }

  basker = day.tortoises.first_where(walker => walker.track() == some(track) and walker.basking > 0)
  if basker is some(needy) { return plea(needy, day) }
  if day.is_occupied(track) { return "{subject} is waiting for a tortoise." }
  if state.signal is :red {
    return "{subject} is waiting at your red signal: [{keys.signals[track]}]"
  }

  if current.brake is :halted(_) { "{subject} is recharging its brakes." } else { none }
}

fn tortoise_trouble(day: Crossing) -> Text? {
  needy = try day.tortoises.first_where(walker => needs_lettuce(walker, day))
  plea(needy, day)
}

fn needs_lettuce(walker: Tortoise, day: Crossing) -> Bool {
  if walker.place is not :at(_) { return false }
  if walker.track() is not none { return walker.basking > 0 }
  walker.mood() is :fed_up and not crossing.is_way_clear(walker, day.tortoises, day.lines)
}

fn plea(needy: Tortoise, day: Crossing) -> Text {
  plight = match needy.track() {
    some(track) => "{needy.visit.name} is basking on track {track + 1}."
    none => "{needy.visit.name} is about to give up."
  }

  verge = needy.verge_ahead() else panic("a needy tortoise is on its way")
  if day.lettuce.is_on(verge) { return "{plight} Lettuce is already there." }
  if day.lettuce.heads_left == 0 { return plight }
  if needy.hiding > 0 { return "{plight} Lettuce goes unnoticed inside a shell." }
  "{plight} Lettuce would help: [{keys.lettuce[verge]}]"
}

fn hiders(day: Crossing) -> Text? {
  hidden = day.tortoises.count(walker => walker.hiding > 0 and walker.track() is not none)
  if hidden == 0 { return none }
  subject = hidden.with_noun("tortoise is", "tortoises are")
  "{subject} hiding on the tracks. Trains on yellow are less alarming."
}
