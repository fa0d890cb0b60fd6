// How one tortoise walks, hides, basks, waits and gives up.
import bytes { Bytes }
import ./clock { Tick }
import ./route { Heading, Row, Track, Verge }

// `pace` is the ticks that it takes over each row, and `patience` the ticks that it will wait.
pub table Age | pace: Size | patience: Size {
  young       | 6          | 200
  grown       | 8          | 280
  ancient     | 11         | 400
}

// How long a tortoise lies on a warm rail, unless it's lured off.
const basking_ticks = 100

// The last two are final, and say when it happened.
pub type Place = expected | at(Row) | across(Tick) | gave_up(Tick)

// Who is coming to the crossing and when, and the row where it will stop to bask, if any.
pub data Visit { name: Text, age: Age, heading: Heading, time: Tick, basks_at: Row? = none }

pub type Tortoise {
  pub readonly visit: Visit,
  pub readonly place: Place = :expected,
  // The ticks that it has spent on its next step.
  stride: Size = 0,
  // The ticks that it has stood on verges, ready to go on and unable to, since it last ate.
  pub readonly waited: Size = 0,
  // The ticks that it has still to spend in its shell, counting this one.
  pub readonly hiding: Size = 0,
  // The ticks that it means to go on basking.
  pub readonly basking: Size = 0,
}
  claim if @place is :at(row) { row != @visit.heading.goal }
  claim @stride <= @visit.age.pace and @basking <= basking_ticks

  // It gives up when its patience has run out, and no sooner.
  claim @waited <= @visit.age.patience
  claim (@place is :gave_up(_)) == (@waited == @visit.age.patience)

pub Tortoise is Bytes

pub fn Tortoise.new(visit: Visit) -> Tortoise {
  claim result.visit == visit and result.place is :expected
  claim result.waited == 0 and result.hiding == 0 and result.basking == 0

  Tortoise { visit }
}

pub fn Tortoise.track(self) -> Track? {
  if @place is :at(row) { route.track_at(row) } else { none }
}

pub fn Tortoise.next_row(self) -> Row? {
  if @place is :at(row) { row + @visit.heading.step } else { none }
}

pub fn Tortoise.verge_ahead(self) -> Verge? {
  if @place is :at(row) { route.verge_ahead(row, @visit.heading) } else { none }
}

// Whether lettuce would end its basking or restore any patience, if it's out of its shell.
pub fn Tortoise.wants_lettuce(self) -> Bool {
  @place is :at(row) and (@basking > 0 or (route.track_at(row) is none and @waited > 0))
}

pub type Mood = content | restless | fed_up

pub fn Tortoise.mood(self) -> Mood {
  match @visit.age.patience - @waited {
    left if left <= 60 => :fed_up
    left if left <= 120 => :restless
    else => :content
  }
}

// What a tortoise finds around it at one tick.
pub data Surroundings {
  // Whether it may step to its next row.
  is_way_clear: Bool,
  // The hiding time that the most frightening train calls for.
  scare: Size = 0,
  // Whether there's lettuce on its verge or, if it's on a track, on the verge ahead.
  has_lettuce: Bool = false,
}

// How many ticks out of its shell it needs until it tries its next step, counting the one in which
// it tries. Lettuce ends its basking, and doesn't shorten its stride.
pub spec fn Tortoise.ticks_to_step(self, has_lettuce: Bool) -> Int {
  (if has_lettuce { 0 } else { @basking }) + max(@visit.age.pace - @stride, 1)
}

pub fn Tortoise.tick(edit self, now: Tick, around: Surroundings) {
  claim @visit == old @visit

  // Patience is spent only by standing on the grass, ready to go on and unable to, and never by
  // hiding or walking. Nothing but lettuce restores it.
  spec is_on_grass = old @place is :at(row) and row % 5 == 0
  spec is_due = (old self).ticks_to_step(around.has_lettuce) == 1
  claim @waited
    == if is_on_grass and @hiding == 0 {
      kept = if around.has_lettuce { 0 } else { old @waited }
      if is_due and not around.is_way_clear { kept + 1 } else { kept }
    } else {
      old @waited
    }

  // It comes at its time.
  claim if old @place is :expected { (@place is :expected) == (now < @visit.time) }

  // It steps as soon as it's due to and the way is clear, and no sooner. Only hiding stops the
  // count, and each row takes its own pace, plus 25 minutes if it basks there.
  claim if old @place is :at(row) {
    next = row + @visit.heading.step
    if @hiding > 0 {
      @ticks_to_step(false) == (old self).ticks_to_step(false) and @basking == old @basking
    } else if not is_due {
      @place == old @place
        and @ticks_to_step(false) == (old self).ticks_to_step(around.has_lettuce) - 1
    } else if not around.is_way_clear {
      (@place == old @place or @place == :gave_up(now)) and @ticks_to_step(false) == 1
    } else {
      @place == (if next == @visit.heading.goal { :across(now) } else { :at(next) })
        and @basking == (if @visit.basks_at == some(next) { 100 } else { 0 })
        and @ticks_to_step(false) == @basking + @visit.age.pace
    }
  }

  // Scares don't add up, and nothing cuts one short.
  claim @hiding == max(old @hiding - 1, around.scare)
  claim if @hiding > 0 and old @place is :at(_) { @place == old @place }

  // It never gives up with lettuce beside it.
  claim if around.has_lettuce and @place is :gave_up(_) { old @place is :gave_up(_) }

  // It only ever goes forward, a row at a time, and never gives up on a track.
  claim @place == old @place or match old @place {
    :expected => @place == :at(@visit.heading.start)
    :at(row) => match @place {
      :at(next) => around.is_way_clear and next == row + @visit.heading.step
      :across(_) => around.is_way_clear and row + @visit.heading.step == @visit.heading.goal
      :gave_up(_) => not around.is_way_clear and route.track_at(row) is none
      :expected => false
    }
    :across(_) | :gave_up(_) => false
  }

  @hiding = max(@hiding - 1, around.scare)
  match @place {
    :expected => if now >= @visit.time { @place = :at(@visit.heading.start) }
    :at(row) => if @hiding == 0 { @walk(row, now, around) }
    :across(_) | :gave_up(_) => {}
  }
}

// The tortoise after one call of `tick`, for the claims of those who call it.
pub spec fn Tortoise.ticked(self, now: Tick, around: Surroundings) -> Tortoise {
  var after = self
  after.tick(now, around)
  after
}

fn Tortoise.walk(edit self, row: Row, now: Tick, around: Surroundings) {
  require @place == :at(row)

  is_on_verge = route.track_at(row) is none
  if around.has_lettuce {
    @basking = 0
    if is_on_verge { @waited = 0 }
  }

  if @basking > 0 {
    @basking -= 1
    return
  }

  @stride = min(@stride + 1, @visit.age.pace)
  if @stride < @visit.age.pace { return }

  if around.is_way_clear {
    next = row + @visit.heading.step
    @place = if next == @visit.heading.goal { :across(now) } else { :at(next) }
    @stride = 0
    if @visit.basks_at == some(next) { @basking = basking_ticks }
  } else if is_on_verge {
    @waited += 1
    if @waited >= @visit.age.patience { @place = :gave_up(now) }
  }
}
