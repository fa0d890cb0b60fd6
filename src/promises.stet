// What the game promises of a whole tick of the crossing, in an onlooker's terms. Nothing here is
// built into the program. The numbers are written out, so that a slip in a constant can't change a
// promise along with the code.
import ./crossing { Crossing }
import ./route { Track, Verge }
import ./train { Train }

// Whether `after` can be the same train as `before`, one tick later.
spec fn has_rolled_on(before: Train, after: Train) -> Bool {
  after.kind == before.kind
    and after.nose == before.nose + after.speed
    and before.speed - 2 <= after.speed <= before.speed + 1
}

// The screen shows 1,024 on either side of the crossing, which is 512 wide.
pub proof fn no_train_jumps_or_vanishes(day: Crossing, track: Track) {
  require not day.is_over()

  spec before = day.lines[track]
  spec after = day.ticked().lines[track]
  spec is_same_train = after.entered == before.entered and after.train is not none

  claim if is_same_train {
    before.train is some(was) and after.train is some(current) and has_rolled_on(was, current)
  }

  // A train goes only if this tick's move can take its tail out of sight.
  claim if not is_same_train and before.train is some(was) {
    was.nose + was.speed + 1 - was.kind.length >= 512 + 1024
  }

  // A new one starts out of sight, and is the next in the timetable.
  claim if not is_same_train and after.train is some(current) {
    current.nose < -1024
      and after.entered == before.entered + 1
      and current.kind == before.services[before.entered].kind
  }
}

spec fn is_unseen_or_crawling(passing: Train?) -> Bool {
  current = passing else return true
  current.speed <= 16 or current.nose <= -1024 or current.nose - current.kind.length >= 512 + 1024
}

// A tortoise is never frightened by a train that the player can't see, or by one that crawls. Its
// time in its shell then runs down, and one who is out stays out.
pub proof fn nobody_hides_for_nothing(day: Crossing, index: Size) {
  require not day.is_over(), index < day.tortoises.size

  spec after = day.ticked()
  claim if every each_line in after.lines { is_unseen_or_crawling(each_line.train) } {
    after.tortoises[index].hiding == max(day.tortoises[index].hiding - 1, 0)
  }
}

// An express that's on the crossing at full speed stops everyone on the way, on any track.
pub proof fn an_express_stops_everyone(day: Crossing, index: Size, track: Track) {
  require not day.is_over(), index < day.tortoises.size

  spec before = day.tortoises[index]
  spec after = day.ticked()
  claim if before.place is :at(_)
      and after.lines[track].train is some(express)
      and express.speed == 48
      and 0 < express.nose < 512 + express.kind.length {
    after.tortoises[index].hiding >= 16 and after.tortoises[index].place == before.place
  }
}

// Whether the row is on one of the three tracks, and not on the grass.
spec fn is_on_track(row: Int) -> Bool { row % 5 != 0 }

// Whether a shut gate, or another tortoise, is in its way at any point of the coming tick.
spec fn is_held_up(day: Crossing, index: Int) -> Bool {
  walker = day.tortoises.get(index) else return false
  :at(row) = walker.place else return false
  next = row + walker.visit.heading.step
  if not is_on_track(next) { return false }
  if not is_on_track(row) and not day.lines[next / 5].is_gate_open { return true }
  any other in 0..day.tortoises.size {
    other != index
      and day.tortoises[other].visit.heading == walker.visit.heading
      and (day.tortoises[other].place == :at(next)
        or day.ticked().tortoises[other].place == :at(next))
  }
}

pub proof fn patience_is_spent_only_at_a_gate(day: Crossing, index: Size) {
  require not day.is_over(), index < day.tortoises.size

  spec before = day.tortoises[index]
  spec after = day.ticked().tortoises[index]
  claim if after.waited > before.waited {
    after.waited == before.waited + 1
      and after.hiding == 0
      and before.place is :at(row)
      and not is_on_track(row)
      and is_held_up(day, index)
      and (after.place == before.place or after.place is :gave_up(_))
  }

  // That's 50, 70 or 100 minutes.
  claim (after.place is :gave_up(_))
    == (after.waited == match before.visit.age {
      :young => 200
      :grown => 280
      :ancient => 400
    })
}

// Whether it goes forward a row within this many ticks, unless it's frightened, something gets in
// its way or night falls first.
spec fn steps_within(day: Crossing, index: Int, ticks: Int) -> Bool {
  decreases ticks

  if ticks <= 0 or not 0 <= index < day.tortoises.size { return false }
  :at(row) = day.tortoises[index].place else return false
  after = day.ticked().tortoises[index]
  if day.is_over() or after.hiding > 0 or is_held_up(day, index) { return true }
  match after.place {
    :at(next) if next == row => steps_within(day.ticked(), index, ticks - 1)
    :at(next) => next == row + after.visit.heading.step
    :across(_) => true
    :expected | :gave_up(_) => false
  }
}

// The slowest takes 11 ticks over a row.
pub proof fn tortoises_get_going(day: Crossing, index: Size) {
  require index < day.tortoises.size

  spec walker = day.tortoises[index]
  claim if walker.place is :at(_) { steps_within(day, index, walker.basking + 11) }

  steps_in_time(day, index, walker.basking + 11)
}

proof fn steps_in_time(day: Crossing, index: Size, ticks: Int) {
  require index < day.tortoises.size
  decreases ticks

  spec walker = day.tortoises[index]
  claim if walker.place is :at(_) and ticks >= walker.ticks_to_step(false) {
    steps_within(day, index, ticks)
  }

  if ticks > 0 and not day.is_over() { steps_in_time(day.ticked(), index, ticks - 1) }
}

// Whether the keeper has left this track to its trains: its gate is shut, nobody is on it, and its
// signal isn't red.
spec fn is_clear(day: Crossing, track: Track) -> Bool {
  state = day.lines[track]
  not state.is_gate_open and not day.has_tortoise_on(track) and state.signal is not :red
}

// Whether this track's train, if it has one, is moving with its brakes off.
spec fn is_under_way(day: Crossing, track: Track) -> Bool {
  current = day.lines[track].train else return true
  current.speed > 0 and current.brake is :released
}

// The crossing after this many ticks with no key pressed, or at nightfall if that's sooner.
spec fn left_alone(day: Crossing, ticks: Int) -> Crossing {
  decreases ticks

  if ticks <= 0 or day.is_over() { day } else { left_alone(day.ticked(), ticks - 1) }
}

// The most ticks that it can take to be under way on a clear track: those of an emergency stop that
// has begun, 30 to recharge, and one to start.
spec fn ticks_to_get_going(day: Crossing, track: Track) -> Int {
  claim 0 <= result <= 55

  current = day.lines[track].train else return 0
  match current.brake {
    :emergency => (current.speed + 1) / 2 + 31
    :halted(left) => left + 1
    :released => if current.speed == 0 { 1 } else { 0 }
  }
}

// A train at a clear crossing gets going, within 31 ticks if it's standing, and doesn't stop again.
pub proof fn trains_get_going(day: Crossing, track: Track, ticks: Size) {
  require is_clear(day, track), day.now + ticks <= 2400
  decreases ticks

  claim if ticks >= ticks_to_get_going(day, track) { is_under_way(left_alone(day, ticks), track) }

  if ticks > 0 { trains_get_going(day.ticked(), track, ticks - 1) }
}

// Whether the ordinary brake can have the train down to this speed before it's on the crossing.
spec fn has_room_to_slow(current: Train, speed: Int) -> Bool {
  current.nose + train.distance_slowed(current.speed, speed) <= 0
}

// A signal that's in time at one tick is still in time at the next, so each claim goes on applying
// for as long as the signal stays.
pub proof fn a_train_obeys_its_own_signal(day: Crossing, track: Track) {
  require not day.is_over()

  spec before = day.lines[track]
  spec after = day.ticked().lines[track]
  claim if before.signal is :red and before.train is some(was) and has_room_to_slow(was, 0) {
    after.train is some(current)
      and has_room_to_slow(current, 0)
      and current.nose <= 0
      and (current.brake is :released or was.brake is not :released)
  }

  claim if before.signal is :yellow
      and before.train is some(was)
      and was.nose - was.kind.length < 512
      and (was.speed <= 16 or has_room_to_slow(was, 16)) {
    after.train is some(current)
      and (current.speed <= 16 or (has_room_to_slow(current, 16) and current.nose <= 0))
  }
}

// While its signal is red, a train on the crossing loses speed at every tick until it's down to a
// crawl, and never goes faster than that again until its tail is past.
pub proof fn a_train_that_overruns_a_red_signal_crawls(day: Crossing, track: Track) {
  require not day.is_over()

  spec before = day.lines[track]
  claim if before.signal is :red
      and before.train is some(was)
      and 0 < was.nose < 512 + was.kind.length {
    day.ticked().lines[track].train is some(current)
      and (current.speed <= 16 or current.speed < was.speed)
  }
}

// `is_locked` decides whether a gate refuses to open, and whether the screen says so.
pub proof fn a_gate_is_locked_only_by_a_train_that_cant_stop(day: Crossing, track: Track) {
  claim day.lines[track].is_locked()
    == (day.lines[track].train is some(current)
      and current.nose + train.distance_rolled(current.speed) > 0
      and current.nose - current.kind.length < 512)
}

// Lateness ends when an arrival is recorded, which is just when a train's nose gets to the
// crossing.
pub proof fn each_late_tick_is_charged_once(day: Crossing, track: Track, index: Size) {
  require not day.is_over(), index < day.lines[track].services.size

  spec before = day.lines[track]
  spec service = before.services[index]
  spec is_still_to_come = index >= before.entered
    or (index == before.entered - 1 and before.train is some(current) and current.nose <= 0)
  claim day.ticked().lines[track].services[index].late_ticks
    == service.late_ticks + (if is_still_to_come and day.now >= service.due { 1 } else { 0 })
}

// A head that can still be taken back after a tick has done nobody any good in it. Every tortoise
// has fared just as it would have if the head had been picked up before.
pub proof fn lettuce_that_comes_back_has_done_no_good(day: Crossing, verge: Verge) {
  require not day.is_over(), day.ticked().lettuce.is_untouched[verge]

  claim day.lettuce.is_untouched[verge]
  claim day.ticked().tortoises == without_lettuce(day, verge).ticked().tortoises

  fare_alike(day, verge, day.tortoises.size)
}

spec fn without_lettuce(day: Crossing, verge: Verge) -> Crossing {
  var bare = day
  bare.pick_up_lettuce(verge) catch _ {}
  bare
}

proof fn fare_alike(day: Crossing, verge: Verge, count: Size) {
  require not day.is_over(), day.ticked().lettuce.is_untouched[verge], count <= day.tortoises.size
  decreases count

  claim day.ticked().tortoises[..count] == without_lettuce(day, verge).ticked().tortoises[..count]

  if count > 0 {
    index = count - 1
    fare_alike(day, verge, index)
    bare = without_lettuce(day, verge)
    prove bare.has_picked_up_lettuce(day, verge)
    prove day.ticked().lines == bare.ticked().lines
    prove day.ticked().tortoises[..index] + day.tortoises[index..]
      == bare.ticked().tortoises[..index] + bare.tortoises[index..]
    prove day.ticked().tortoises[index] == bare.ticked().tortoises[index]
  }
}

// A day starts with eight unspent heads, and no control changes their number. A tick gains none,
// and loses one for each head that it spends, so at most eight are ever spent.
pub proof fn spent_lettuce_stays_spent(day: Crossing) {
  require not day.is_over()

  spec before = day.lettuce
  spec after = day.ticked().lettuce
  claim 0 <= after.unspent_heads() <= before.unspent_heads() <= 8
  claim before.unspent_heads() - after.unspent_heads()
    == range_list(0, 4).count(verge => before.is_untouched[verge] and not after.is_untouched[verge])
}
