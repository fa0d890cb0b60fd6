// The whole crossing over one day: three tracks, and the tortoises who want to get over them.
import bytes { Bytes }
import ./clock { Tick }
import ./fright
import ./lettuce { Lettuce }
import ./line { Booking, Line }
import ./route { Heading, Row, Track, Verge, track_count }
import ./tortoise { Surroundings, Tortoise, Visit }
import ./train

// All that's coming in a day. The visits are in order of time.
pub data Plan { bookings: [List<Booking>; track_count], visits: List<Visit> }

pub type Crossing {
  pub readonly now: Tick = 0,
  pub readonly lines: [Line; track_count],
  // Everyone who visits today, including those yet to come and those who have gone.
  pub readonly tortoises: List<Tortoise>,
  pub readonly lettuce: Lettuce,
}
  claim every each_line in @lines { each_line.now == @now }

  // Any train that's coming can still stop for a tortoise on its track.
  claim every walker in @tortoises {
    if walker.track() is some(track) { not @lines[track].is_locked() }
  }

  // allow(slow-guard): a day has fewer than 200 tortoises, and its checksum is tested first.
  claim is_single_file(@tortoises)

  // Nothing but a tick moves the clock, a train or a tortoise, or charges for lateness.
  claim every method except [tick] { @has_same_traffic(old self) }

  // Nor does anything else spend a head of lettuce, or gain one.
  claim every method except [tick] { @lettuce.unspent_heads() == (old @lettuce).unspent_heads() }

pub Crossing is Bytes

// Whether no two tortoises share a row of a track and a lane.
spec fn is_single_file(everyone: [Tortoise]) -> Bool {
  every first, walker in everyone {
    every second, other in everyone {
      if first != second and walker.place is :at(row) and row % 5 != 0 {
        other.place != walker.place or other.visit.heading != walker.visit.heading
      }
    }
  }
}

// Whether the two are the same in all but their gates, signals and lettuce.
pub spec fn Crossing.has_same_traffic(self, other: Crossing) -> Bool {
  @now == other.now and @tortoises == other.tortoises and every track, state in @lines {
    was = other.lines[track]
    state.train == was.train and state.entered == was.entered and state.services == was.services
  }
}

// Whether this track's gate has been opened or shut, and nothing else has changed.
pub spec fn Crossing.has_worked_gate(self, before: Crossing, track: Track) -> Bool {
  @has_same_traffic(before) and @lettuce == before.lettuce and every each_track, state in @lines {
    was = before.lines[each_track]
    state.signal == was.signal and (state.is_gate_open != was.is_gate_open) == (each_track == track)
  }
}

// Whether this track's signal has gone on to its next color, and nothing else has changed.
pub spec fn Crossing.has_changed_signal(self, before: Crossing, track: Track) -> Bool {
  @has_same_traffic(before) and @lettuce == before.lettuce and every each_track, state in @lines {
    was = before.lines[each_track]
    state.is_gate_open == was.is_gate_open
      and if each_track == track {
        (was.signal, state.signal) is (:green, :yellow) | (:yellow, :red) | (:red, :green)
      } else {
        state.signal == was.signal
      }
  }
}

// Whether a head of lettuce has been dropped on this verge, and nothing else has changed.
pub spec fn Crossing.has_dropped_lettuce(self, before: Crossing, verge: Verge) -> Bool {
  @has_same_traffic(before)
    and @lines == before.lines
    and @lettuce.has_dropped(before.lettuce, verge)
}

// Whether a head of lettuce has gone from this verge to the basket, and nothing else has changed.
pub spec fn Crossing.has_picked_up_lettuce(self, before: Crossing, verge: Verge) -> Bool {
  @has_same_traffic(before)
    and @lines == before.lines
    and @lettuce.has_picked_up(before.lettuce, verge)
}

// Crossing claims that a train can always stop for a tortoise on its track. This is the harm which
// that prevents, said without any talk of brakes or gates.
pub proof fn nobody_is_run_over(crossing: Crossing, index: Size, track: Track) {
  require index < crossing.tortoises.size

  claim if crossing.tortoises[index].place is :at(row)
      and 5 * track < row < 5 * track + 5
      and crossing.lines[track].train is some(current) {
    current.nose <= 0 or current.nose - current.kind.length >= train.crossing_width
  }
}

pub fn Crossing.new(plan: Plan) -> Crossing {
  // The day starts with every train and tortoise in the plan, and none of them has come yet.
  claim result.now == 0 and result.lettuce.heads_left == 8
  claim every track, state in result.lines {
    state.has_timetable(plan.bookings[track]) and state.entered == 0 and not state.is_gate_open
  }

  claim result.tortoises.size == plan.visits.size
  claim every index, walker in result.tortoises {
    walker.visit == plan.visits[index] and walker.place is :expected and walker.waited == 0
  }

  Crossing {
    lines: [Line.new(plan.bookings[0]), Line.new(plan.bookings[1]), Line.new(plan.bookings[2])],
    tortoises: plan.visits.map(visit => Tortoise.new(visit)),
    lettuce: Lettuce.new(),
  }
}

pub fn Crossing.is_over(self) -> Bool { @now == clock.nightfall }

pub spec fn Crossing.has_tortoise_on(self, track: Int) -> Bool {
  any walker in @tortoises { walker.place is :at(row) and 5 * track < row < 5 * track + 5 }
}

pub fn Crossing.is_occupied(self, track: Track) -> Bool {
  claim result == @has_tortoise_on(track)

  @tortoises.any(walker => walker.track() == some(track))
}

// Opens a gate that's shut, or shuts one that's open.
pub fn Crossing.work_gate(edit self, track: Track) {
  claim fails == (old @lines)[track].is_locked()
  claim @lines[track].is_gate_open == (succeeds and not (old @lines)[track].is_gate_open)
  claim if fails { self == old self } else { @has_worked_gate(old self, track) }

  if @lines[track].is_gate_open { @lines[track].shut_gate() } else { @lines[track].open_gate() }
}

pub fn Crossing.change_signal(edit self, track: Track) {
  claim @has_changed_signal(old self, track)

  @lines[track].change_signal()
}

pub fn Crossing.change_signal_back(edit self, track: Track) {
  claim (old self).has_changed_signal(self, track)

  @lines[track].change_signal_back()
}

pub fn Crossing.drop_lettuce(edit self, verge: Verge) {
  claim fails == ((old @lettuce).is_on(verge) or (old @lettuce).heads_left == 0)
  claim if fails { self == old self } else { @has_dropped_lettuce(old self, verge) }

  @lettuce.drop_on(verge)
}

pub fn Crossing.pick_up_lettuce(edit self, verge: Verge) {
  claim fails == not (old @lettuce).is_untouched[verge]
  claim if fails { self == old self } else { @has_picked_up_lettuce(old self, verge) }

  @lettuce.pick_up(verge)
}

pub fn Crossing.tick(edit self) {
  require not @is_over()

  claim never panics
  claim @now == old @now + 1 and @lettuce.has_aged(old @lettuce)

  // Each track gets exactly one tick, and is told truly whether a tortoise is on it.
  claim every track in 0..track_count {
    @lines[track] == (old @lines)[track].ticked((old self).has_tortoise_on(track))
  }

  // No tortoise is lost, added or swapped for another.
  claim @tortoises.size == old @tortoises.size
  claim every index, walker in @tortoises { walker.visit == (old @tortoises)[index].visit }

  // Each gets exactly one tick, and is told truly what's around it. It finds those who came before
  // it where they've just moved to, and the others where they were.
  claim every index, walker in @tortoises {
    before = (old @tortoises)[index]
    everyone = @tortoises[..index] + (old @tortoises)[index..]
    walker == before.ticked(@now, surroundings_of(before, everyone, @lines, old @lettuce))
  }

  // A tortoise gets onto a track only through an open gate.
  claim every index, walker in @tortoises {
    if walker.track() is some(track) {
      (old @tortoises)[index].track() == some(track) or @lines[track].is_gate_open
    }
  }

  // It hides for as long as the trains call for, and stays where it is meanwhile.
  claim every index, walker in @tortoises {
    before = (old @tortoises)[index]
    if before.place is :at(row) {
      walker.hiding == max(before.hiding - 1, worst_scare(row, @lines))
        and (walker.hiding == 0 or walker.place == before.place)
    } else {
      walker.hiding == max(before.hiding - 1, 0)
    }
  }

  // A head is spent as soon as it does any good or runs out, and no sooner.
  claim every verge in 0..=3 {
    @lettuce.is_untouched[verge]
      == ((old @lettuce).is_untouched[verge]
        and @lettuce.is_on(verge)
        and not any index, walker in @tortoises {
          is_helped((old @tortoises)[index], walker, verge)
        })
  }

  occupied = [@is_occupied(0), @is_occupied(1), @is_occupied(2)]
  @now += 1
  for track in 0..track_count { @lines[track].tick(occupied[track]) }
  has_helped = move_tortoises(edit @tortoises, @lines, @lettuce, @now)
  @lettuce.tick(has_helped)
}

// The crossing after one call of `tick`, for claims about what a tick does.
pub spec fn Crossing.ticked(self) -> Crossing {
  var after = self
  if not @is_over() { after.tick() }
  after
}

// Whether lettuce on this verge, if there's any, ends this tortoise's basking or restores some of
// its patience, in the tick from `before` to `after`.
spec fn is_helped(before: Tortoise, after: Tortoise, verge: Int) -> Bool {
  :at(row) = before.place else return false
  after.hiding == 0
    and verge == (if before.visit.heading is :south { (row + 4) / 5 } else { row / 5 })
    and (before.basking > 0 or (row % 5 == 0 and before.waited > 0))
}

// Those who came first move first, so they have first claim on a gate. Returns which verges'
// lettuce did any of them good.
fn move_tortoises(
  edit tortoises: [Tortoise],
  lines: [Line; track_count],
  food: Lettuce,
  now: Tick,
) -> [Bool; track_count + 1] {
  var has_helped = [false; track_count + 1]
  for index in 0..tortoises.size {
    invariant if is_single_file(old tortoises) { is_single_file(tortoises) }
    invariant tortoises[index..] == (old tortoises)[index..]
    invariant every done in 0..index {
      before = (old tortoises)[done]
      everyone = tortoises[..done] + (old tortoises)[done..]
      tortoises[done] == before.ticked(now, surroundings_of(before, everyone, lines, food))
    }

    invariant every verge in 0..=3 {
      has_helped[verge]
        == (food.is_on(verge)
          and any done in 0..index { is_helped((old tortoises)[done], tortoises[done], verge) })
    }

    walker = tortoises[index]
    around = Surroundings {
      is_way_clear: is_way_clear(walker, tortoises, lines),
      scare: if walker.place is :at(row) { scare_at(row, lines) } else { 0 },
      has_lettuce: walker.verge_ahead() is some(verge) and food.is_on(verge),
    }

    wants_lettuce = around.has_lettuce and walker.wants_lettuce()
    ahead = walker.verge_ahead()
    tortoises[index].tick(now, around)
    if wants_lettuce and tortoises[index].hiding == 0 and ahead is some(verge) {
      has_helped[verge] = true
    }
  }

  has_helped
}

spec fn surroundings_of(
  walker: Tortoise,
  everyone: [Tortoise],
  lines: [Line; track_count],
  food: Lettuce,
) -> Surroundings {
  :at(row) = walker.place else return Surroundings { is_way_clear: false }
  heading = walker.visit.heading
  next = row + heading.step
  is_let_in = row % 5 != 0 or lines[next / 5].is_gate_open
  is_free = every other in everyone {
    not (other.place is :at(taken) and taken == next and other.visit.heading == heading)
  }

  Surroundings {
    is_way_clear: next % 5 == 0 or (is_let_in and is_free),
    scare: worst_scare(row, lines),
    has_lettuce: food.is_on(if heading is :south { (row + 4) / 5 } else { row / 5 }),
  }
}

pub spec fn worst_scare(row: Int, lines: [Line; track_count]) -> Int {
  max(
    fright.scare_from(lines[0].train, 0, row),
    max(fright.scare_from(lines[1].train, 1, row), fright.scare_from(lines[2].train, 2, row)),
  )
}

// The most frightening train decides.
fn scare_at(row: Row, lines: [Line; track_count]) -> Size {
  claim result == worst_scare(row, lines)

  var worst: Size = 0
  for track in 0..track_count {
    passing = lines[track].train else continue
    worst = max(worst, fright.hiding_ticks(passing.speed, fright.distance(passing, track, row)))
  }

  worst
}

// A verge has room for everyone, but on a track they go in single file.
pub fn is_way_clear(walker: Tortoise, everyone: [Tortoise], lines: [Line; track_count]) -> Bool {
  next = walker.next_row() else return false
  track = route.track_at(next) else return true
  is_let_in = walker.track() == some(track) or lines[track].is_gate_open
  is_let_in and not is_taken(next, walker.visit.heading, everyone)
}

fn is_taken(row: Row, lane: Heading, everyone: [Tortoise]) -> Bool {
  everyone.any(other => other.place == :at(row) and other.visit.heading == lane)
}
