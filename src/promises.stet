// What the game promises of a whole tick of the crossing, in an onlooker's terms. Nothing here is
// built into the program. The numbers are written out, so that a slip in a constant can't change a
// promise along with the code.
import ./crossing { Crossing }
import ./route { Heading, Row, Track }
import ./train { Train }

// Whether `after` can be the same train as `before`, one tick later.
spec fn has_rolled_on(before: Train, after: Train) -> Bool {
  after.kind == before.kind
    and after.nose == before.nose + after.speed
    and before.speed - 2 <= after.speed <= before.speed + 1
}

// The screen shows 1,024 on either side of the crossing, which is 512 wide.
pub proof fn no_train_jumps_or_vanishes(day: Crossing, track: Track) {
  require not day.is_over()

  spec before = day.lines[track]
  spec after = day.ticked().lines[track]
  spec is_same_train = after.entered == before.entered and after.train is not none

  claim if is_same_train {
    before.train is some(was) and after.train is some(current) and has_rolled_on(was, current)
  }

  // A train goes only if this tick's move can take its tail out of sight.
  claim if not is_same_train and before.train is some(was) {
    was.nose + was.speed + 1 - was.kind.length >= 512 + 1024
  }

  // A new one starts out of sight, and is the next in the timetable.
  claim if not is_same_train and after.train is some(current) {
    current.nose < -1024
      and after.entered == before.entered + 1
      and current.kind == before.services[before.entered].kind
  }
}

spec fn is_unseen_or_crawling(passing: Train?) -> Bool {
  current = passing else return true
  current.speed <= 16 or current.nose <= -1024 or current.nose - current.kind.length >= 512 + 1024
}

// A tortoise is never frightened by a train that the player can't see, or by one that crawls. Its
// time in its shell then runs down, and one who is out stays out.
pub proof fn nobody_hides_for_nothing(day: Crossing, index: Size) {
  require not day.is_over(), index < day.tortoises.size

  spec after = day.ticked()
  claim if every each_line in after.lines { is_unseen_or_crawling(each_line.train) } {
    after.tortoises[index].hiding == max(day.tortoises[index].hiding - 1, 0)
  }
}

// An express that's on the crossing at full speed stops everyone on the way, on any track.
pub proof fn an_express_stops_everyone(day: Crossing, index: Size, track: Track) {
  require not day.is_over(), index < day.tortoises.size

  spec before = day.tortoises[index]
  spec after = day.ticked()
  claim if before.place is :at(_)
      and after.lines[track].train is some(express)
      and express.speed == 48
      and 0 < express.nose < 512 + express.kind.length {
    after.tortoises[index].hiding >= 16 and after.tortoises[index].place == before.place
  }
}

// Whether the row is on one of the three tracks, and not on the grass.
spec fn is_on_track(row: Int) -> Bool { row % 5 != 0 }

// Whether some tortoise is at this row in this lane.
spec fn is_anyone_at(day: Crossing, row: Int, lane: Heading) -> Bool {
  any other in day.tortoises {
    other.place is :at(at) and at == row and other.visit.heading == lane
  }
}

// Whether a shut gate, or another tortoise, is in the way at any point of the coming tick.
spec fn is_held_up(day: Crossing, row: Row, heading: Heading) -> Bool {
  next = row + heading.step
  if not 0 <= next <= 15 or not is_on_track(next) { return false }
  is_shut_out = not is_on_track(row) and not day.lines[next / 5].is_gate_open
  is_shut_out or is_anyone_at(day, next, heading) or is_anyone_at(day.ticked(), next, heading)
}

pub proof fn patience_is_spent_only_at_a_gate(day: Crossing, index: Size) {
  require not day.is_over(), index < day.tortoises.size

  spec before = day.tortoises[index]
  spec after = day.ticked().tortoises[index]
  claim if after.waited > before.waited {
    after.waited == before.waited + 1
      and after.hiding == 0
      and before.place is :at(row)
      and not is_on_track(row)
      and is_held_up(day, row, before.visit.heading)
      and (after.place == before.place or after.place is :gave_up(_))
  }

  // That's 50, 70 or 100 minutes.
  claim (after.place is :gave_up(_))
    == (after.waited == match before.visit.age {
      :young => 200
      :grown => 280
      :ancient => 400
    })
}
