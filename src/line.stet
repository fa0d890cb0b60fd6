// One of the three tracks, with its gate, its signal and its timetable. It holds one train at a
// time, so a train that's held up keeps the next one waiting outside the section.
import bytes { Bytes }
import ./clock { Tick }
import ./train { Aspect, Kind, Train }

// A line of the timetable. The train is due when its nose should reach the crossing.
pub data Booking { kind: Kind, due: Tick }

// A booking, and how it has gone so far.
pub data Service { kind: Kind, due: Tick, arrival: Tick? = none, late_ticks: Size = 0 }

pub type Line {
  pub readonly now: Tick = 0,
  pub readonly services: List<Service>,
  // How many services have entered the section. `train` is the latest of them, until it leaves.
  pub readonly entered: Size = 0,
  pub readonly train: Train? = none,
  pub readonly is_gate_open: Bool = false,
  pub readonly signal: Aspect = :green,
}
  claim if @train is some(current) { not current.has_left() }

  // The gate is never open in front of a train that can't stop.
  claim not (@is_gate_open and @train is some(current) and current.is_committed())

  // A train has been charged once for each tick between its due time and its arrival, or the
  // present if it hasn't arrived.
  claim every service in @services {
    service.late_ticks == max((service.arrival else @now) - service.due, 0)
  }

  // The services that count as arrived are just those whose trains have reached the crossing.
  claim @entered <= @services.size and (@train is none or @entered > 0)
  claim every index, service in @services {
    is_coming = @train is some(current) and not current.has_reached_crossing()
    (service.arrival is not none) == (index < if is_coming { @entered - 1 } else { @entered })
  }

// A saved line is tested against the claims above, so they can't call its own methods.
pub Line is Bytes

pub spec fn Line.has_timetable(self, bookings: [Booking]) -> Bool {
  @services.size == bookings.size and every index, service in @services {
    service.kind == bookings[index].kind and service.due == bookings[index].due
  }
}

// The bookings are in the order that their trains will run.
pub fn Line.new(bookings: [Booking]) -> Line {
  claim result.now == 0 and not result.is_locked()
  claim result.entered == 0 and not result.is_gate_open and result.signal is :green
  claim result.has_timetable(bookings)

  Line { services: bookings.map(booking => Service { kind: booking.kind, due: booking.due }) }
}

pub fn Line.late_ticks(self) -> Int {
  claim 0 <= result <= 2400 * @services.size

  @services.sum(service => service.late_ticks)
}

pub fn Line.is_locked(self) -> Bool { @train is some(current) and current.is_committed() }

pub data GateLocked {}

pub fn Line.open_gate(edit self) {
  claim fails
    == (old @train is some(current) and not current.can_stop() and not current.has_passed())
  claim identical(self, Line { ..old self, is_gate_open: succeeds })

  if @is_locked() { fail GateLocked {} }
  @is_gate_open = true
}

// Tortoises that are already on the track can still push their way out.
pub fn Line.shut_gate(edit self) { @is_gate_open = false }

pub fn Line.change_signal(edit self) { @signal = @signal.next }

pub fn Line.change_signal_back(edit self) { @signal = @signal.previous }

// The train one tick from now, if there's one and it's still in the section by then.
spec fn Line.staying_train(self, is_occupied: Bool) -> Train? {
  current = @train else return none
  moved = current.driven(@signal, is_occupied or @is_gate_open)
  if moved.has_left() { none } else { moved }
}

// `is_occupied` says whether a tortoise is on this track.
pub fn Line.tick(edit self, is_occupied: Bool) {
  require @now < clock.nightfall

  claim @now == old @now + 1 and @is_gate_open == old @is_gate_open
  claim if is_occupied and not (old self).is_locked() { not @is_locked() }
  claim @signal == old @signal

  // The train is driven exactly once, by this track's signal and gate, and stays until it has left.
  // The next one enters as soon as it's time and the track is free, and no sooner.
  spec staying = (old self).staying_train(is_occupied)
  claim if staying is none
      and (old @services).get(old @entered) is some(next)
      and @now >= next.due - train.approach_ticks {
    @entered == old @entered + 1 and @train == some(Train.new(next.kind))
  } else {
    @entered == old @entered and @train == staying
  }

  // The timetable isn't rewritten, and an arrival is recorded at the tick when it happens.
  claim @services.size == old @services.size
  claim every index, service in @services {
    before = (old @services)[index]
    service.kind == before.kind
      and service.due == before.due
      and (service.arrival == before.arrival
        or (before.arrival is none and service.arrival == some(@now)))
  }

  @now += 1
  for edit service in @services {
    if service.arrival is none and @now > service.due { service.late_ticks += 1 }
  }

  if edit @train is some(current) {
    had_arrived = current.has_reached_crossing()
    current.drive(@signal, is_occupied or @is_gate_open)
    if current.has_reached_crossing() and not had_arrived { @services[@entered - 1].arrival = @now }
    if current.has_left() { @train = none }
  }

  if @train is none
      and @services.get(@entered) is some(next)
      and @now >= next.due - train.approach_ticks {
    @train = Train.new(next.kind)
    @entered += 1
  }
}

// The line after one call of `tick`, for the claims of those who call it.
pub spec fn Line.ticked(self, is_occupied: Bool) -> Line {
  var after = self
  if @now < clock.nightfall { after.tick(is_occupied) }
  after
}
