import ./helpers/samples { arrivals }

fn Line.run_until(edit self, until: Tick, is_occupied: Bool = false) {
  while @now < until { @tick(is_occupied) }
}

fn line_with_express(due: Tick) -> Line { Line.new([Booking { kind: :express, due }]) }

test "a train that nothing holds up arrives when it's due, and isn't charged" {
  var line = Line.new([Booking { kind: each(Kind.all), due: 100 }])
  line.run_until(400)
  expect line.services[0].arrival == 100 and line.late_ticks() == 0 and line.train is none
}

test "the gate is locked from when the express can't stop until its tail has passed" {
  now = each(1..200)
  var line = line_with_express(100)
  line.run_until(now)

  // It needs 552 to stop, which it covers in 11.5 ticks, and it's over the crossing for 28.
  if 89 <= now < 128 {
    expect line.open_gate() fails GateLocked {}
    expect not line.is_gate_open
  } else {
    line.open_gate()
    expect line.is_gate_open
  }
}

test "a train halts for an open gate, and goes on once it's shut" {
  var line = line_with_express(100)
  line.open_gate()
  line.run_until(300)
  expect line.train?.speed == 0 and arrivals(line) == 0 and line.late_ticks() == 200
  line.shut_gate()
  line.run_until(500)
  arrival = line.services[0].arrival else panic("it never arrived")
  expect 300 < arrival < 315 and line.late_ticks() == arrival - 100
}

test "a tick is charged once, though a train is held for two reasons" {
  var line = line_with_express(100)
  line.open_gate()
  line.run_until(150, is_occupied: true)
  expect line.late_ticks() == 50
}

test "a train that's stuck behind another is charged too, even if it never comes" {
  var line = Line.new([Booking { kind: :goods, due: 100 }, Booking { kind: :local, due: 400 }])
  line.run_until(clock.nightfall, is_occupied: true)
  expect line.entered == 1
  expect line.services.map(service => Int(service.late_ticks)) == [2300, 2000]
}

test "two trains that are due together run one after the other" {
  var line = Line.new([Booking { kind: :express, due: 100 }, Booking { kind: :express, due: 100 }])
  line.run_until(400)
  expect line.services.map(service => Int(service.late_ticks)) == [0, 110]
}

test "a track with no trains is never late" {
  var line = Line.new([])
  line.run_until(clock.nightfall)
  expect line.late_ticks() == 0 and not line.is_locked()
}
