// How one train moves and brakes. Distances are measured along its own direction of travel, from
// the near edge of the crossing, and speeds are distances per tick.
import bytes { Bytes }

// The distance that one column of the screen shows.
pub const column = 32
pub const crossing_width = 16 * column

// How far the keeper can see along the line on either side of the crossing.
pub const sight = 32 * column

// A train enters the keeper's section this many ticks before it would reach the crossing.
pub const approach_ticks = 60

// The speed that the emergency brake takes off in a tick.
const emergency_braking = 2

// How long a train has to stand after an emergency stop, while its brakes recharge.
const recharge_ticks = 30

// The ticks that a halted train has still to stand.
type Recharge = Int where 1 <= it <= recharge_ticks

const highest_speed = 48
pub type Speed = Int where 0 <= it <= highest_speed

pub table Kind | title: Str | top_speed: Speed | length: Int {
  goods        | "Goods"    | 20               | 28 * column
  local        | "Local"    | 32               | 16 * column
  express      | "Express"  | 48               | 26 * column
}

// How long a train at full speed takes from reaching the crossing to being out of sight.
pub fn Kind.ticks_to_leave(self) -> Int { (crossing_width + sight + @length).ceil_div(@top_speed) }

// The speed that a yellow signal allows over the crossing.
pub const caution_speed = 16

// What a signal shows. It stands at the near edge of the crossing, and can be seen from anywhere in
// the section.
pub table Aspect | next: Aspect | previous: Aspect {
  green          | :yellow      | :red
  yellow         | :red         | :green
  red            | :green       | :yellow
}

// Once the emergency brake is on, it stays on until the train has stopped.
pub type Brake = released | emergency | halted(recharge: Recharge)

pub type Train {
  pub readonly kind: Kind,
  pub readonly nose: Int,
  pub readonly speed: Speed,
  pub readonly brake: Brake = :released,
}
  // It's within the section, or has only just left it.
  claim -highest_speed * approach_ticks < @nose
  claim @nose < crossing_width + sight + @kind.length + highest_speed

  claim @speed <= @kind.top_speed
  claim if @brake is :halted(_) { @speed == 0 }
  claim if @brake is :emergency or @nose > 0 { @speed > 0 }

  // The emergency brake is never put on too late.
  claim if @brake is not :released { @nose + stopping_distance(@speed) <= 0 }

// A saved train is tested against the claims above, so they can't call its own methods.
pub Train is Bytes

// Returns a train that will put its nose on the crossing in `approach_ticks`, unless it's slowed.
pub fn Train.new(kind: Kind) -> Train {
  claim result.can_stop() and result.kind == kind
  claim result.speed == kind.top_speed and result.brake is :released
  claim result.nose + approach_ticks * result.speed == 1 and result.nose < -sight

  Train { kind, nose: 1 - kind.top_speed * approach_ticks, speed: kind.top_speed }
}

// How far a train rolls under the emergency brake, added up a tick at a time.
pub spec fn distance_rolled(speed: Int) -> Int {
  slower = speed - emergency_braking
  if slower <= 0 { 0 } else { slower + distance_rolled(slower) }
}

pub fn stopping_distance(speed: Speed) -> Int {
  claim result == distance_rolled(speed)

  (speed - 1) * (speed - 1) / 4
}

// Whether the emergency brake, put on now, would stop it short of the crossing.
pub fn Train.can_stop(self) -> Bool {
  claim result == (@nose + distance_rolled(@speed) <= 0)

  @nose + stopping_distance(@speed) <= 0
}

pub fn Train.tail(self) -> Int { @nose - @kind.length }

pub fn Train.has_reached_crossing(self) -> Bool { @nose > 0 }

pub fn Train.has_passed(self) -> Bool { @tail() >= crossing_width }

pub fn Train.has_left(self) -> Bool { @tail() >= crossing_width + sight }

// Whether the crossing belongs to this train, because it's too late to stop and it isn't yet past.
pub fn Train.is_committed(self) -> Bool { not @can_stop() and not @has_passed() }

// How far a train goes while its ordinary brake, which takes off 1 a tick, slows it to `target`.
pub spec fn distance_slowed(speed: Int, target: Int) -> Int {
  decreases speed - target

  if speed <= target { 0 } else { speed - 1 + distance_slowed(speed - 1, target) }
}

fn slowing_distance(speed: Speed, target: Speed) -> Int {
  claim if speed >= target { result == distance_slowed(speed, target) }

  (speed * (speed - 1) - target * (target - 1)) / 2
}

// Whether the ordinary brake can have the train down to this speed by the signal.
pub fn Train.can_slow_to(self, target: Speed) -> Bool {
  claim if @speed >= target { result == (@nose + distance_slowed(@speed, target) <= 0) }

  @nose + slowing_distance(@speed, target) <= 0
}

// A train that's already past a red signal goes on as for a yellow one, to clear the crossing.
fn Train.speed_limit(self, signal: Aspect) -> Speed {
  match signal {
    :red if not @has_reached_crossing() => 0
    :red | :yellow if not @has_passed() => caution_speed
    else => @kind.top_speed
  }
}

// The highest speed for the next tick that still lets it obey the signal. If the signal has changed
// too late for that, the driver brakes anyway.
fn Train.signaled_speed(self, signal: Aspect) -> Speed {
  limit = @speed_limit(signal)
  for speed in [min(@speed + 1, @kind.top_speed), @speed] {
    if speed <= limit or @nose + speed + slowing_distance(speed, limit) <= 0 { return speed }
  }

  @speed - 1
}

// Moves the train on by one tick. The driver leaves the emergency brake to the last safe moment,
// which gives the keeper as long as possible to clear the way.
pub fn Train.drive(edit self, signal: Aspect, is_obstructed: Bool) {
  require not @has_left()

  // A train that could stop for an obstruction still can.
  claim if is_obstructed and (old self).can_stop() { @can_stop() }

  // It doesn't manage that by jumping, or by stopping harder than its brakes allow.
  claim @kind == old @kind and @nose == old @nose + @speed
  claim old @speed - emergency_braking <= @speed <= old @speed + 1

  // Nor does it brake for nothing.
  claim if old @brake is :released and not is_obstructed { @brake is :released }

  // It leaves the emergency brake until one more tick at full power would be too late.
  claim if old @brake is :released and @brake is not :released {
    fastest = min(old @speed + 1, @kind.top_speed)
    old @speed > 0 and old @nose + fastest + distance_rolled(fastest) > 0
  }

  // An emergency stop goes on until it stands, and it then stands for 7½ minutes.
  claim match old @brake {
    :halted(left) =>
      @speed == 0 and @brake == (if left == 1 { :released } else { :halted(left - 1) })
    :released if @brake is :released => true
    else => @speed == max(old @speed - 2, 0)
      and @brake == (if @speed == 0 { :halted(30) } else { :emergency })
  }

  // With a clear way, it gathers speed up to its top speed on green, and keeps up at least a crawl
  // on yellow. Nothing stops it on the crossing.
  claim if old @brake is :released and (not is_obstructed or (old self).has_reached_crossing()) {
    if signal is :green or (old self).has_passed() {
      @speed == min(old @speed + 1, @kind.top_speed)
    } else if signal is :yellow or (old self).has_reached_crossing() {
      @speed >= min(old @speed + 1, 16)
    } else {
      true
    }
  }

  // A red signal that's shown in time stops it, with no need for the emergency brake.
  claim if signal is :red and (old self).can_slow_to(0) {
    @can_slow_to(0) and @nose <= 0 and (@brake is :released or old @brake is not :released)
  }

  // One that's shown too late slows it as much as the ordinary brake can.
  claim if signal is :red and old @nose <= 0 and not (old self).can_slow_to(0) {
    @speed < old @speed
  }

  // Once it's on the crossing, a red one slows it to a crawl, and holds it to that until it's past.
  claim if signal is :red and old @nose > 0 and not (old self).has_passed() {
    @speed <= max(old @speed - 1, 16)
  }

  // A yellow signal that's shown in time has it down to a crawl by the crossing, and until it's
  // past.
  claim if signal is :yellow
      and not (old self).has_passed()
      and (old @speed <= 16 or (old self).can_slow_to(16)) {
    @speed <= 16 or (@can_slow_to(16) and @nose <= 0)
  }

  // A yellow one that's shown too late still slows it.
  claim if signal is :yellow
      and not (old self).has_passed()
      and old @speed > 16
      and not (old self).can_slow_to(16) {
    @speed < old @speed
  }

  // It holds back for a signal only as much as it must: any faster, and it would overrun it.
  claim if old @brake is :released
      and @brake is :released
      and (old @speed > 0 or not is_obstructed)
      and @speed < min(old @speed + 1, @kind.top_speed) {
    limit = if signal is :red and old @nose <= 0 { 0 } else { 16 }
    faster = @speed + 1
    signal is not :green
      and faster > limit
      and old @nose + faster + distance_slowed(faster, limit) > 0
  }

  match @brake {
    :released => {
      if @speed == 0 and is_obstructed { return }
      wanted = @signaled_speed(signal)
      is_last_chance = @can_stop() and @nose + wanted + stopping_distance(wanted) > 0
      if is_obstructed and is_last_chance { return @brake_hard() }
      @speed = wanted
      @nose += wanted
    }
    :emergency => @brake_hard()
    :halted(1) => @brake = :released
    :halted(recharge) => @brake = :halted(recharge - 1)
  }
}

// The train after one call of `drive`, for the claims of those who call it.
pub spec fn Train.driven(self, signal: Aspect, is_obstructed: Bool) -> Train {
  var after = self
  if not @has_left() { after.drive(signal, is_obstructed) }
  after
}

fn Train.brake_hard(edit self) {
  require @can_stop()

  @speed = max(@speed - emergency_braking, 0)
  @nose += @speed
  @brake = if @speed == 0 { :halted(recharge_ticks) } else { :emergency }
}
