// The keeper's basket of lettuce, and what's lying on the verges.
import bytes { Bytes }
import ./route { Verge, track_count }

pub const heads_per_day = 8
const fresh_ticks = 120

pub type Lettuce {
  pub readonly heads_left: Size = heads_per_day,
  // The ticks until the lettuce on each verge is gone.
  pub readonly ticks_left: [Size; track_count + 1] = [0; track_count + 1],
}

pub Lettuce is Bytes

pub type Refusal = basket_empty | already_there

pub fn Lettuce.new() -> Lettuce {
  claim result.heads_left == 8 and result.ticks_left == [0, 0, 0, 0]

  Lettuce {}
}

pub fn Lettuce.is_on(self, verge: Verge) -> Bool { @ticks_left[verge] > 0 }

// Whether one head has gone from the basket to this verge, for 30 minutes, and that's all.
pub spec fn Lettuce.has_dropped(self, before: Lettuce, verge: Verge) -> Bool {
  @heads_left == before.heads_left - 1 and @ticks_left == before.ticks_left.with_item_at(verge, 120)
}

// A second head would be wasted, so a key that's held down doesn't empty the basket.
pub fn Lettuce.refusal(self, verge: Verge) -> Refusal? {
  if @is_on(verge) { :already_there } else if @heads_left == 0 { :basket_empty } else { none }
}

pub fn Lettuce.drop_on(edit self, verge: Verge) {
  claim fails == ((old @ticks_left)[verge] > 0 or old @heads_left == 0)
  claim if fails { self == old self } else { @has_dropped(old self, verge) }

  if @refusal(verge) is some(why) { fail why }
  @heads_left -= 1
  @ticks_left[verge] = fresh_ticks
}

// Whether every head on the grass is one tick older, and that's all.
pub spec fn Lettuce.has_aged(self, before: Lettuce) -> Bool {
  @heads_left == before.heads_left
    and every verge, ticks in @ticks_left { ticks == max(before.ticks_left[verge] - 1, 0) }
}

pub fn Lettuce.tick(edit self) {
  claim @has_aged(old self)

  for edit ticks in @ticks_left { ticks = max(ticks - 1, 0) }
}

test "each head lasts for a while, and the basket runs out" {
  var food = Lettuce.new()
  for _ in 0..8 {
    food.drop_on(2)
    for _ in 0..119 { food.tick() }
    expect food.drop_on(2) fails :already_there
    food.tick()
  }

  expect food.drop_on(2) fails :basket_empty
  expect not food.is_on(2)
}
