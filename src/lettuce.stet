// The keeper's basket of lettuce, and what's lying on the verges.
import bytes { Bytes }
import ./route { Verge, track_count }

pub const heads_per_day = 8
const fresh_ticks = 120

pub type Lettuce {
  pub readonly heads_left: Size = heads_per_day,
  // The ticks until the lettuce on each verge is gone.
  pub readonly ticks_left: [Size; track_count + 1] = [0; track_count + 1],
  // Whether each verge has a head that has done no good yet, and so may go back in the basket.
  pub readonly is_untouched: [Bool; track_count + 1] = [false; track_count + 1],
}
  claim @heads_left + @ticks_left.count(ticks => ticks > 0) <= 8
  claim every verge, ticks in @ticks_left { ticks > 0 or not @is_untouched[verge] }

pub Lettuce is Bytes

// The heads that are in the basket, or could be put back in it.
pub spec fn Lettuce.unspent_heads(self) -> Int { @heads_left + @is_untouched.count(is_so => is_so) }

pub type Refusal = basket_empty | already_there

pub fn Lettuce.new() -> Lettuce {
  claim result.heads_left == 8 and result.ticks_left == [0, 0, 0, 0]

  Lettuce {}
}

pub fn Lettuce.is_on(self, verge: Verge) -> Bool { @ticks_left[verge] > 0 }

// Whether one head has gone from the basket to this verge, for 30 minutes, and that's all.
pub spec fn Lettuce.has_dropped(self, before: Lettuce, verge: Verge) -> Bool {
  @heads_left == before.heads_left - 1
    and @ticks_left == before.ticks_left.with_item_at(verge, 120)
    and @is_untouched == before.is_untouched.with_item_at(verge, true)
}

// A second head would be wasted, so a key that's held down doesn't empty the basket.
pub fn Lettuce.refusal(self, verge: Verge) -> Refusal? {
  if @is_on(verge) { :already_there } else if @heads_left == 0 { :basket_empty } else { none }
}

pub fn Lettuce.drop_on(edit self, verge: Verge) {
  claim fails == ((old @ticks_left)[verge] > 0 or old @heads_left == 0)
  claim if fails { self == old self } else { @has_dropped(old self, verge) }

  if @refusal(verge) is some(why) { fail why }
  @heads_left -= 1
  @ticks_left[verge] = fresh_ticks
  @is_untouched[verge] = true
}

// Whether one head has gone from this verge back to the basket, and that's all.
pub spec fn Lettuce.has_picked_up(self, before: Lettuce, verge: Verge) -> Bool {
  @heads_left == before.heads_left + 1
    and @ticks_left == before.ticks_left.with_item_at(verge, 0)
    and @is_untouched == before.is_untouched.with_item_at(verge, false)
}

pub data Spent {}

pub fn Lettuce.pick_up(edit self, verge: Verge) {
  claim fails == not (old @is_untouched)[verge]
  claim if fails { self == old self } else { @has_picked_up(old self, verge) }

  if not @is_untouched[verge] { fail Spent {} }
  @heads_left += 1
  @ticks_left[verge] = 0
  @is_untouched[verge] = false
}

// Whether every head on the grass is one tick older, and the basket is as it was.
pub spec fn Lettuce.has_aged(self, before: Lettuce) -> Bool {
  @heads_left == before.heads_left
    and every verge, ticks in @ticks_left { ticks == max(before.ticks_left[verge] - 1, 0) }
}

// `has_helped` says which verges' lettuce did a tortoise any good in this tick.
pub fn Lettuce.tick(edit self, has_helped: [Bool; track_count + 1]) {
  claim @has_aged(old self)
  claim every verge in 0..=3 {
    @is_untouched[verge] == ((old @is_untouched)[verge] and @is_on(verge) and not has_helped[verge])
  }

  for verge, edit ticks in @ticks_left {
    ticks = max(ticks - 1, 0)
    if ticks == 0 or has_helped[verge] { @is_untouched[verge] = false }
  }
}

test "each head lasts for a while, and the basket runs out" {
  var food = Lettuce.new()
  for _ in 0..8 {
    food.drop_on(2)
    for _ in 0..119 { food.tick([false; 4]) }
    expect food.drop_on(2) fails :already_there
    food.tick([false; 4])
  }

  expect food.drop_on(2) fails :basket_empty
  expect not food.is_on(2)
}
