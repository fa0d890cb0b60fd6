// The keeper's basket of lettuce, and what's lying on the verges.
import ./route { Verge, track_count }

pub const heads_per_day = 8
const fresh_ticks = 120

pub type Lettuce {
  pub readonly heads_left: Size = heads_per_day,
  // The ticks until the lettuce on each verge is gone.
  ticks_left: [Size; track_count + 1] = [0; track_count + 1],
}

pub type Refusal = basket_empty | already_there

pub fn Lettuce.new() -> Lettuce { Lettuce {} }

pub fn Lettuce.is_on(self, verge: Verge) -> Bool { @ticks_left[verge] > 0 }

// A second head would be wasted, so a key that's held down doesn't empty the basket.
pub fn Lettuce.drop_on(edit self, verge: Verge) {
  if @is_on(verge) { fail Refusal.already_there }
  if @heads_left == 0 { fail Refusal.basket_empty }
  @heads_left -= 1
  @ticks_left[verge] = fresh_ticks
}

pub fn Lettuce.tick(edit self) {
  for edit ticks in @ticks_left { ticks = max(ticks - 1, 0) }
}

test "each head lasts for a while, and the basket runs out" {
  var food = Lettuce.new()
  for _ in 0..8 {
    food.drop_on(2)
    for _ in 0..119 { food.tick() }
    expect food.drop_on(2) fails :already_there
    food.tick()
  }

  expect food.drop_on(2) fails :basket_empty
  expect not food.is_on(2)
}
