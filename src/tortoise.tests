fn newcomer(age: Age, heading: Heading = :south) -> Tortoise {
  Tortoise.new(Visit { name: "Doris", age, heading, time: 10 })
}

fn Tortoise.run(edit self, from: Tick, to: Tick, is_way_clear: Bool) {
  for now in from..=to { @tick(now, Surroundings { is_way_clear }) }
}

test "a tortoise comes at its time, and walks fifteen rows at its own pace" {
  (age, finish) = each((Age.young, 100), (Age.grown, 130), (Age.ancient, 175))
  var tortoise = newcomer(age, each(Heading.all))
  tortoise.run(1, 9, true)
  expect tortoise.place is :expected
  tortoise.run(10, 500, true)
  expect tortoise.place == :across(finish) and tortoise.waited == 0
}

test "a tortoise on a verge gives up when its patience runs out, and doesn't come back" {
  var tortoise = newcomer(:young)
  tortoise.run(1, 214, false)
  expect tortoise.place == :at(0) and tortoise.waited == 199
  tortoise.run(215, 300, false)
  tortoise.run(301, 400, true)
  expect tortoise.place == :gave_up(215)
}

test "waiting at one gate uses up patience for the next" {
  var tortoise = newcomer(:young)
  tortoise.run(1, 165, false)
  tortoise.run(166, 190, true)
  expect tortoise.place == :at(5) and tortoise.waited == 150
  tortoise.run(191, 300, false)
  expect tortoise.place == :gave_up(245)
}

test "a tortoise that's held up on a track doesn't give up there" {
  var tortoise = newcomer(:young, :north)
  tortoise.run(1, 16, true)
  tortoise.run(17, 1000, false)
  expect tortoise.place == :at(14) and tortoise.track() == 2
}

test "a scare holds a tortoise still for its length, and a smaller one adds nothing" {
  var tortoise = newcomer(:young)
  tortoise.run(1, 20, true)
  tortoise.tick(21, Surroundings { is_way_clear: true, scare: 30 })
  tortoise.tick(22, Surroundings { is_way_clear: true, scare: 20 })
  tortoise.run(23, 500, true)
  expect tortoise.place == :across(130) and tortoise.waited == 0
}

test "lettuce doesn't make a tortoise hurry" {
  var tortoise = newcomer(:young)
  for now in 1..500 {
    tortoise.tick(now, Surroundings { is_way_clear: true, has_lettuce: true })
  }

  expect tortoise.place == :across(100)
}

test "a tortoise that basks is a hundred ticks later" {
  var tortoise = Tortoise.new(Visit { ..newcomer(:young).visit, basks_at: 7 })
  tortoise.run(1, 500, true)
  expect tortoise.place == :across(200)
}
