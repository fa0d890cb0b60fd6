expect [2, 5, 10, 15, 16].map(rows => Int(hiding_ticks(48, rows))) == [56, 44, 24, 4, 0]
expect [48, 32, 20, 16, 0].map(speed => Int(hiding_ticks(speed, 1))) == [60, 28, 4, 0, 0]

fn express_after(ticks: Int) -> Train {
  var express = Train.new(:express)
  for _ in 0..ticks { express.drive(:green, false) }
  express
}

test "a train on the crossing is as far from one side as from the other" {
  distances = [0, 5, 6, 7, 8, 9, 10, 15].map(row => Int(distance(express_after(70), 1, row)))
  expect distances == [7, 2, 1, 0, 0, 1, 2, 7]
}

test "a train's distance is to its nose as it comes, and to its tail as it goes" {
  distances = [40, 60, 88, 108].map(ticks => Int(distance(express_after(ticks), 1, 5)))
  expect distances == [16, 2, 2, 17]
}
