fn records_of(weeks: [(u64, Int)]) -> Records {
  var records = Records.new()
  for (seed, score) in weeks { records.add(FinishedWeek { seed, score }) }
  records
}

test "a week is judged against the lowest earlier week on its own seed" {
  expect Records.new().latest_verdict() is none
  expect records_of([(8, 1), (7, 50)]).latest_verdict() == :first_week
  expect records_of([(7, 50), (7, 90), (8, 1), (7, 49)]).latest_verdict() == :new_record(1)
  expect records_of([(7, 50), (7, 90), (8, 1), (7, 50)]).latest_verdict() == :equal
  expect records_of([(7, 50), (7, 90), (8, 1), (7, 60)]).latest_verdict() == :behind(10)
}

test "the last five different seeds are listed, newest first, and older records are kept" {
  records = records_of([(1, 10), (2, 20), (3, 30), (4, 40), (5, 50), (6, 60), (3, 35), (3, 31)])
  expect records.recent_seeds() == [3, 6, 5, 4, 2]
  expect records.record(3) == 30 and records.weeks_on(3) == 3
  expect records.record(1) == 10 and records.record(9) is none
}
