fn try_with(late_ticks: Int, gave_up: Size = 0, unfinished: Size = 0) -> Report {
  Report { trains: 9, late_trains: 1, late_ticks, across: 9, gave_up, unfinished }
}

test "the lowest-scoring try stands, the earlier on a tie" {
  var week = Week.new()
  for totals in [try_with(61), try_with(0, gave_up: 1), try_with(60), try_with(900)] {
    week.add_try(:tuesday, totals)
  }

  expect week.row(:tuesday) == Row { stars: 5, gave_up: 1, score: 60, tries: 4 }
}

test "the total counts each day's standing try, and every try that was made" {
  var week = Week.new()
  expect week.total() == Row {}
  week.add_try(:monday, try_with(999))
  week.add_try(:monday, try_with(3, gave_up: 2))
  week.add_try(:friday, try_with(100, gave_up: 1, unfinished: 4))
  expect week.total()
    == Row { stars: 4 + 3, late_ticks: 103, gave_up: 3, stranded: 4, score: 523, tries: 3 }
}
