import ./helpers/samples { crossing_with, run_until }

fn strips(day: Crossing) -> Text { draw(day, 40).text().trim_end() }

test "trains slide toward the present, and one that's overdue stays there" {
  var day = crossing_with([(0, :express, 100), (2, :local, 80), (2, :goods, 300)], [])
  day.work_gate(2)
  run_until(edit day, 60)
  expect strips(day) == """
     Track 1 ┃··········Express·············
     Track 2 ┃······························
     Track 3 ┃·····Local   ·················
    """

  run_until(edit day, 290)
  expect strips(day).lines()[0] == " Track 1 ┃{"·".repeat(30)}"
  expect strips(day).lines()[2].starts_with(" Track 3 ┃Local, 52½ min late")
}
