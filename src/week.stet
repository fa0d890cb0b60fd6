// A week's tries, and what they add up to.
import bytes { Bytes }
import ./report { Report }
import ./schedule { Weekday }

// Every try is kept, by weekday and in order, and all else is worked out from them.
pub type Week { pub readonly tries: [List<Report>; 5] }

pub Week is Bytes

pub fn Week.new() -> Week { Week { tries: [[], [], [], [], []] } }

pub fn Week.add_try(edit self, weekday: Weekday, totals: Report) {
  @tries[Int(weekday)].push(totals)
}

spec fn score_of(totals: Report) -> Int {
  totals.late_ticks + 4 * 15 * (totals.gave_up + totals.unfinished)
}

// A day's lowest-scoring try stands, the earlier on a tie.
pub fn Week.standing(self, weekday: Weekday) -> Report? {
  spec tries = @tries[Int(weekday)]
  claim match result {
    none => tries.is_empty()
    some(best) => any at in 0..tries.size {
      tries[at] == best
        and (every other in tries { score_of(best) <= score_of(other) })
        and (every earlier in tries[..at] { score_of(best) < score_of(earlier) })
    }
  }

  @tries[Int(weekday)].min_by(totals => totals.score())
}

// A line of the week's report. The score is in ticks.
pub data Figures {
  stars: Int = 0,
  late_ticks: Int = 0,
  gave_up: Int = 0,
  stranded: Int = 0,
  score: Int = 0,
  tries: Int = 0,
}

// A day that hasn't been tried yet adds nothing to the week.
pub fn Week.figures(self, weekday: Weekday) -> Figures {
  claim result.tries == @tries[Int(weekday)].size
  claim result.score == result.late_ticks + 4 * 15 * (result.gave_up + result.stranded)
  claim if @standing(weekday) is some(best) {
    result.stars == best.stars()
      and result.late_ticks == best.late_ticks
      and result.gave_up == best.gave_up
      and result.stranded == best.unfinished
  } else {
    result == Figures {}
  }

  best = @standing(weekday) else return Figures {}
  Figures {
    stars: best.stars(),
    late_ticks: best.late_ticks,
    gave_up: best.gave_up,
    stranded: best.unfinished,
    score: best.score(),
    tries: @tries[Int(weekday)].size,
  }
}

pub fn Week.total(self) -> Figures {
  spec days = [
    @figures(:monday),
    @figures(:tuesday),
    @figures(:wednesday),
    @figures(:thursday),
    @figures(:friday),
  ]
  claim result.stars == days.sum(day => day.stars)
    and result.late_ticks == days.sum(day => day.late_ticks)
    and result.gave_up == days.sum(day => day.gave_up)
    and result.stranded == days.sum(day => day.stranded)
    and result.score == days.sum(day => day.score)
    and result.tries == days.sum(day => day.tries)

  each_day = Weekday.all.map(weekday => @figures(weekday))
  Figures {
    stars: each_day.sum(day => day.stars),
    late_ticks: each_day.sum(day => day.late_ticks),
    gave_up: each_day.sum(day => day.gave_up),
    stranded: each_day.sum(day => day.stranded),
    score: each_day.sum(day => day.score),
    tries: each_day.sum(day => day.tries),
  }
}
