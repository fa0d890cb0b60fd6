// What the player has achieved, this week and before.
import ./records { FinishedWeek, Records }
import ./week { Week }

pub data Progress {
  week: Week,
  // Whether the week is among the records yet. Its report is shown from then on.
  is_week_finished: Bool = false,
  records: Records,
}

pub fn Progress.new(take records: Records = Records.new()) -> Progress {
  Progress { week: Week.new(), records }
}

pub fn Progress.finish_week(edit self, seed: u64) {
  require not @is_week_finished

  @records.add(FinishedWeek { seed, score: @week.total().score })
  @is_week_finished = true
}
