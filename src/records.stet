// The weeks that have been finished, and each seed's record. Scores are in ticks.
import bytes { Bytes }

pub data FinishedWeek { seed: u64, score: Int }

// Every finished week is kept, oldest first, and all else is worked out from them.
pub type Records { pub readonly weeks: List<FinishedWeek> }
  claim every method { @weeks.first_items(old @weeks.size) == old @weeks }

pub Records is Bytes

pub fn Records.new() -> Records { Records { weeks: [] } }

pub fn Records.add(edit self, week: FinishedWeek) { @weeks.push(week) }

spec fn is_record(record: Int?, weeks: [FinishedWeek], seed: u64) -> Bool {
  score = record else return every week in weeks { week.seed != seed }
  (any week in weeks { week.seed == seed and week.score == score })
    and every week in weeks { week.seed != seed or week.score >= score }
}

fn lowest_score(weeks: [FinishedWeek], seed: u64) -> Int? {
  claim is_record(result, weeks, seed)

  weeks.filter(week => week.seed == seed).min_by(week => week.score)?.score
}

pub fn Records.record(self, seed: u64) -> Int? {
  claim is_record(result, @weeks, seed)

  lowest_score(@weeks, seed)
}

// The harm: whatever week is finished, on whatever seed, no record is lost or made worse.
pub fn no_record_is_lost(before: Records, week: FinishedWeek, seed: u64) -> Bool {
  claim result

  var after = copy before
  after.add(week)
  record = before.record(seed) else return true
  after.record(seed) is some(kept) and kept <= record
}

pub fn Records.weeks_on(self, seed: u64) -> Size { @weeks.count(week => week.seed == seed) }

// How a week compares with the record that its seed had before it.
pub type Verdict = first_week | new_record(by: Int) | equal | behind(by: Int)

// Returns none if no week has been finished.
pub fn Records.latest_verdict(self) -> Verdict? {
  claim if @weeks.last() is some(week) {
    earlier = @weeks[..@weeks.size - 1]
    match (result, lowest_score(earlier, week.seed)) {
      (some(:first_week), none) => true
      (some(:new_record(ticks)), some(was)) => ticks > 0 and week.score == was - ticks
      (some(:equal), some(was)) => week.score == was
      (some(:behind(ticks)), some(was)) => ticks > 0 and week.score == was + ticks
      else => false
    }
  }

  latest = try @weeks.last()
  record = lowest_score(@weeks[..@weeks.size - 1], latest.seed) else return :first_week
  if latest.score < record {
    :new_record(record - latest.score)
  } else if latest.score == record {
    :equal
  } else {
    :behind(latest.score - record)
  }
}

const most_recent_seeds = 5

// The last different seeds to be finished, newest first.
pub fn Records.recent_seeds(self) -> List<u64> {
  var seeds = List<u64>()
  for week in reverse @weeks {
    if seeds.size == most_recent_seeds { break }
    seeds.push_unique(week.seed)
  }

  seeds
}
