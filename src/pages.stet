// Draws the game's four pages: the day, the help, the day's report and the week's.
import extra/tui { Color, Frame, Style }
import ./clock
import ./crossing { Crossing }
import ./game { Game }
import ./news { Tone }
import ./palette { bold, ink }
import ./progress { Progress }
import ./records { Records, Verdict }
import ./report { Report }
import ./scene
import ./schedule { Shift, Weekday }
import ./sitting { Sitting }
import ./timeline
import ./week { Figures }

pub const columns = scene.columns
pub const rows = 24

// Every page's top row is free here, even between Wednesday's clock and the longest tally.
const notice_column = 17
pub const unsaved_notice = "Not saved"

pub const quit_question = "Quit the game?   y to quit   n or Space to stay"

// The line that offers a page's keys. Each page returns its own and doesn't draw it, since the
// question about quitting may take its place.
data Choices { y: Int, text: Text, style: Style = bold(palette.green), is_centered: Bool = true }

pub fn draw(sitting: Sitting) -> Frame {
  game = sitting.game
  var frame = blank()
  choices = if game.progress is some(progress) and progress.is_week_finished {
    draw_week(edit frame, game.shift, progress)
  } else if game.day.is_over() {
    draw_report(edit frame, game)
  } else if game.phase is :help {
    draw_help(edit frame, game)
  } else {
    draw_day(edit frame, game)
  }

  if sitting.is_asking_to_quit {
    put_choices(edit frame, Choices { ..choices, text: quit_question, style: bold(palette.yellow) })
  } else {
    put_choices(edit frame, choices)
  }

  if game.progress is none { frame.put(notice_column, 0, "Practice", bold(palette.blue)) }
  if sitting.has_save_failed {
    frame.put(notice_column, 0, unsaved_notice, bold(palette.red))
  }

  frame
}

// Returns a frame that's filled with the background color.
fn blank() -> Frame {
  var frame = Frame.new((columns, rows))
  for y in 0..rows { frame.put(0, y, " ".repeat(columns), ink(palette.gray)) }
  frame
}

fn put_choices(edit frame: Frame, choices: Choices) {
  spare = columns - choices.text.char_count()

  // A line on the left has a margin of one column, unless it needs the whole row.
  x = if choices.is_centered { spare / 2 } else { min(spare, 1) }
  frame.put(x, choices.y, choices.text, choices.style)
}

fn put_centered(edit frame: Frame, y: Int, text: Str, style: Style) {
  frame.put((frame.columns - text.char_count()) / 2, y, text, style)
}

fn put_before(edit frame: Frame, x: Int, y: Int, text: Str, style: Style) {
  frame.put(x - text.char_count(), y, text, style)
}

fn draw_day(edit frame: Frame, game: Game) -> Choices {
  draw_header(edit frame, game)
  frame.put_frame(0, 1, scene.draw(game.day))
  frame.put_frame(0, 1 + scene.rows, timeline.draw(game.day, columns))
  latest = news.latest(game)
  frame.put(1, rows - 2, latest.text, ink(tone_color(latest.tone)))
  if game.phase is :paused {
    text = "PAUSED   Space to go on   q to quit   ? for help   u to undo"
    Choices { y: rows - 1, text, is_centered: false }
  } else {
    text = "1 2 3 gates  a s d signals  z x c v lettuce  u undo  Space pause  ? help  q quit"
    Choices { y: rows - 1, text, style: ink(palette.faint), is_centered: false }
  }
}

fn draw_header(edit frame: Frame, game: Game) {
  totals = Report.new(game.day)
  frame.put(
    1,
    0,
    "{game.shift.weekday.title} {clock.time_of_day(game.day.now)}",
    bold(palette.white),
  )
  tally = [
    "Across {totals.across}",
    "Gave up {totals.gave_up}",
    "Lost {clock.as_minutes(totals.late_ticks)} min",
    "Lettuce {game.day.lettuce.heads_left}",
  ].join("   ")
  frame.put(columns - 1 - tally.char_count(), 0, tally, ink(palette.white))
}

table tone_color(tone: Tone) -> Color {
  :alarm  => palette.red
  :advice => palette.yellow
  :calm   => palette.gray
}

const controls: List<(Text, Text)> = [
  ("1 2 3    Gates", "Open or shut a track. A train brakes hard for an open gate"),
  ("", "or a tortoise, and then needs minutes to get going again."),
  ("", "Once its »»» touch the crossing, it can't stop: gate locked."),
  ("", ""),
  ("a s d    Signals", "Green is full speed, which frightens tortoises on every"),
  ("", "track. Yellow is a quiet crawl. Red is a gentle stop."),
  ("", ""),
  ("z x c v  Lettuce", "Restores the patience of those on its strip of grass, and"),
  ("", "lures a basking tortoise toward it. You have eight heads."),
  ("", ""),
  ("u        Undo", "Takes back your last control. Spent lettuce stays spent."),
]

const title = "▂▄▂o  ▄▆▄o   T O R T O I S E   C R O S S I N G   o▄▇▇▄"

const purpose: List<Text> = [
  "Get the tortoises over three tracks before they give up waiting,",
  "and keep the trains on time. Nobody gets hurt, and nobody can hurry.",
]

const about_the_week: List<Text> = [
  "Each day's lowest score stands. Add up five days to beat this seed's record.",
  "The logbook saves on the hour and when you leave. Start again to go on.",
]

const about_practice: List<Text> = [
  "This is practice: each try has a score, but nothing is saved.",
  "Start without --day to play a week, with a record to beat.",
]

fn draw_help(edit frame: Frame, game: Game) -> Choices {
  put_centered(edit frame, 1, title, bold(palette.shell))
  for index, text in purpose {
    put_centered(edit frame, 3 + index, text, ink(palette.white))
  }

  for index, (control, meaning) in controls {
    frame.put(1, 6 + index, control, bold(palette.yellow))
    frame.put(19, 6 + index, meaning, ink(palette.gray))
  }

  frame.put(4, 18, "▄▆▄o walking", ink(palette.shell))
  frame.put(19, 18, "▄▆▄ hiding", ink(palette.gray))
  frame.put(32, 18, "z▄▆▄_ basking", ink(palette.blue))
  frame.put(48, 18, "?▄▆▄o restless", ink(palette.yellow))
  frame.put(65, 18, "!▄▆▄o fed up", ink(palette.red))
  put_centered(edit frame, 19, "The timeline at the bottom shows what's due.", ink(palette.white))
  about = if game.progress is none { about_practice } else { about_the_week }
  for index, text in about {
    put_centered(edit frame, 20 + index, text, ink(palette.gray))
  }

  Choices { y: 23, text: "Space to play   q to quit" }
}

table remark(stars: Int) -> Str {
  5    => "Slow and steady, and right on time."
  4    => "A good day's work. Hardly anyone grumbled."
  3    => "The stationmaster sighs, and so do the tortoises."
  2    => "There has been talk of building a tunnel."
  else => "A hare has applied for your job."
}

fn draw_report(edit frame: Frame, game: Game) -> Choices {
  shift = game.shift
  day = game.day
  totals = Report.new(day)
  stars = totals.stars()
  heading = "▄▆▄o   THE KEEPER'S REPORT FOR {shift.weekday.title.upper_ascii()}   o▄▆▄"
  put_centered(edit frame, 2, heading, bold(palette.shell))
  rating = "★".repeat(stars) + "☆".repeat(report.most_stars - stars)
  put_centered(edit frame, 4, rating, bold(palette.yellow))
  put_centered(edit frame, 5, remark(stars), ink(palette.white))

  lost = clock.as_minutes(totals.late_ticks)
  lateness = "{totals.late_trains} of {totals.trains} trains late"
  put_total(edit frame, 7, "Minutes lost by trains", lost, lateness)
  put_total(edit frame, 8, "Tortoises who gave up", "{totals.gave_up}", who_gave_up(day))
  put_total(edit frame, 9, "Stranded at nightfall", "{totals.unfinished}")
  put_total(edit frame, 10, "Safely across", "{totals.across}")
  put_centered(edit frame, 12, worst_delay(day), ink(palette.gray))
  weighing =
    "Each tortoise who didn't get across counts as {report.minutes_per_tortoise} lost minutes."
  put_centered(edit frame, 13, weighing, ink(palette.gray))

  put_total(edit frame, 15, "This try's score", clock.as_minutes(totals.score()))
  if game.progress is some(progress) {
    today = progress.week.figures(shift.weekday)
    tries = "after {today.tries.with_noun("try", "tries")}"
    put_total(edit frame, 16, "Standing score", clock.as_minutes(today.score), tries)
    put_total(edit frame, 17, "Week's total so far", clock.as_minutes(progress.week.total().score))
  }

  recipe = "This day was --day {shift.weekday.name} --seed {shift.seed}"
  put_centered(edit frame, 22, recipe, ink(palette.faint))

  is_end_of_week = game.progress is not none and shift.weekday is :friday
  next = if is_end_of_week { "the week's report" } else { shift.next().weekday.title }
  Choices { y: 20, text: "Enter for {next}   r to try again   q to quit" }
}

fn put_total(edit frame: Frame, y: Int, label: Str, total: Str, detail: Str = "") {
  frame.put(10, y, label, ink(palette.white))
  put_before(edit frame, 39, y, total, bold(palette.white))
  frame.put(42, y, detail, ink(palette.gray))
}

const most_names = 3

fn who_gave_up(day: Crossing) -> Text {
  leavers = day.tortoises.filter(walker => walker.place is :gave_up(_))
  names = leavers.first_items(most_names).map(walker => walker.visit.name).join(", ")
  if leavers.size > most_names { "{names} and {leavers.size - most_names} more" } else { names }
}

fn worst_delay(day: Crossing) -> Text {
  var worst_ticks = 0, text = "Every train ran on time."
  for track, state in day.lines {
    for service in state.services {
      if service.late_ticks <= worst_ticks { continue }
      worst_ticks = service.late_ticks
      which = "the {clock.time_of_day(service.due)} {service.kind.name} on track {track + 1}"
      text = "The worst delay was to {which}: {clock.as_minutes(worst_ticks)} min."
    }
  }

  text
}

fn draw_week(edit frame: Frame, friday: Shift, progress: Progress) -> Choices {
  heading = "▄▆▄o   THE WEEK'S REPORT FOR SEED {friday.seed}   o▄▆▄"
  put_centered(edit frame, 2, heading, bold(palette.shell))
  for (heading_text, end) in week_columns {
    put_before(edit frame, end, 4, heading_text, ink(palette.gray))
  }

  for index, weekday in Weekday.all {
    figures = progress.week.figures(weekday)
    put_week_row(edit frame, 5 + index, weekday.title, figures, ink(palette.white))
  }

  put_week_row(edit frame, 10, "Total", progress.week.total(), bold(palette.white))
  outcome = progress.records.latest_verdict() else panic("a finished week is among the records")
  put_centered(edit frame, 12, record_text(outcome), bold(palette.yellow))
  put_recent_seeds(edit frame, 14, progress.records)
  text = "Enter for seed {friday.next().seed}   r to play this week again   q to quit"
  Choices { y: 22, text }
}

// Each column's heading, and where it ends.
const week_columns: List<(Text, Int)> = [
  ("Stars", 22),
  ("Lost minutes", 37),
  ("Gave up", 47),
  ("Stranded", 58),
  ("Score", 67),
  ("Tries", 75),
]

fn put_week_row(edit frame: Frame, y: Int, label: Str, figures: Figures, style: Style) {
  frame.put(5, y, label, style)
  cells = [
    "{figures.stars} ★",
    clock.as_minutes(figures.late_ticks),
    "{figures.gave_up}",
    "{figures.stranded}",
    clock.as_minutes(figures.score),
    "{figures.tries}",
  ]
  for index, (_, end) in week_columns { put_before(edit frame, end, y, cells[index], style) }
}

fn record_text(outcome: Verdict) -> Text {
  match outcome {
    :first_week => "First week on this seed"
    :new_record(ticks) => "New record, by {clock.as_minutes(ticks)} min"
    :equal => "Equals the record"
    :behind(ticks) => "{clock.as_minutes(ticks)} min behind the record"
  }
}

fn put_recent_seeds(edit frame: Frame, top: Int, kept: Records) {
  put_seed_row(edit frame, top, "Recent seeds", "Record", "Weeks", ink(palette.gray))
  for index, seed in kept.recent_seeds() {
    record = clock.as_minutes(kept.record(seed) else panic("a finished seed has a record"))
    weeks = "{kept.weeks_on(seed)}"
    put_seed_row(edit frame, top + 1 + index, "Seed {seed}", record, weeks, ink(palette.white))
  }
}

fn put_seed_row(edit frame: Frame, y: Int, seed: Str, record: Str, weeks: Str, style: Style) {
  frame.put(18, y, seed, style)
  put_before(edit frame, 53, y, record, style)
  put_before(edit frame, 62, y, weeks, style)
}
