// The pages of text that are shown while no trains run.
import extra/tui { Frame, Style }
import ./palette { bold, ink }

// Returns a frame that's filled with the background color.
pub fn blank(columns: Size, rows: Size) -> Frame {
  var frame = Frame.new((columns, rows))
  for y in 0..rows { frame.put(0, y, " ".repeat(columns), ink(palette.gray)) }
  frame
}

fn put_centered(edit frame: Frame, y: Int, text: Str, style: Style) {
  frame.put((frame.columns - text.char_count()) / 2, y, text, style)
}

const controls: List<(Text, Text)> = [
  ("1 2 3    Gates", "Open or shut a track. A train brakes hard for an open gate"),
  ("", "or a tortoise, and then needs minutes to get going again."),
  ("", "Once its »»» touch the crossing, it can't stop: gate locked."),
  ("", ""),
  ("a s d    Signals", "Green is full speed, which frightens tortoises on every"),
  ("", "track. Yellow is a quiet crawl. Red is a gentle stop."),
  ("", ""),
  ("z x c v  Lettuce", "Restores the patience of those on its strip of grass, and"),
  ("", "lures a basking tortoise toward it. You have eight heads."),
]

const title = "▂▄▂o  ▄▆▄o   T O R T O I S E   C R O S S I N G   o▄▇▇▄"

const purpose: List<Text> = [
  "Get the tortoises over three tracks before they give up waiting,",
  "and keep the trains on time. Nobody gets hurt, and nobody can hurry.",
]

pub fn draw_help(edit frame: Frame) {
  put_centered(edit frame, 1, title, bold(palette.shell))
  for index, text in purpose {
    put_centered(edit frame, 3 + index, text, ink(palette.white))
  }

  for index, (control, meaning) in controls {
    frame.put(1, 6 + index, control, bold(palette.yellow))
    frame.put(19, 6 + index, meaning, ink(palette.gray))
  }

  frame.put(4, 17, "▄▆▄o walking", ink(palette.shell))
  frame.put(19, 17, "▄▆▄ hiding", ink(palette.gray))
  frame.put(32, 17, "z▄▆▄_ basking", ink(palette.blue))
  frame.put(48, 17, "?▄▆▄o restless", ink(palette.yellow))
  frame.put(65, 17, "!▄▆▄o fed up", ink(palette.red))
  put_centered(edit frame, 19, "The timeline at the bottom shows what's due.", ink(palette.white))
  put_centered(edit frame, 22, "Space to play   q to quit", bold(palette.green))
}
