// Ways to check what a screen shows.
import colors { ColorSupport }
import extra/tui { Frame, Run, Style }

pub const question = "Quit the game?   y to quit   n or Space to stay"

pub fn expect_shown(screen: Str, texts: [Str]) {
  for text in texts { expect screen.contains(text) }
}

// A screen without its blank rows, and with one space between words.
pub fn squeezed(screen: Str) -> Text {
  screen.lines()
    .filter(row => not row.is_blank())
    .map(row => row.words().list().join(" "))
    .join("\n")
}

// The text that a terminal with these colors would draw in the color of its own background.
pub fn invisible_text(frame: Frame, support: ColorSupport) -> List<Text> {
  var unseen = List<Text>()
  for run in frame.runs().flat_map(row => row) {
    erased = Run { ..run, style: Style { ..run.style, color: run.style.background } }
    is_unseen = tui.format_runs([run], support) == tui.format_runs([erased], support)
    if is_unseen and not run.text.is_blank() { unseen.push(run.text) }
  }

  unseen
}
