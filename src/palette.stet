// The game's colors. Every state also differs in its shape or words, so it plays without them.
import extra/tui { Color, Style }

pub const grass = Color.numbered(22)
pub const ballast = Color.numbered(236)
pub const boards = Color.numbered(239)
pub const night = Color.numbered(233)

pub const white = Color.numbered(255)
pub const gray = Color.numbered(248)  // In 16 colors, a darker one is the same as the boards.
pub const faint = Color.numbered(242)
pub const leaf = Color.numbered(70)
pub const green = Color.numbered(119)
pub const yellow = Color.numbered(220)
pub const red = Color.numbered(203)
pub const blue = Color.numbered(75)
pub const tan = Color.numbered(180)
pub const shell = Color.numbered(150)

pub fn ink(color: Color, background: Color = night) -> Style { Style { color, background } }

pub fn bold(color: Color, background: Color = night) -> Style {
  Style { color, background, bold: true }
}
