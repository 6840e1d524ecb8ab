// The styles and marks that the screens share. Each color has a mark or words beside it, so that
// nothing is lost without color.
import extra/tui { Style }

pub const plain = Style {}
pub const strong = Style { bold: true }
pub const faint = Style { dim: true }
pub const time = Style { color: :cyan }
pub const matched = Style { color: :green, underline: true }
pub const source = Style { color: :red, bold: true }
pub const inherited = Style { color: :yellow }
pub const warning = Style { color: :yellow, bold: true }
pub const mismatch = Style { color: :magenta, bold: true }

pub const source_mark = "◆"
pub const mismatch_mark = "!"
pub const flip_mark = "flips"

// Stands for a number that the report doesn't have.
pub const blank = "–"
