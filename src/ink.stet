// The styles that mean the same thing on every page.
import extra/tui { Style }

pub const plain = Style {}
pub const strong = Style { bold: true }
pub const faint = Style { dim: true }
pub const good = Style { color: :green }
pub const warning = Style { color: :yellow }
pub const bad = Style { color: :red, bold: true }
pub const estimate = Style { color: :cyan, bold: true }
pub const key = Style { color: :yellow, bold: true }
pub const doubt = Style { color: :blue }
pub const danger = Style { color: :red }
pub const trawl = Style {}
pub const sonar = Style { color: :magenta, bold: true }
pub const truth = Style { color: :yellow, bold: true }
