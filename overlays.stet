// Some common overlays, to use as they are or to copy.

pub module

import ./plainly { Overlay }

pub const all: List<Overlay> = [strikethrough, slashed, underline]

pub const strikethrough: Overlay = Overlay { style: "strikethrough", marks: "\u{335}\u{336}" }
pub const slashed: Overlay = Overlay { style: "slashed", marks: "\u{337}\u{338}" }
pub const underline: Overlay = Overlay { style: "underline", marks: "\u{332}\u{333}\u{35f}" }
