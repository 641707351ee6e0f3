// The game's styles. Nothing depends on color alone, since a terminal may have none.
import extra/tui { Color, Style }
import ./week { Omen }

pub const plain = Style {}
pub const faint = Style { color: :numbered(244) }
pub const strong = Style { bold: true }
pub const gold = Style { color: :numbered(178), bold: true }
pub const good = Style { color: :green, bold: true }
pub const bad = Style { color: :red, bold: true }

// These are middle tones, which show on both dark and light screens. Red and green are kept for
// verdicts.
pub table color_of(omen: Omen) -> Color {
  :lose => :numbered(208)
  :meet => :numbered(39)
  :find => :numbered(184)
  :sing => :numbered(171)
  :hear => :numbered(43)
  :ride => :numbered(105)
  :kiss => :numbered(211)
  :burn => :numbered(137)
}

pub fn for_truth(is_true: Bool) -> Style {
  if is_true { good } else { bad }
}
