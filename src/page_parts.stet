// What several pages have in common.
import extra/tui { Frame }
import ./cookie { Cookie }
import ./draft { sentence }
import ./game { Warning }
import ./palette
import ./tally { starting_stars }

// Every page is this size, and is centered on a larger screen.
pub const page_columns = 80
pub const page_rows = 24

// The last row says which keys work.
pub const keys_row = page_rows - 1

// The last warning starts where the longer one, "Not saved", would end at the margin of one column.
const last_warning_column = page_columns - 1 - Warning.not_saved.text.size

// Only "Struck" ever comes before another warning, and three spaces part them, as they do the keys.
const warning_spacing = Warning.struck.text.size + 3

const cookie_art: [Str; 5] = [
  "     ▄▄███████▄▄",
  "   ▄█████████████▄",
  "  ████████▀████████",
  " ███████▀   ▀███████",
  "  ▀▀▀▀         ▀▀▀▀",
]

pub fn draw_banner(edit frame: Frame, text: Str) {
  for row, line in cookie_art { frame.put(10, 1 + row, line, palette.gold) }
  rule = "─".repeat(text.char_count() + 4)
  frame.put(30, 2, "{rule}╮", palette.faint)
  frame.put(32, 3, text, palette.strong)
  frame.append("  │", palette.faint)
  frame.put(30, 4, "{rule}╯", palette.faint)
}

pub fn stars(count: Int) -> Text { "★".repeat(count) + "☆".repeat(starting_stars - count) }

// The fortune is cut short if it's longer than `width`.
pub fn draw_cookie(edit frame: Frame, row: Int, cookie: Cookie, width: Size) {
  mark = if cookie.costs_a_star() { "✗" } else { "✓" }
  text = if cookie.fortune() is some(fortune) { sentence(fortune) } else { "(an empty cookie)" }
  frame.put(3, row, mark, palette.for_truth(not cookie.costs_a_star()))
  frame.put(5, row, tui.truncate(text, width), palette.plain)
  frame.put(72, row, "{cookie.points()}".pad_start(5), palette.plain)
}

// These go beside the keys, with the last one at the right.
pub fn draw_warnings(edit frame: Frame, warnings: [Warning]) {
  for at, warning in warnings.reversed() {
    frame.put(last_warning_column - warning_spacing * at, keys_row, warning.text, palette.bad)
  }
}
