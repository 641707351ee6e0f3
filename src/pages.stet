// The pages around the game: the rules, and the bill at the end of an evening.
import extra/tui { Frame }
import ./cookie { Cookie, points_per_passerby, seconds_to_harden }
import ./draft { Phrase, sentence }
import ./game { Game, Warning }
import ./palette
import ./party { menu }
import ./slip
import ./table_page { stars }
import ./tally { starting_stars }

pub const keys_row = 23

const cookie_art: [Str; 5] = [
  "     ▄▄███████▄▄",
  "   ▄█████████████▄",
  "  ████████▀████████",
  " ███████▀   ▀███████",
  "  ▀▀▀▀         ▀▀▀▀",
]

const words: [(Str, Str); 6] = [
  ("before", "on an earlier day: the same day doesn't count"),
  ("after", "on a later day"),
  ("when", "on the same day"),
  ("until", "every day before it first happens, which can't be on Monday"),
  ("never", "not once, as in \"you will never sing in public until…\""),
  ("and", "joins two predictions, which both have to come true"),
]

fn draw_banner(edit frame: Frame, text: Str) {
  for row, line in cookie_art { frame.put(10, 1 + row, line, palette.gold) }
  rule = "─".repeat(text.char_count() + 4)
  frame.put(30, 2, "{rule}╮", palette.faint)
  frame.put(32, 3, text, palette.strong)
  frame.append("  │", palette.faint)
  frame.put(30, 4, "{rule}╯", palette.faint)
}

pub fn draw_title(edit frame: Frame, has_read_book: Bool) {
  draw_rules(edit frame, "Fortunes That Come True", "Enter start   B book   Q quit")
  if not has_read_book {
    frame.put(3, 6, "Your book can't be opened, so nothing is saved until it can.", palette.bad)
  }
}

// These go beside the keys, with the last one at the right.
pub fn draw_warnings(edit frame: Frame, warnings: [Warning]) {
  for at, warning in warnings.reversed() {
    frame.put(70 - 9 * at, keys_row, warning.text, palette.bad)
  }
}

// This is also the pause page, since it hides the weeks.
pub fn draw_rules(edit frame: Frame, banner: Str, keys: Str) {
  draw_banner(edit frame, banner)
  story = [
    "You can see everyone's coming week, but not who will get the cookie.",
    "In the {seconds_to_harden} seconds that it takes to harden, write one fortune that comes",
    "true for every diner, or lose one of your {starting_stars} stars. Be bold: each passerby",
    "that it's false for earns you {points_per_passerby} points. At each of tonight's {menu.size} tables,",
    "there's a fortune that fits all the diners and none of the passersby.",
  ]
  for row, line in story { frame.put(3, 7 + row, line, palette.plain) }

  for row, (word, meaning) in words {
    frame.put(5, 13 + row, word, palette.strong)
    frame.put(14, 13 + row, meaning, palette.plain)
  }

  draw_shorthand(edit frame, 20)
  frame.put(1, keys_row, keys, palette.faint)
}

// Takes three rows.
fn draw_shorthand(edit frame: Frame, top: Int) {
  frame.put(3, top, "Type a fortune in full, or shorten it: ", palette.plain)
  frame.append(Phrase.link(:after).shorthand(), palette.gold)
  frame.append(" for \"after\", ", palette.plain)
  frame.append(Phrase.conjunction.shorthand(), palette.gold)
  frame.append(" for \"and\".", palette.plain)
  frame.put(3, top + 1, "One letter is enough for every other main word:", palette.plain)
  frame.put(5, top + 2, "l b m   ", palette.gold)
  for word in "you will lose something before you meet a stranger".words() {
    frame.append(" {word}", slip.style_of(word))
  }
}

pub fn draw_bill(edit frame: Frame, game: Game) {
  evening = game.app.evening
  draw_banner(edit frame, farewell(evening.stars(), evening.score()))
  for at, cookie in evening.cookies { draw_cookie(edit frame, 8 + at, cookie, width: 66) }

  total_row = 9 + evening.cookies.size
  frame.put(3, total_row - 1, "─".repeat(74), palette.faint)
  frame.put(3, total_row, stars(evening.stars()), palette.gold)
  frame.put(66, total_row, "Total {"{evening.score()}".pad_start(5)}", palette.strong)
  frame.put(3, total_row + 1, "Seed {game.app.seed}", palette.plain)
  if game.tonight() is some(entry) and entry.is_replay { frame.append(", a replay", palette.plain) }
  if game.previous_best() is some(best) {
    frame.put(58, total_row + 1, "Previous best {"{best}".pad_start(5)}", palette.faint)
  }

  frame.put(1, keys_row, "Enter another evening   B book   Q quit", palette.faint)
}

// The fortune is cut short if it's longer than `width`.
pub fn draw_cookie(edit frame: Frame, row: Int, cookie: Cookie, width: Size) {
  mark = if cookie.costs_a_star() { "✗" } else { "✓" }
  text = if cookie.fortune() is some(fortune) { sentence(fortune) } else { "(an empty cookie)" }
  frame.put(3, row, mark, palette.for_truth(not cookie.costs_a_star()))
  frame.put(5, row, tui.truncate(text, width), palette.plain)
  frame.put(72, row, "{cookie.points()}".pad_start(5), palette.plain)
}

// A flawless evening earns 3,300 points, and up to 720 more for time.
table farewell(stars_left: Int, score: Int) -> Str {
  0 | _           => "You will soon find other work"
  _ | 0..=1499    => "You will try something bolder"
  _ | 1500..=2499 => "You will be asked back"
  _ | 2500..=3299 => "You will be the talk of the town"
  _ | _           => "You will never be doubted again"
}
