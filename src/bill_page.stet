// The bill at the end of an evening.
import extra/tui { Frame }
import ./game { Game }
import ./page_parts { draw_banner, draw_cookie, keys_row, stars }
import ./palette

pub fn draw(edit frame: Frame, game: Game) {
  evening = game.app.evening
  draw_banner(edit frame, farewell(evening.stars(), evening.score()))
  for at, cookie in evening.cookies { draw_cookie(edit frame, 8 + at, cookie, width: 66) }

  total_row = 9 + evening.cookies.size
  frame.put(3, total_row - 1, "─".repeat(74), palette.faint)
  frame.put(3, total_row, stars(evening.stars()), palette.gold)
  frame.put(66, total_row, "Total {"{evening.score()}".pad_start(5)}", palette.strong)
  frame.put(3, total_row + 1, "Seed {game.app.seed}", palette.plain)
  if game.tonight() is some(entry) and entry.is_replay { frame.append(", a replay", palette.plain) }
  if game.previous_best() is some(best) {
    frame.put(58, total_row + 1, "Previous best {"{best}".pad_start(5)}", palette.faint)
  }

  frame.put(1, keys_row, "Enter another evening   B book   Q quit", palette.faint)
}

// A flawless evening earns 3,300 points, and up to 720 more for time.
table farewell(stars_left: Int, score: Int) -> Str {
  0 | _           => "You will soon find other work"
  _ | 0..=1499    => "You will try something bolder"
  _ | 1500..=2499 => "You will be asked back"
  _ | 2500..=3299 => "You will be the talk of the town"
  _ | _           => "You will never be doubted again"
}
