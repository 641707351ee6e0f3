// The rules, as the title page, the pause and practice show them.
import extra/tui { Frame }
import ./cookie { points_per_passerby, seconds_to_harden }
import ./draft { Phrase }
import ./page_parts { draw_banner, keys_row }
import ./palette
import ./party { menu }
import ./slip
import ./tally { starting_stars }

const words: [(Str, Str); 6] = [
  ("before", "on an earlier day: the same day doesn't count"),
  ("after", "on a later day"),
  ("when", "on the same day"),
  ("until", "every day before it first happens, which can't be on Monday"),
  ("never", "not once, as in \"you will never sing in public until…\""),
  ("and", "joins two predictions, which both have to come true"),
]

pub fn draw_title(edit frame: Frame, has_read_book: Bool) {
  draw(edit frame, "Fortunes That Come True", "Enter start   B book   Q quit")
  if not has_read_book {
    frame.put(3, 6, "Your book can't be opened, so nothing is saved until it can.", palette.bad)
  }
}

// This is also the pause page, since it hides the weeks.
pub fn draw(edit frame: Frame, banner: Str, keys: Str) {
  draw_banner(edit frame, banner)
  story = [
    "You can see everyone's coming week, but not who will get the cookie.",
    "In the {seconds_to_harden} seconds that it takes to harden, write one fortune that comes",
    "true for every diner, or lose one of your {starting_stars} stars. Be bold: each passerby",
    "that it's false for earns you {points_per_passerby} points. At each of tonight's {menu.size} tables,",
    "there's a fortune that fits all the diners and none of the passersby.",
  ]
  for row, line in story { frame.put(3, 7 + row, line, palette.plain) }

  for row, (word, meaning) in words {
    frame.put(5, 13 + row, word, palette.strong)
    frame.put(14, 13 + row, meaning, palette.plain)
  }

  draw_shorthand(edit frame, 20)
  frame.put(1, keys_row, keys, palette.faint)
}

// Takes three rows.
fn draw_shorthand(edit frame: Frame, top: Int) {
  frame.put(3, top, "Type a fortune in full, or shorten it: ", palette.plain)
  frame.append(Phrase.link(:after).shorthand(), palette.gold)
  frame.append(" for \"after\", ", palette.plain)
  frame.append(Phrase.conjunction.shorthand(), palette.gold)
  frame.append(" for \"and\".", palette.plain)
  frame.put(3, top + 1, "One letter is enough for every other main word:", palette.plain)
  frame.put(5, top + 2, "l b m   ", palette.gold)
  for word in "you will lose something before you meet a stranger".words() {
    frame.append(" {word}", slip.style_of(word))
  }
}
