// The pages of the book: its evenings, and the cookies of one of them.
import extra/tui { Frame, Style }
import ./book { Book, Entry }
import ./journal { Journal }
import ./page_parts { draw_cookie, keys_row, stars }
import ./palette
import ./party { menu }
import ./reader { Reader, rows_shown }

const list_top = 4

fn draw_header(edit frame: Frame, book: Book) {
  frame.put(1, 0, "Your book of evenings", palette.gold)
  if book.best() is some(best) {
    frame.put(61, 0, "Best score {"{best}".pad_start(5)}", palette.strong)
  }
}

pub fn draw_evenings(edit frame: Frame, reader: Reader, journal: Journal) {
  book = journal.book.value
  draw_header(edit frame, book)
  listing = reader.listing(book)
  count = listing.places.size
  if count == 0 {
    if journal.is_readable() {
      frame.put(3, list_top, "The book has no evenings yet.", palette.plain)
    } else {
      frame.put(3, list_top, "Your book can't be opened.", palette.bad)
    }

    return frame.put(1, keys_row, "Esc back   Q quit", palette.faint)
  }

  draw_columns(edit frame, list_top - 1)
  for line in 0..rows_shown {
    row = listing.top + line
    place = listing.places.get(row) else break
    if row == listing.chosen_row { draw_pointer(edit frame, list_top + line) }
    style = if row == listing.chosen_row { palette.strong } else { palette.plain }
    draw_evening(edit frame, list_top + line, book.entries[place], style)
  }

  if count > rows_shown {
    shown = "Showing {listing.top + 1} to {min(listing.top + rows_shown, count)} of {count}"
    frame.put(3, list_top + rows_shown, shown, palette.faint)
  }

  if reader.question(book) is some(entry) {
    draw_question(edit frame, entry)
  } else {
    keys = "Up/Down choose   Enter open   X strike   Esc back   Q quit"
    frame.put(1, keys_row, keys, palette.faint)
  }
}

fn draw_question(edit frame: Frame, entry: Entry) {
  evening = "the evening of {entry.date}, seed {entry.sitting.seed}, score {entry.score()}"
  frame.put(1, keys_row - 1, "Strike {evening}?", palette.gold)
  frame.put(1, keys_row, "Y strike it for good   Any other key keep it", palette.faint)
}

fn draw_pointer(edit frame: Frame, row: Int) { frame.put(1, row, ">", palette.gold) }

fn draw_columns(edit frame: Frame, row: Int) {
  frame.put(3, row, "Date                       Seed  Stars  Score  Solved", palette.faint)
}

// There's room for the longest seed, and for both remarks.
fn draw_evening(edit frame: Frame, row: Int, entry: Entry, style: Style) {
  frame.put(3, row, "{entry.date} {"{entry.sitting.seed}".pad_start(20)}", style)
  frame.put(36, row, stars(entry.stars()), palette.gold)
  frame.put(43, row, "{entry.score()}".pad_start(5), style)
  frame.put(50, row, "{entry.solved_count()} of {entry.cookies.size}", style)
  frame.put(58, row, remarks(entry.is_finished(), entry.is_replay), style)
}

table remarks(is_finished: Bool, is_replay: Bool) -> Str {
  true  | false => ""
  true  | true  => "replay"
  false | false => "unfinished"
  false | true  => "unfinished replay"
}

pub fn draw_cookies(edit frame: Frame, book: Book, entry: Entry, chosen: Int) {
  draw_header(edit frame, book)
  draw_columns(edit frame, list_top - 1)
  draw_evening(edit frame, list_top, entry, palette.plain)

  top = list_top + 4
  if entry.cookies.is_empty() {
    frame.put(3, top, "No cookies were served.", palette.plain)
    return frame.put(1, keys_row, "Esc back   Q quit", palette.faint)
  }

  frame.put(5, top - 1, "Fortune", palette.faint)
  frame.put(58, top - 1, "Missed       Points", palette.faint)
  for course, cookie in entry.cookies {
    draw_cookie(edit frame, top + course, cookie, width: 52)
    if cookie is :right(_, earnings) {
      frame.put(58, top + course, "{earnings.missed} of {menu[course].passersby}", palette.plain)
    }

    if entry.is_solved(course) { frame.put(66, top + course, "solved", palette.good) }
  }

  draw_pointer(edit frame, top + chosen)
  frame.put(1, keys_row, "Up/Down choose   Enter practice   Esc back   Q quit", palette.faint)
}
