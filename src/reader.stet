// Where the player is in the book, and how the keys move about it.
import extra/tui { Key }
import ./book { Book, Entry, Sitting }

// As many evenings as the screen has rows for.
pub const rows_shown = 17

// Rows count from the newest evening.
pub type Reader {
  pub readonly row: Size = 0,
  // The first row on the screen.
  pub readonly top: Size = 0,
  // The evening whose cookies are showing. Other games may add rows meanwhile, so it goes by name.
  pub readonly opened: Sitting? = none,
  // The cookie that's chosen in that evening.
  pub readonly course: Size = 0,
}

pub fn Reader.new() -> Reader { Reader {} }

pub fn entry_on(row: Size, book: Book) -> read Entry? {
  book.entries.get(book.entries.size - 1 - row)
}

pub fn Reader.evening(self, book: Book) -> Entry? { book.entry(try @opened) }

pub fn Reader.press(edit self, key: Key, book: Book) {
  if @evening(book) is some(entry) { return @press_at_cookies(key, entry, book) }
  match key {
    :up if @row > 0 => @choose(@row - 1)
    :down if @row + 1 < book.entries.size => @choose(@row + 1)
    :enter => (@opened, @course) = (entry_on(@row, book)?.sitting, 0)
    else => {}
  }
}

fn Reader.press_at_cookies(edit self, key: Key, entry: Entry, book: Book) {
  match key {
    :up if @course > 0 => @course -= 1
    :down if @course + 1 < entry.cookies.size => @course += 1
    :escape => {
      at = book.find(entry.sitting) else panic("the opened evening is in the book")
      @choose(book.entries.size - 1 - at)
      @opened = none
    }
    else => {}
  }
}

// Scrolls no further than it has to.
fn Reader.choose(edit self, row: Size) {
  @row = row
  @top = max(min(@top, row), row + 1 - rows_shown)
}
