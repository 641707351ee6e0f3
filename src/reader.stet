// Where the player is in the book, and how the keys move about it.
import extra/tui { Key }
import ./book { Book, Entry, Sitting }

// As many evenings as the screen has rows for.
pub const rows_shown = 17

type Page = list | question | cookies

pub type Reader {
  page: Page = :list,
  // Any save may add evenings or strike them, so this goes by name. At first it's the newest.
  chosen: Sitting? = none,
  // The first row on the screen, when the player last chose.
  top: Size = 0,
  // The cookie that's chosen in an opened evening.
  pub readonly course: Size = 0,
}

// The list as the screen shows it. Rows count from the newest evening.
pub data Listing {
  // Where each row's evening is among the book's entries.
  places: List<Int>,
  chosen_row: Size,
  top: Size,
}

pub fn Reader.new() -> Reader { Reader {} }

// If the chosen evening has been struck, the next older one is chosen, or else the oldest.
pub fn Reader.listing(self, book: Book) -> Listing {
  // It has just the evenings that aren't struck.
  claim every at in result.places {
    0 <= at < book.entries.size and not book.entries[at].is_struck
  }

  claim every at, entry in book.entries { entry.is_struck or result.places.has(at) }

  chosen_at = if @chosen is some(sitting) { book.find(sitting) } else { none }
  var places = List<Int>(), row = 0
  for at, entry in reverse book.entries {
    if at == chosen_at { row = places.size }
    if not entry.is_struck { places.push(at) }
  }

  chosen_row = max(min(row, places.size - 1), 0)

  // It scrolls no further than it has to, and never past the oldest evening.
  top = max(min(@top, min(chosen_row, places.size - rows_shown)), chosen_row + 1 - rows_shown)
  Listing { places, chosen_row, top: max(top, 0) }
}

// The evening whose cookies are showing. It closes if another game strikes it.
pub fn Reader.evening(self, book: Book) -> Entry? {
  claim if result is some(opened) { not opened.is_struck }

  if @page is :cookies { book.listed(try @chosen) } else { none }
}

// The evening that the player is being asked whether to strike.
pub fn Reader.question(self, book: Book) -> Entry? {
  if @page is :question { book.listed(try @chosen) } else { none }
}

pub fn Reader.is_asking(self) -> Bool { @page is :question }

pub fn Reader.close_question(edit self) {
  if @page is :question { @page = :list }
}

// Goes back to the list from the question or the cookies, if their evening has left it.
pub fn Reader.close_if_unlisted(edit self, book: Book) {
  if @question(book) is none and @evening(book) is none { @page = :list }
}

pub fn Reader.press(edit self, key: Key, book: Book) {
  if @evening(book) is some(entry) { return @press_at_cookies(key, entry) }
  listing = @listing(book)
  (row, page) = match key {
    :up => (listing.chosen_row - 1, Page.list)
    :down => (listing.chosen_row + 1, Page.list)
    :enter => (listing.chosen_row, Page.cookies)
    :char('x' | 'X') => (listing.chosen_row, Page.question)
    else => return
  }

  place = listing.places.get(row) else return
  self = Reader { page, chosen: book.entries[place].sitting, top: listing.top }

  // Nothing stops a file from having one sitting twice, and only the later is found by name.
  @close_if_unlisted(book)
}

fn Reader.press_at_cookies(edit self, key: Key, entry: Entry) {
  match key {
    :up if @course > 0 => @course -= 1
    :down if @course + 1 < entry.cookies.size => @course += 1
    :escape => @page = :list
    else => {}
  }
}
