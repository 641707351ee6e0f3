// The book as this run knows it, and what of that has yet to reach the file. There are no ports
// here.
import ./book { Book, Entry, Sitting }

pub type Journal {
  // The state is copied for every key and tick, so a long book is shared.
  pub readonly book: Frozen<Book>,
  // The evenings that this run has news of.
  mine: List<Sitting> = [],
  // Without a file, the book is only in memory.
  pub readonly has_file: Bool,
  // The file is known to have all of this run's news.
  pub readonly is_saved: Bool = true,
  // A strike is among the news that the file may not have.
  pub readonly has_unsaved_strike: Bool = false,
  // The file is to be read, and written if need be, before anything more is drawn.
  pub readonly is_due: Bool = false,
}

// `found` is none if there's no file that can be used.
pub fn Journal.new(take found: Book?) -> Journal {
  has_file = found is not none
  Journal { book: Frozen.of(found else Book.new()), has_file }
}

pub fn Journal.record(edit self, news: Entry) {
  if @book.entry(news.sitting) != news { @is_saved = false }
  @book.edit_value(book => book.put(news))
  @mine.push_unique(news.sitting)
  @refresh()
}

pub fn Journal.record_solved(edit self, sitting: Sitting, course: Size) {
  claim @book.value.scores_as(old @book.value)
  claim @book.entry(sitting) is some(solved) and solved.is_solved(course)

  var entry = @book.entry(sitting) else panic("only the book's evenings are practiced")
  if not entry.is_solved(course) { entry.mastered.push(course) }
  @record(entry)
}

pub fn Journal.strike(edit self, sitting: Sitting) {
  claim @book.value.strikes(sitting, old @book.value)

  var entry = @book.entry(sitting) else panic("only the book's evenings are struck")
  entry.is_struck = true
  @record(entry)
  (@is_saved, @has_unsaved_strike) = (false, true)
}

// Asks for what other games have saved, and for another try at what this one hasn't.
pub fn Journal.refresh(edit self) { @is_due = @has_file }

// The book that the file should hold, if it holds this one now.
pub fn Journal.merged_into(self, take found: Book) -> Book {
  // Nothing that any game has saved is lost.
  claim result.keeps(old found)

  // Each evening that this run has struck is struck there too.
  claim every entry in @book.entries {
    if entry.is_struck and @mine.has(entry.sitting) {
      result.entry(entry.sitting) is some(kept) and kept.is_struck
    }
  }

  // No evening is struck that wasn't already, here or there.
  claim every at, kept in result.entries {
    if kept.is_struck {
      (at < (old found).entries.size and (old found).entries[at].is_struck)
        or any entry in @book.entries { entry.sitting == kept.sitting and entry.is_struck }
    }
  }

  for entry in @book.entries {
    if @mine.has(entry.sitting) { found.put(entry) }
  }

  found
}

pub fn Journal.file_was_read(edit self, found: Book) {
  merged = @merged_into(found)
  if merged != found { @is_saved = false }
  (@book, @is_due) = (Frozen.of(merged), false)
}

pub fn Journal.file_was_unreadable(edit self) {
  if not @mine.is_empty() { @is_saved = false }
  @is_due = false
}

pub fn Journal.file_was_written(edit self, take written: Book) {
  (@book, @is_saved, @has_unsaved_strike) = (Frozen.of(written), true, false)
}
