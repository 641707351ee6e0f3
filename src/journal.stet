// The book as this run knows it, and what of that has yet to reach the file. There are no ports
// here.
import ./book { Book, Entry, Sitting }

// An evening that the player has agreed to strike, and the score that the question named.
pub data Strike { sitting: Sitting, score: Int }

pub type Journal {
  // The state is copied for every key and tick, so a long book is shared.
  pub readonly book: Frozen<Book>,
  // The evenings that this run has news of.
  mine: List<Sitting> = [],
  // Until the file has been read, the book has only this run's evenings.
  pub readonly has_been_read: Bool,
  // The file could be read when it was last looked at.
  pub readonly is_readable: Bool,
  // The file is known to have all of this run's news.
  pub readonly is_saved: Bool = true,
  // A strike is among the news that the file may not have.
  pub readonly has_unsaved_strike: Bool = false,
  // This is carried out or dropped as soon as the file has been looked at.
  pub readonly agreed_strike: Strike? = none,
  // The file is to be read, and written if need be, before anything more is drawn.
  pub readonly is_due: Bool = false,
}

// `found` is none if the file couldn't be read.
pub fn Journal.new(take found: Book?) -> Journal {
  is_readable = found is not none
  Journal { book: Frozen.of(found else Book.new()), has_been_read: is_readable, is_readable }
}

// Whether this run has played, solved or struck anything, saved or not.
pub fn Journal.has_news(self) -> Bool { not @mine.is_empty() }

pub fn Journal.record(edit self, news: Entry) {
  if @book.entry(news.sitting) != news { @is_saved = false }
  @book.edit_value(book => book.put(news))
  @mine.push_unique(news.sitting)
  @refresh()
}

pub fn Journal.record_solved(edit self, sitting: Sitting, course: Size) {
  claim @book.value.scores_as(old @book.value)
  claim @book.entry(sitting) is some(solved) and solved.is_solved(course)

  var entry = @book.entry(sitting) else panic("only the book's evenings are practiced")
  if not entry.is_solved(course) { entry.mastered.push(course) }
  @record(entry)
}

// Nothing is struck yet, since another game may have added to the evening.
pub fn Journal.agree_to_strike(edit self, named: Entry) {
  @agreed_strike = Strike { sitting: named.sitting, score: named.score() }
  @refresh()
}

// Whether `book` is `known` with the agreed evening struck, if it's listed there with the score
// that was named, and otherwise with nothing changed.
spec fn obeys(book: Book, agreed: Strike?, known: Book) -> Bool {
  if agreed is some(strike)
      and known.entry(strike.sitting) is some(entry)
      and not entry.is_struck
      and entry.score() == strike.score {
    book.strikes(strike.sitting, known)
  } else {
    book == known
  }
}

fn Journal.settle_strike(edit self) {
  claim obeys(@book.value, old @agreed_strike, old @book.value) and @agreed_strike is none

  strike = @agreed_strike.take() else return
  var entry = @book.listed(strike.sitting) else return
  if entry.score() != strike.score { return }
  entry.is_struck = true
  @record(entry)
  @has_unsaved_strike = true
}

// Asks for what other games have saved, and for another try at what this one hasn't.
pub fn Journal.refresh(edit self) { @is_due = true }

// The book that the file should hold, if it holds this one now.
pub fn Journal.merged_into(self, take found: Book) -> Book {
  // Nothing that any game has saved is lost.
  claim result.keeps(old found)

  // Each evening that this run has struck is struck there too.
  claim every entry in @book.entries {
    if entry.is_struck and @mine.has(entry.sitting) {
      result.entry(entry.sitting) is some(kept) and kept.is_struck
    }
  }

  // No evening is struck that wasn't already, here or there.
  claim every at, kept in result.entries {
    if kept.is_struck {
      (at < (old found).entries.size and (old found).entries[at].is_struck)
        or any entry in @book.entries { entry.sitting == kept.sitting and entry.is_struck }
    }
  }

  for entry in @book.entries {
    if @mine.has(entry.sitting) { found.put(entry) }
  }

  found
}

pub fn Journal.file_was_read(edit self, found: Book) {
  claim obeys(@book.value, old @agreed_strike, (old self).merged_into(found))
  claim @agreed_strike is none

  merged = @merged_into(found)
  if merged != found {
    @is_saved = false
    if merged.struck_count() > found.struck_count() { @has_unsaved_strike = true }
  }

  @book = Frozen.of(merged)
  @settle_strike()
  (@has_been_read, @is_readable, @is_due) = (true, true, false)
}

pub fn Journal.file_was_unreadable(edit self) {
  claim obeys(@book.value, old @agreed_strike, old @book.value) and @agreed_strike is none

  @settle_strike()
  if @has_news() { @is_saved = false }
  (@is_readable, @is_due) = (false, false)
}

// The file now holds this journal's book.
pub fn Journal.file_was_written(edit self) { (@is_saved, @has_unsaved_strike) = (true, false) }
