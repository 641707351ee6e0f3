// The book as this run knows it, and what of that has yet to reach the file. There are no ports
// here.
import ./book { Book, Entry, Sitting }

// An evening that the player has agreed to strike, and the score that the question named.
pub data Strike { sitting: Sitting, score: Int }

// What came of the latest try at reading the file.
type Access =
  | never_read  // Every try has failed, so the book has only this run's evenings.
  | readable
  | unreadable  // The book is as it was last read, with this run's news.

// What the file may not have.
type Unsaved =
  | nothing
  | news    // There are evenings, cookies or solved tables, but no strike.
  | strike  // There's a strike, and perhaps other news too.

// What the next sync has to do.
type Request =
  | sync            // Read the file, and write it if need be.
  | strike(Strike)  // The same, and carry out or drop this strike once the file has been looked at.

// A key records its news here and requests a sync, which comes before anything more is drawn.
pub type Journal {
  // The state is copied for every key and tick, so a long book is shared.
  pub readonly book: Frozen<Book>,
  // The evenings that this run has news of.
  mine: List<Sitting> = [],
  access: Access,
  unsaved: Unsaved = :nothing,
  request: Request? = none,
}

// `found` is none if the file couldn't be read.
pub fn Journal.new(take found: Book?) -> Journal {
  access = if found is none { Access.never_read } else { Access.readable }
  Journal { book: Frozen.of(found else Book.new()), access }
}

pub fn Journal.has_been_read(self) -> Bool { @access is not :never_read }

pub fn Journal.is_readable(self) -> Bool { @access is :readable }

pub fn Journal.is_saved(self) -> Bool { @unsaved is :nothing }

pub fn Journal.has_unsaved_strike(self) -> Bool { @unsaved is :strike }

pub fn Journal.is_due(self) -> Bool { @request is not none }

pub fn Journal.agreed_strike(self) -> Strike? {
  if @request is some(:strike(agreed)) { agreed } else { none }
}

// Whether this run has played, solved or struck anything, saved or not.
pub fn Journal.has_news(self) -> Bool { not @mine.is_empty() }

fn Journal.mark_unsaved(edit self) {
  if @unsaved is :nothing { @unsaved = :news }
}

pub fn Journal.record(edit self, news: Entry) {
  if @book.entry(news.sitting) != news { @mark_unsaved() }
  @book.edit_value(book => book.put(news))
  @mine.push_unique(news.sitting)
  @request_sync()
}

pub fn Journal.record_solved(edit self, sitting: Sitting, course: Size) {
  claim @book.value.scores_as(old @book.value)
  claim @book.entry(sitting) is some(solved) and solved.is_solved(course)

  var entry = @book.entry(sitting) else panic("only the book's evenings are practiced")
  if not entry.is_solved(course) { entry.solved_in_practice.push(course) }
  @record(entry)
}

// Nothing is struck yet, since another game may have added to the evening.
pub fn Journal.agree_to_strike(edit self, named: Entry) {
  @request = :strike(Strike { sitting: named.sitting, score: named.score() })
}

// Whether `book` is `known` with the agreed evening struck, if it's listed there with the score
// that was named, and otherwise with nothing changed.
spec fn obeys(book: Book, agreed: Strike?, known: Book) -> Bool {
  if agreed is some(strike)
      and known.entry(strike.sitting) is some(entry)
      and not entry.is_struck
      and entry.score() == strike.score {
    book.strikes(strike.sitting, known)
  } else {
    book == known
  }
}

fn Journal.strike_if_unchanged(edit self, agreed: Strike) {
  claim obeys(@book.value, agreed, old @book.value)

  var entry = @book.listed(agreed.sitting) else return
  if entry.score() != agreed.score { return }
  entry.is_struck = true
  @record(entry)
  @unsaved = :strike
}

// The next sync will bring what other games have saved, and try again to save what this one hasn't.
pub fn Journal.request_sync(edit self) {
  if @request is none { @request = :sync }
}

// The book that the file should hold, if it holds this one now.
pub fn Journal.merged_into(self, take found: Book) -> Book {
  // Nothing that any game has saved is lost.
  claim result.keeps(old found)

  // Each evening that this run has struck is struck there too.
  claim every entry in @book.entries {
    if entry.is_struck and @mine.has(entry.sitting) {
      result.entry(entry.sitting) is some(kept) and kept.is_struck
    }
  }

  // No evening is struck that wasn't already, here or there.
  claim every at, kept in result.entries {
    if kept.is_struck {
      (at < (old found).entries.size and (old found).entries[at].is_struck)
        or any entry in @book.entries { entry.sitting == kept.sitting and entry.is_struck }
    }
  }

  for entry in @book.entries {
    if @mine.has(entry.sitting) { found.put(entry) }
  }

  found
}

fn Journal.take_in(edit self, found: Book) {
  claim @book.value == (old self).merged_into(found)

  merged = @merged_into(found)
  if merged != found {
    @mark_unsaved()
    if merged.struck_count() > found.struck_count() { @unsaved = :strike }
  }

  @book = Frozen.of(merged)
  @access = :readable
}

fn Journal.mark_unreadable(edit self) {
  if @has_news() { @mark_unsaved() }
  if @access is :readable { @access = :unreadable }
}

// The journal once its request has been met by a look at the file. `found` is none if the file
// couldn't be read, and then an agreed strike goes by the book in memory.
pub fn Journal.settled(take self, take found: Book?) -> Journal {
  claim if old found is some(book) {
    obeys(result.book.value, (old self).agreed_strike(), (old self).merged_into(book))
  } else {
    obeys(result.book.value, (old self).agreed_strike(), old @book.value)
  }

  claim result.request is none

  if found is some(book) { @take_in(book) } else { @mark_unreadable() }
  if @agreed_strike() is some(agreed) { @strike_if_unchanged(agreed) }
  @request = none
  self
}

// The file now holds this journal's book.
pub fn Journal.mark_saved(edit self) { @unsaved = :nothing }
