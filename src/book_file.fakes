// A book's file on the test's own fake disk, with no program running.
import system { FakeDisk }
import ./book { Entry }
import ./samples { entry_of, missing }

// A test gets this disk by saying `with book_file`.
with Fs, Disk, FileInfo, FileControl = FakeDisk.new()

pub fn book_on_disk() -> BookFile { :named("book") }

// The evenings in the file, as a game would read them.
pub fn saved_entries(path: Path = "book") -> List<Entry> {
  (BookFile.named(path).read() else panic("it isn't a book")).entries
}

// The journal of a game that has just started.
pub fn opened() -> Journal { Journal.new(book_on_disk().read()) }

pub fn save(edit journal: Journal, entry: Entry) {
  journal.record(entry)
  book_on_disk().sync(edit journal)
}

pub fn strike(edit journal: Journal, entry: Entry) {
  journal.agree_to_strike(entry)
  book_on_disk().sync(edit journal)
}

// Begins an evening of seed 30 and serves a cookie. Returns whether that was said to be saved.
pub fn play_a_table(run: Str) -> Bool {
  var journal = opened()
  save(edit journal, entry_of(run, 30))
  save(edit journal, entry_of(run, 30, [missing(1)]))
  journal.is_saved()
}
