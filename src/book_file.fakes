// A book's file on the test's own fake disk, with no program running.
import system { FakeDisk }
import ./book { Entry }

// A test gets this disk by saying `with book_file`.
with Fs, Disk, FileInfo, FileControl = FakeDisk.new()

pub fn book_on_disk() -> BookFile { :named("book") }

// The evenings in the file, as a game would read them.
pub fn saved_entries(path: Path = "book") -> List<Entry> {
  (BookFile.named(path).read() else panic("it isn't a book")).entries
}

// The journal of a game that has just started.
pub fn opened() -> Journal { Journal.new(book_on_disk().read()) }

pub fn save(edit journal: Journal, entry: Entry) {
  journal.record(entry)
  book_on_disk().sync(edit journal)
}

pub fn strike(edit journal: Journal, entry: Entry) {
  journal.agree_to_strike(entry)
  book_on_disk().sync(edit journal)
}
