// Keeps the book in a file, which other games may be using too.
//
// The file has a heading, the CRC-32 of the rest, and then the book in Stet's binary format. It's
// only ever replaced whole, so a crash leaves the old book or the new.
import bytes
import crc
import file_details
import io
import ./book { Book }
import ./journal { Journal }

const heading = "Fortunes That Come True: a book of evenings\n"

// The screen stands still while a save waits for its turn, and the other game may have been
// stopped.
const longest_wait = 3s

data NotABook {}

pub type BookFile =
  | named(Path)          // The player chose the file, and its folder has to be there.
  | usual(folder: Path)  // The game makes this folder when it first saves.
  | nowhere              // The user has no place for data, so the book can never be opened.

fn BookFile.path(self) -> Path {
  match self {
    :named(path) => path
    :usual(folder) => "{folder}/book"
    :nowhere => fail NotABook {}
  }
}

fn encode(book: Book) -> List<u8> {
  body = bytes.encode(book)
  concat([heading, crc.crc32(0, body).be_bytes(), body])
}

fn decode(contents: [u8]) -> Book? {
  rest = try contents.strip_prefix(heading)
  checksum = try rest.be32(0)
  if checksum != crc.crc32(0, rest[4..]) { return none }
  bytes.try_decode<Book>(rest[4..])
}

// A missing book is an empty one.
fn book_in(contents: [u8]?) -> Book {
  decode(contents else return Book.new()) else fail NotABook {}
}

// Fails if the file's folder is missing too, and isn't one that the game makes.
fn BookFile.is_missing(self) -> Bool {
  if io.stat(@path()) is not none { return false }
  if self is :usual(_) { return true }

  // The player named this path in full, and a save follows the same link. The limits cover just
  // the file, so its folder is opened for that one name.
  file_details.with_parent(
    file_details.resolve_link(@path()),
    (folder, name) => not folder.exists(name),
  )
}

// Any file may have been named, so this doesn't wait on a pipe, or read all of a film.
fn BookFile.contents(self) -> List<u8>? {
  if @is_missing() { return none }
  stat = io.stat(@path()) else fail io.error(@path(), :missing)
  if stat.kind is not :file { fail NotABook {} }
  file = io.open(@path())
  if file.read_exact(0, heading.size) != heading.bytes { fail NotABook {} }
  file.read_all()
}

// Returns none if the file is damaged or unreadable, or isn't a book.
pub fn BookFile.read(self) -> Book? {
  book_in(@contents()) catch _ { none }
}

// Brings the journal and the file up to date with each other, if that's due. If it fails, the
// journal says that it isn't saved.
pub fn BookFile.sync(self, edit journal: Journal) {
  if not journal.is_due() { return }

  // Reading takes no turn, so other games' evenings are seen even if nothing can be written.
  found = @read()
  is_new = found is some(book) and book.entries.is_empty()
  as_read = journal.settled(found)
  needs_writing = as_read.is_readable() and not as_read.is_saved()
  journal = if needs_writing { @write(journal, as_read, is_new) } else { as_read }
}

// Another game may save before this one has its turn, so `unsynced` is settled afresh against
// what's there then. If the save fails, the result is unsaved, and goes by the latest reading.
fn BookFile.write(self, unsynced: Journal, take as_read: Journal, is_new: Bool) -> Journal {
  if is_new and self is :usual(folder) {
    io.make_folders(folder) catch _ { return as_read }
  }

  var outcome = as_read
  io.update(@path(), wait: longest_wait, contents => {
    outcome = unsynced.settled(book_in(contents))
    encode(outcome.book.value)
  }) catch _ {
    return outcome
  }

  outcome.mark_saved()
  outcome
}

// Syncs for the last time. It looks even if nothing is waiting, since the book may have been
// removed or spoiled. But one that's only out of reach is taken to still have what was saved in it.
pub fn BookFile.sync_at_exit(self, edit journal: Journal) {
  if not journal.has_news() or (journal.is_saved() and @is_out_of_reach()) { return }
  journal.request_sync()
  @sync(edit journal)
}

fn BookFile.is_out_of_reach(self) -> Bool {
  _ = @contents() catch e { return e is io.Error(_) }
  false
}
