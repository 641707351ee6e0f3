import system { FakeDisk }
import tasks
import ./book { Entry }
import ./cookie { Cookie }
import ./samples { entry_of, finished, old_book, today }

with Fs, Disk, FileInfo, FileControl = FakeDisk.new()

test "any cookies are read back as they were saved" (seed: Int, cookies: [Cookie; 3]) {
  var journal = opened()
  entry = Entry { ..entry_of("a", seed, cookies), solved_in_practice: [2] }
  save(edit journal, entry)
  expect journal.is_saved() and saved_entries() == [entry]
}

test "a book that an earlier version saved opens with everything in it" {
  Fs.files["book"] = old_book()
  [first, replay] = saved_entries() else panic("it has two evenings")
  expect [first, replay].all(entry => entry.sitting.seed == 7 and entry.date == today)
  expect first.cookies.map(cookie => cookie.points()) == [190, 390, 0, 0, 0]
  expect replay.cookies.map(cookie => cookie.points()) == [390]
  expect first.solved_in_practice == [0] and not first.is_replay and replay.is_replay
  expect not first.is_struck and not replay.is_struck
}

test "a missing book is an empty one, and looking at it makes no file or folder" {
  file = BookFile.usual("data")
  var journal = Journal.new(file.read())
  journal.request_sync()
  file.sync(edit journal)
  expect journal.has_been_read() and journal.book.entries.is_empty() and not io.exists("data")

  journal.record(entry_of("a", 1))
  file.sync(edit journal)
  expect journal.is_saved() and io.exists("data/book")
}

test "a book with any byte changed, cut short anywhere or added to isn't read" {
  var journal = opened()
  save(edit journal, finished("a", 7, 2))
  good = io.read("book")
  expect decode(good) is not none and decode(good + [0]) is none
  for at in 0..good.size {
    var changed = copy good
    changed[at] ^= 1
    expect decode(changed) is none and decode(good[..at]) is none
  }
}

test "a file that isn't a book is left alone, whether it came before the game or during it" {
  contents = each("hello", "", heading)
  var early = opened()
  Fs.files["book"] = copy contents.bytes
  var late = opened()
  save(edit early, entry_of("a", 1))
  save(edit late, entry_of("b", 2))
  expect not early.is_saved() and not late.is_saved() and not late.has_been_read()
  expect late.book.entries == [entry_of("b", 2)] and io.read_text("book") == contents
}

test "a folder, a device or a file that can't be read isn't a book" {
  var journal = opened()
  save(edit journal, entry_of("a", 1))
  Fs.denied = ["book"]
  io.make_folders("folder")
  expect book_on_disk().read() is none
  expect BookFile.named("folder").read() is none and BookFile.named("/dev/null").read() is none
}

test "a book that's all saved needn't be written to be read again" {
  var journal = opened()
  save(edit journal, finished("a", 1, 1))
  changes = Fs.changes_tried
  journal.request_sync()
  book_on_disk().sync(edit journal)
  expect journal.is_saved() and Fs.changes_tried == changes
}

test "in whatever order three games save, each is kept, and only the first isn't a replay" {
  are_saved = simulate(only: [], () => tasks.map_index(3, at => play_a_table("{at}")))
  expect are_saved == [true, true, true]
  expect saved_entries().map(entry => (entry.is_replay, entry.cookies.size))
    == [(false, 1), (true, 1), (true, 1)]
}

test "a book that --book names is missing only from a folder that's there, even behind a link" {
  io.make_folders("there")
  io.save("plain", "hello")
  (path, expected) = each<(Path, Book?)>(
    ("there/book", Book.new()),
    ("gone/book", none),
    ("there/gone/book", none),
    ("plain/book", none),
  )
  file_details.make_symlink(path, "link")
  expect BookFile.named(path).read() == expected and BookFile.named("link").read() == expected
}
