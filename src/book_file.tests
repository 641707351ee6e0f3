// Where the book is kept, and what counts as one.
import server/scenarios { read_file_bytes, write_file }
import ./book { Entry }
import ./cookie { Cookie }
import ./machine { entries_in, on_machine, usual_book }
import ./main
import ./running { Running }
import ./samples { entry_of, finished, old_book, today }

test "any cookies are read back as they were saved" (seed: Int, cookies: [Cookie; 3])
    with book_file {
  var journal = opened()
  entry = Entry { ..entry_of("a", seed, cookies), solved_in_practice: [2] }
  save(edit journal, entry)
  expect journal.is_saved() and saved_entries() == [entry]
}

test "a book that an earlier version saved opens with everything in it" with book_file {
  Fs.files["book"] = old_book()
  [first, replay] = saved_entries() else panic("it has two evenings")
  expect [first, replay].all(entry => entry.sitting.seed == 7 and entry.date == today)
  expect first.cookies.map(cookie => cookie.points()) == [190, 390, 0, 0, 0]
  expect replay.cookies.map(cookie => cookie.points()) == [390]
  expect first.solved_in_practice == [0] and not first.is_replay and replay.is_replay
  expect not first.is_struck and not replay.is_struck
}

test "a missing book is an empty one, and looking at it makes no file or folder" with book_file {
  file = BookFile.usual("data")
  var journal = Journal.new(file.read())
  journal.request_sync()
  file.sync(edit journal)
  expect journal.has_been_read() and journal.book.entries.is_empty() and not io.exists("data")

  journal.record(entry_of("a", 1))
  file.sync(edit journal)
  expect journal.is_saved() and io.exists("data/book")
}

test "a book with any byte changed, cut short anywhere or added to isn't read" with book_file {
  var journal = opened()
  save(edit journal, finished("a", 7, 2))
  good = io.read("book")
  expect decode(good) is not none and decode(good + [0]) is none
  for at in 0..good.size {
    var changed = copy good
    changed[at] ^= 1
    expect decode(changed) is none and decode(good[..at]) is none
  }
}

test "a file that isn't a book is left alone, whether it came before the game or during it"
    with book_file {
  contents = each("hello", "", heading)
  var early = opened()
  Fs.files["book"] = copy contents.bytes
  var late = opened()
  save(edit early, entry_of("a", 1))
  save(edit late, entry_of("b", 2))
  expect not early.is_saved() and not late.is_saved() and not late.has_been_read()
  expect late.book.entries == [entry_of("b", 2)] and io.read_text("book") == contents
}

test "a folder, a device or a file that can't be read isn't a book" with book_file {
  var journal = opened()
  save(edit journal, entry_of("a", 1))
  Fs.denied = ["book"]
  io.make_folders("folder")
  expect book_on_disk().read() is none
  expect BookFile.named("folder").read() is none and BookFile.named("/dev/null").read() is none
}

test "a book that --book names is missing only from a folder that's there, even behind a link"
    with book_file {
  io.make_folders("there")
  io.save("plain", "hello")
  (path, expected) = each<(Path, Book?)>(
    ("there/book", Book.new()),
    ("gone/book", none),
    ("there/gone/book", none),
    ("plain/book", none),
  )
  file_details.make_symlink(path, "link")
  expect BookFile.named(path).read() == expected and BookFile.named("link").read() == expected
}

test "the book is where --book says, or else in the user's place for data" with scenarios {
  (arguments, xdg, path) = each<(Str, Str, Path)>(
    ("--book mine", "XDG_DATA_HOME=/xdg", "mine"),
    ("", "XDG_DATA_HOME=/xdg", "/xdg/fortunes/book"),
    ("", "XDG_DATA_HOME=", usual_book),
  )
  scenarios.run(main.main, autostart: false, settings: ["HOME=/home/me", xdg], () => {
    Running(arguments).next_table()
    expect entries_in(path) is [entry] and 0 <= entry.sitting.seed <= 999_999
  })
}

test "LOCALAPPDATA comes before HOME, and XDG_DATA_HOME before both" with scenarios {
  (xdg, path) = each<(Str, Path)>(("", "/local/fortunes/book"), ("/xdg", "/xdg/fortunes/book"))
  settings: List<Text> = ["HOME=/home/me", "LOCALAPPDATA=/local", "XDG_DATA_HOME={xdg}"]
  scenarios.run(main.main, autostart: false, settings: settings, () => {
    if not xdg.is_empty() { write_file("/local/fortunes/book", old_book()) }
    Running("--seed 21").next_table()
    expect entries_in(path) is [entry] and entry.sitting.seed == 21
    expect xdg.is_empty() or read_file_bytes("/local/fortunes/book") == old_book()
    on_machine(() => { expect not io.exists("/home/me") })
  })
}
