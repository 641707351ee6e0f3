// Runs the real main on a simulated machine, and looks at what it saves.
import time
import server/scenarios { read_file_bytes, set_disk_fault }
import ./book { Entry }
import ./book_file
import ./main
import ./running { Running, never_true }

fn at_home(scene: fn()) {
  scenarios.run(main.main, autostart: false, settings: ["HOME=/home/me"], scene)
}

const usual_book = "/home/me/.local/share/fortunes/book"

fn entries_in(path: Str) -> List<Entry> {
  contents = read_file_bytes(path) else return []
  (book_file.decode(contents) else panic("it isn't a book")).entries
}

test "the book is where --book says, or else in the user's place for data" with scenarios {
  (arguments, xdg, path) = each(
    ("--book mine", "XDG_DATA_HOME=/xdg", "mine"),
    ("", "XDG_DATA_HOME=/xdg", "/xdg/fortunes/book"),
    ("", "XDG_DATA_HOME=", usual_book),
  )
  scenarios.run(main.main, autostart: false, settings: ["HOME=/home/me", xdg], () => {
    Running(arguments).next_table()
    expect entries_in(path) is [entry] and 0 <= entry.sitting.seed <= 999_999
  })
}

test "an evening has the local date of its first table" with scenarios {
  (setting, offset) = each(("TZ=EAST-14", 14h), ("TZ=WEST12", 0h - 12h), ("TZ=No/Such_Place", 0h))
  scenarios.run(main.main, autostart: false, settings: [setting], () => {
    game = Running("--book book")
    scenarios.move_clock(each(48h, 60h))
    game.next_table()
    expect entries_in("book")[0].date == time.date(Clock.now() + offset)
  })
}

test "with no place for a book, the title page says so, and verdicts warn" with scenarios {
  scenarios.run(main.main, autostart: false, () => {
    game = Running("")
    expect game.shows("nothing will be saved")
    game.next_table()
    game.serve(never_true)
    expect game.shows("Not saved")
  })
}

test "if saving fails, the verdict and the bill say so, and the book keeps what it had"
    with scenarios {
  at_home(() => {
    game = Running("--seed 7")
    game.next_table()
    game.serve("f")
    expect not game.shows("Not saved")
    game.next_table()
    set_disk_fault(:full)
    game.press("{never_true}\r", "The week goes by")
    expect game.shows("Not saved")
    game.press("", "Tab see")
    expect game.shows("Not saved")
    game.press("\t", "Tab see your cookie")
    expect game.shows("Not saved")
    for _ in 0..2 {
      game.next_table()
      game.serve(never_true)
    }

    game.press("\r", "Total")
    expect game.shows("Not saved")
      and entries_in(usual_book).map(entry => entry.cookies.size) == [1]

    set_disk_fault(:ok)
    game.next_table()
    game.serve(never_true)
    expect not game.shows("Not saved")
    expect entries_in(usual_book).map(entry => entry.cookies.size) == [4, 1]
  })
}
