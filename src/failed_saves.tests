// What the game does when its book can't be read or written. Tests that are only about a strike
// that can't be saved are in struck.tests.
import io
import sim
import tasks
import server/scenarios { power_loss, read_file, remove_file, set_disk_fault, wait, write_file }
import ./book { Entry }
import ./book_file { book_on_disk, opened, play_a_table, save, saved_entries, strike }
import ./keys { ctrl_c, down, escape, never_true }
import ./machine {
  Trouble, at_home, browsing, copy_of_book, entries_in, on_shelf, put_folder_back, shelf_book,
  take_folder_away, usual_book, with_shelf,
}
import ./main
import ./running { Running, not_everything }
import ./samples { entry_of, finished, missing, old_book, typed }

// All that a player can add to the book.
type News = evening | cookie | solved | strike

// Starts a game on the old book, and stops one key short of the news.
fn News.prepare(self) -> Running {
  write_file(shelf_book, old_book())
  @approach(on_shelf(8))
}

fn News.approach(self, game: Running) -> Running {
  match self {
    :evening => {}
    :cookie => game.press("\rr b f", "ride a train before")
    :solved => game.press("b{down}\r{down}{down}\rb b h", "burn the rice before")
    :strike => game.press("bx", "Strike the")
  }

  game
}

// Presses that key, and goes on to a page where Q quits.
fn News.make(self, game: Running) {
  match self {
    :evening | :cookie => game.press("\r{escape}", "The cookie will wait")
    :solved => game.press("\r{escape}", "Enter practice")
    :strike => game.press("y{escape}", "Enter start")
  }
}

fn News.is_in_book(self) -> Bool {
  entries_in(shelf_book).any(entry => match self {
    :evening => entry.sitting.seed == 8
    :cookie => entry.sitting.seed == 8 and entry.cookies.size == 1
    :solved => entry.solved_in_practice.has(2)
    :strike => entry.is_struck
  })
}

// From where `make` left off, opens the book afresh, and returns the list without its keys.
fn News.list(self, game: Running) -> List<Text> {
  if self is :solved { game.press("{escape}{escape}", "Enter start") }
  if self is :cookie {
    game.press("\r", "Tab see")
    game.play_evening([])
  }

  game.press("b", "Your book of evenings")
  rows = game.rows()
  rows[..rows.size - 1]
}

const title_warning = "Your book can't be opened, so nothing is saved until it can."

// Starts a game on the old book in trouble, which is then put right.
fn Trouble.at_start(self) -> Running {
  write_file(shelf_book, old_book())
  var games = List<Running>()
  @during(() => games.push(on_shelf(8)))
  games[0]
}

// Plays seed 7, and cuts the book short. Returns the total and the book as it was.
fn spoil_first_evening() -> (Int, List<u8>) {
  game = on_shelf(7)
  game.play_evening(["f", "l b f"])
  total = game.total()
  game.quit()
  good = copy_of_book()
  write_file(shelf_book, good[..good.size / 2])
  (total, good)
}

// Each game has its own seed, and its own first cookie.
const rivals: [(Int, Str); 2] = [(7, "f"), (8, never_true)]

// While the trouble lasts

test "if saving fails, the verdict and the bill say so, and the book keeps what it had"
    with scenarios {
  at_home(() => {
    game = Running("--seed 7")
    game.next_table()
    game.serve("f")
    expect not game.shows("Not saved")
    game.next_table()
    set_disk_fault(:full)
    game.press("{never_true}\r", "The week goes by")
    expect game.shows("Not saved")
    game.press("", "Tab see")
    expect game.shows("Not saved")
    game.press("\t", "Tab see your cookie")
    expect game.shows("Not saved")
    for _ in 0..2 {
      game.next_table()
      game.serve(never_true)
    }

    game.press("\r", "Total")
    expect game.shows("Not saved")
      and entries_in(usual_book).map(entry => entry.cookies.size) == [1]

    set_disk_fault(:ok)
    game.next_table()
    game.serve(never_true)
    expect not game.shows("Not saved")
    expect entries_in(usual_book).map(entry => entry.cookies.size) == [4, 1]
  })
}

test "with no place for a book, the title page says so, and verdicts warn" with scenarios {
  scenarios.run(main.main, autostart: false, () => {
    game = Running("")
    expect game.shows("nothing is saved until it can")
    game.next_table()
    game.serve(never_true)
    expect game.shows("Not saved")
  })
}

test "a file that isn't a book is left alone, and the book has this run's evenings" with scenarios {
  scenarios.run(main.main, autostart: false, files: [("greeting", "hello")], () => {
    game = Running("--book greeting --seed 7")
    expect game.shows("nothing is saved until it can")
    game.play_evening([])
    expect game.shows("Not saved")
    game.open_book()
    expect game.evenings() == ["7 ☆☆☆ 0 0 of 3"]
    game.press("\r\r", "Practice")
    game.serve("k b l")
    expect game.shows("Not saved")
    game.press(escape, "solved")
    game.quit()
    expect read_file("greeting") == "hello"
  })
}

test "an evening that's played with the folder away doesn't displace the best score"
    with scenarios {
  scenarios.run(main.main, autostart: false, files: [(shelf_book, old_book())], () => {
    game = on_shelf(8)
    take_folder_away()
    game.play_evening(["r b f"])
    expect game.shows("Previous best   580")
    game.open_book()
    expect game.shows("Best score   580")
  })
}

test "in any trouble, the list and the best score are just what they'd be without it"
    with scenarios {
  set_time_limit(120s)
  with_shelf(() => {
    news = each(News.cookie, News.solved, News.strike)
    untroubled = news.prepare()
    news.make(untroubled)
    expected = news.list(untroubled)
    expect expected[0] == "Your book of evenings Best score 580"

    game = news.prepare()
    each(Trouble.all).during(() => {
      news.make(game)
      expect news.list(game) == expected
    })
  })
}

test "an empty list says whether the book can be opened, from the start or since" with scenarios {
  with_shelf(() => {
    write_file(shelf_book, old_book())
    on_shelf(8).press("bxyxy", "no evenings")
    early = on_shelf(8)
    trouble = each(Trouble.all)
    trouble.during(() => {
      for game in [early, on_shelf(8)] {
        game.press("b", "Your book of evenings")
        expect game.shows("Your book can't be opened.") == trouble.stops_reading()
        expect game.shows("The book has no evenings yet.") != trouble.stops_reading()
      }
    })

    early.press("{escape}b", "The book has no evenings yet.")
  })
}

test "another game's first sitting makes a replay, even of an evening that can't be saved"
    with book_file {
  var first = opened(), second = opened()
  save(edit first, entry_of("a", 30))
  Fs.free_bytes = 0
  save(edit second, finished("b", 30, 3))
  expect not second.is_saved() and second.book.best() is none
  expect second.book.entries.map(entry => entry.is_replay) == [false, true]
}

// Once it has been put right

test "what a full disk refused goes in with the next save" with book_file {
  var journal = opened()
  save(edit journal, entry_of("a", 1, [missing(1)]))
  Fs.free_bytes = 0
  save(edit journal, finished("a", 1, 1))
  expect not journal.is_saved() and saved_entries() == [entry_of("a", 1, [missing(1)])]

  Fs.free_bytes = 1 << 20
  save(edit journal, entry_of("a", 2))
  expect journal.is_saved() and saved_entries() == [finished("a", 1, 1), entry_of("a", 2)]
}

test "if the book is removed, this run's evenings go into a new one" with book_file {
  var earlier = opened()
  save(edit earlier, finished("a", 7, 1))
  var journal = opened()
  save(edit journal, finished("b", 7, 3))
  io.remove("book")
  journal.request_sync()
  book_on_disk().sync(edit journal)
  expect saved_entries() == [Entry { ..finished("b", 7, 3), is_replay: true }]
}

test "whatever was wrong at the start, news is saved at once when it's been put right"
    with scenarios {
  with_shelf(() => {
    news = each(News.all)
    game = news.approach(each(Trouble.all).at_start())
    news.make(game)
    expect news.is_in_book()
      and entries_in(shelf_book)[0].score() == 580
      and game.last_words() == ""
  })
}

test "the title page warns of a book that can't be opened, until it has been read" with scenarios {
  with_shelf(() => {
    trouble = each(Trouble.all)
    game = trouble.at_start()
    expect game.shows(title_warning) == trouble.stops_reading()
    game.press("b", "Best score   580")
    game.press(escape, "Enter start")
    expect not game.shows(title_warning)
  })
}

test "a book that's mended at the title page is used" with scenarios {
  with_shelf(() => {
    (total_7, good) = spoil_first_evening()
    game = on_shelf(8)
    expect game.shows("Your book can't be opened, so nothing is saved until it can.")
    game.press("b", "Your book can't be opened.")
    game.press(escape, "Enter start")
    write_file(shelf_book, good)
    for fortune in ["r b f", never_true, never_true, never_true] {
      game.next_table()
      game.serve(fortune)
      expect not game.shows("Not saved")
    }

    game.press("\r", "Previous best   {total_7}")
    expect game.last_words() == "" and browsing().seeds() == "8 7"
  })
}

test "an evening that's saved late, in a mended book that has its seed, is a replay"
    with scenarios {
  with_shelf(() => {
    (first_total, good) = spoil_first_evening()
    game = on_shelf(7)
    game.play_evening(["k b l", "l b f"])
    total = game.total()
    write_file(shelf_book, good)
    expect game.last_words() == ""

    again = browsing()
    expect again.evenings() == ["7 ☆☆☆ {total} 2 of 5 replay", "7 ☆☆☆ {first_total} 1 of 5"]
    expect total > first_total and again.shows("Best score   {first_total}")
  })
}

// At quitting

test "quitting saves an evening that was played with the folder away, or says that it can't"
    with scenarios {
  with_shelf(() => {
    (key, is_put_back) = each(("q", true), (ctrl_c, true), ("q", false))
    game = on_shelf(7)
    game.next_table()
    take_folder_away()
    game.serve("f")
    game.play_evening(["l b f"])
    total = game.total()
    expect game.shows("Not saved")
    if is_put_back {
      put_folder_back()
      expect game.last_words(key) == "" and browsing().evenings() == ["7 ☆☆☆ {total} 1 of 5"]
    } else {
      expect game.last_words(key) == not_everything
    }
  })
}

test "with a file that isn't a book, quitting warns only if something was played" with scenarios {
  with_shelf(() => {
    write_file(shelf_book, "hello")
    expect on_shelf(7).last_words() == ""
    game = on_shelf(7)
    game.play_evening(["f", "l b f"])
    expect game.last_words() == not_everything and read_file(shelf_book) == "hello"
  })
}

test "whatever was waiting, quitting saves it if the trouble is over" with scenarios {
  set_time_limit(120s)
  with_shelf(() => {
    (news, trouble) = (each(News.all), each(Trouble.all))
    game = news.prepare()
    trouble.during(() => news.make(game))
    expect not news.is_in_book()
    expect news is not :strike or game.shows("Not saved")
    expect game.last_words(each("q", ctrl_c)) == "" and news.is_in_book()
  })
}

test "whatever was waiting, quitting says so if the trouble goes on" with scenarios {
  set_time_limit(120s)
  with_shelf(() => {
    (news, trouble) = (each(News.all), each(Trouble.all))
    game = news.prepare()
    trouble.during(() => {
      news.make(game)
      expect game.last_words(each("q", ctrl_c)) == not_everything
    })
  })
}

test "if the trouble comes after a save, quitting warns only of a book that's been spoiled"
    with scenarios {
  set_time_limit(120s)
  with_shelf(() => {
    (news, trouble) = (each(News.all), each(Trouble.all))
    game = news.prepare()
    news.make(game)
    trouble.during(() => {
      expect game.last_words()
        == if trouble is :cut_short | :overwritten { not_everything } else { "" }
    })
  })
}

test "if the book has been removed or set back since a save, quitting saves again" with scenarios {
  with_shelf(() => {
    news = each(News.all)
    game = news.prepare()
    news.make(game)
    if each(false, true) { remove_file(shelf_book) } else { write_file(shelf_book, old_book()) }
    expect game.last_words() == "" and news.is_in_book()
  })
}

test "Q in a window that's too small saves too, and so does closing the terminal" with scenarios {
  with_shelf(() => {
    game = News.cookie.prepare()
    Trouble.overwritten.during(() => News.cookie.make(game))
    if each(false, true) {
      game.process.resize(79, 24)
      game.press("", "Make the window")
      game.quit()
    } else {
      game.process.signal(:hup)
      expect game.process.wait_for_exit(5s) == 129
    }

    expect News.cookie.is_in_book()
  })
}

// Kills, power cuts and a failing disk

test "a power cut at any point of a save leaves the old book or the new" with book_file {
  var journal = opened()
  save(edit journal, entry_of("a", 1))
  Disk.power_loss_after = each(0..12)
  save(edit journal, finished("a", 1, 1))
  Disk.restart(each(0..10))
  expect saved_entries() == [finished("a", 1, 1)]
    or (not journal.is_saved() and saved_entries() == [entry_of("a", 1)])
}

test "whatever the disk does, a cookie that's said to be saved outlasts a power cut"
    with book_file {
  var journal = opened()
  save(edit journal, finished("earlier", 1, 1))
  are_saved = simulate(() => tasks.map_index(2, at => play_a_table("{at}")))
  Disk.restart(Sim.below(9))
  entries = saved_entries()
  expect entries[0] == finished("earlier", 1, 1)
  for at, is_saved in are_saved {
    expect not is_saved
      or entries.any(entry => entry.sitting.run == "{at}" and entry.cookies == [missing(1)])
  }
}

test "whatever fails as two games save at once, a verdict with no warning stays in the book"
    with scenarios {
  set_time_limit(120s)
  at_home(() => {
    earlier = Running("--seed 1")
    earlier.next_table()
    earlier.serve(never_true)
    earlier.process.signal(:kill)
    kept = entries_in(usual_book)

    games = rivals.map(rival => Running("--seed {rival.0}"))
    simulate(() => {
      for at, game in games { game.process.type_text("\r{rivals[at].1}\r") }
      wait(1s)
    })

    // This is what each player saw last, even of a game that has been killed.
    was_promised = games.map(game => game.shows("The week goes by") and not game.shows("Not saved"))
    power_loss()
    entries = entries_in(usual_book)
    expect entries.first_items(1) == kept
    for at, (seed, keys) in rivals {
      mine = entries.filter(entry => entry.sitting.seed == seed)
      expect mine.size <= 1 and mine.all(entry => not entry.is_replay)
      if was_promised[at] {
        expect mine is [entry]
          and entry.cookies.map(cookie => cookie.fortune()) == [typed(keys).fortune()]
      }
    }
  })
}
