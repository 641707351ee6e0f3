// Meets each kind of trouble with the book at each point of a run, through the real main.
import server/scenarios { remove_file, write_file }
import ./keys { ctrl_c, down, escape }
import ./machine { Trouble, entries_in, on_shelf, shelf_book, with_shelf }
import ./running { Running, not_everything }
import ./samples { old_book }

// All that a player can add to the book.
type News = evening | cookie | solved | strike

// Starts a game on the old book, and stops one key short of the news.
fn News.prepare(self) -> Running {
  write_file(shelf_book, old_book())
  @approach(on_shelf(8))
}

fn News.approach(self, game: Running) -> Running {
  match self {
    :evening => {}
    :cookie => game.press("\rr b f", "ride a train before")
    :solved => game.press("b{down}\r{down}{down}\rb b h", "burn the rice before")
    :strike => game.press("bx", "Strike the")
  }

  game
}

// Presses that key, and goes on to a page where Q quits.
fn News.make(self, game: Running) {
  match self {
    :evening | :cookie => game.press("\r{escape}", "The cookie will wait")
    :solved => game.press("\r{escape}", "Enter practice")
    :strike => game.press("y{escape}", "Enter start")
  }
}

fn News.is_in_book(self) -> Bool {
  entries_in(shelf_book).any(entry => match self {
    :evening => entry.sitting.seed == 8
    :cookie => entry.sitting.seed == 8 and entry.cookies.size == 1
    :solved => entry.solved_in_practice.has(2)
    :strike => entry.is_struck
  })
}

test "whatever was waiting, quitting saves it if the trouble is over" with scenarios {
  set_time_limit(120s)
  with_shelf(() => {
    (news, trouble) = (each(News.all), each(Trouble.all))
    game = news.prepare()
    trouble.during(() => news.make(game))
    expect not news.is_in_book()
    expect news is not :strike or game.shows("Not saved")
    expect game.last_words(each("q", ctrl_c)) == "" and news.is_in_book()
  })
}

test "whatever was waiting, quitting says so if the trouble goes on" with scenarios {
  set_time_limit(120s)
  with_shelf(() => {
    (news, trouble) = (each(News.all), each(Trouble.all))
    game = news.prepare()
    trouble.during(() => {
      news.make(game)
      expect game.last_words(each("q", ctrl_c)) == not_everything
    })
  })
}

test "if the trouble comes after a save, quitting warns only of a book that's been spoiled"
    with scenarios {
  set_time_limit(120s)
  with_shelf(() => {
    (news, trouble) = (each(News.all), each(Trouble.all))
    game = news.prepare()
    news.make(game)
    trouble.during(() => {
      expect game.last_words()
        == if trouble is :cut_short | :overwritten { not_everything } else { "" }
    })
  })
}

test "if the book has been removed or set back since a save, quitting saves again" with scenarios {
  with_shelf(() => {
    news = each(News.all)
    game = news.prepare()
    news.make(game)
    if each(false, true) { remove_file(shelf_book) } else { write_file(shelf_book, old_book()) }
    expect game.last_words() == "" and news.is_in_book()
  })
}

test "Q in a window that's too small saves too, and so does closing the terminal" with scenarios {
  with_shelf(() => {
    game = News.cookie.prepare()
    Trouble.overwritten.during(() => News.cookie.make(game))
    if each(false, true) {
      game.process.resize(79, 24)
      game.press("", "Make the window")
      game.quit()
    } else {
      game.process.signal(:hup)
      expect game.process.wait_for_exit(5s) == 129
    }

    expect News.cookie.is_in_book()
  })
}

// From where `make` left off, opens the book afresh, and returns the list without its keys.
fn News.list(self, game: Running) -> List<Text> {
  if self is :solved { game.press("{escape}{escape}", "Enter start") }
  if self is :cookie {
    game.press("\r", "Tab see")
    game.play_evening([])
  }

  game.press("b", "Your book of evenings")
  rows = game.rows()
  rows[..rows.size - 1]
}

test "in any trouble, the list and the best score are just what they'd be without it"
    with scenarios {
  set_time_limit(120s)
  with_shelf(() => {
    news = each(News.cookie, News.solved, News.strike)
    untroubled = news.prepare()
    news.make(untroubled)
    expected = news.list(untroubled)
    expect expected[0] == "Your book of evenings Best score 580"

    game = news.prepare()
    each(Trouble.all).during(() => {
      news.make(game)
      expect news.list(game) == expected
    })
  })
}

test "an empty list says whether the book can be opened, from the start or since" with scenarios {
  with_shelf(() => {
    write_file(shelf_book, old_book())
    on_shelf(8).press("bxyxy", "no evenings")
    early = on_shelf(8)
    trouble = each(Trouble.all)
    trouble.during(() => {
      for game in [early, on_shelf(8)] {
        game.press("b", "Your book of evenings")
        expect game.shows("Your book can't be opened.") == trouble.stops_reading()
        expect game.shows("The book has no evenings yet.") != trouble.stops_reading()
      }
    })

    early.press("{escape}b", "The book has no evenings yet.")
  })
}

const title_warning = "Your book can't be opened, so nothing is saved until it can."

// Starts a game on the old book in trouble, which is then put right.
fn Trouble.at_start(self) -> Running {
  write_file(shelf_book, old_book())
  var games = List<Running>()
  @during(() => games.push(on_shelf(8)))
  games[0]
}

test "whatever was wrong at the start, news is saved at once when it's been put right"
    with scenarios {
  with_shelf(() => {
    news = each(News.all)
    game = news.approach(each(Trouble.all).at_start())
    news.make(game)
    expect news.is_in_book()
      and entries_in(shelf_book)[0].score() == 580
      and game.last_words() == ""
  })
}

test "the title page warns of a book that can't be opened, until it has been read" with scenarios {
  with_shelf(() => {
    trouble = each(Trouble.all)
    game = trouble.at_start()
    expect game.shows(title_warning) == trouble.stops_reading()
    game.press("b", "Best score   580")
    game.press(escape, "Enter start")
    expect not game.shows(title_warning)
  })
}
