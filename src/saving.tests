// What goes into the book, and when, if nothing fails.
import sim
import tasks
import time
import server/scenarios { read_file_bytes, wait }
import ./book_file { book_on_disk, opened, play_a_table, save, saved_entries }
import ./keys { ctrl_u, down, escape, never_true }
import ./machine { at_home, browsing, entries_in, usual_book }
import ./main
import ./player { Player }
import ./running { Running }
import ./samples { entry_of, finished }

// Plays seed 7 into an empty book, and returns its total.
fn first_evening() -> Int {
  game = Running("--seed 7")
  game.open_book()
  expect game.shows("no evenings") and not game.shows("Best")
  game.press(escape, "Enter start")
  game.play_evening(["f", "l b f"])
  total = game.total()
  expect 570 <= total <= 580 and game.rows().has("Seed 7") and not game.shows("Previous best")
  game.quit()

  again = browsing("")
  expect again.evenings() == ["7 ☆☆☆ {total} 1 of 5"] and again.shows("Best score   {total}")
  again.quit()
  total
}

// In one game

test "an evening goes in with its first table, and each cookie as it's served" {
  var player = Player.at_title(7)
  player.waits(1s)
  expect player.game.journal.book.entries.is_empty()
  player.types("\r")
  expect player.game.journal.book.entries == [entry_of("now", 7)]
  player.skips(90s)
  expect player.game.journal.book.entries == [entry_of("now", 7, [:empty])]
  player.skips(3s)
  player.types("\rl b f\r")
  expect player.game.tonight()?.score() == 390
}

test "an evening counts from its first table, and not from the title page" with scenarios {
  at_home(() => {
    idle = Running("--seed 21")
    idle.process.type_text(each("q", "q\r", "bq"))
    expect idle.process.wait_for_exit(1s) == 0
    expect read_file_bytes("/home/me/.local/share/fortunes/book") is none
    for _ in 0..2 {
      game = Running("--seed 21")
      game.process.type_text("\r{escape}q")
      expect game.process.wait_for_exit(1s) == 0
    }

    expect browsing("").evenings()
      == ["21 ★★★ 0 0 of 0 unfinished replay", "21 ★★★ 0 0 of 0 unfinished"]
  })
}

test "an evening has the local date of its first table" with scenarios {
  (setting, offset) = each(("TZ=EAST-14", 14h), ("TZ=WEST12", 0h - 12h), ("TZ=No/Such_Place", 0h))
  scenarios.run(main.main, autostart: false, settings: [setting], () => {
    game = Running("--book book")
    scenarios.move_clock(each(48h, 60h))
    game.next_table()
    expect entries_in("book")[0].date == time.date(Clock.now() + offset)
  })
}

test "an evening is kept, and solving its table in practice changes nothing else" with scenarios {
  at_home(() => {
    total = first_evening()
    game = browsing("")
    game.press("\r", "Enter practice")
    cookies = game.rows()[4..9].map(row => Text(row))
    expect cookies[0].starts_with("> ✓ you will find a coin 1 of 3 1")
    expect cookies[1].starts_with(
      "✓ you will lose something before you find a coin 3 of 3 solved 3"
    )
    expect cookies[2..].all(row => row.starts_with("✗") and row.ends_with("… 0"))

    game.press("\r", "Practice")
    game.serve("s")
    expect game.shows("true for Tess") and not game.shows("star") and not game.shows("☆")
    game.next_table()
    expect game.shows("you will sing in public")
    game.serve("{ctrl_u}k b l")
    expect game.shows("False for 3 of 3") and not game.shows("Not saved")
    game.process.signal(:kill)

    again = browsing("")
    expect again.evenings() == ["7 ☆☆☆ {total} 2 of 5"] and again.shows("Best score   {total}")
    again.press("\r", "Enter practice")
    expect again.rows()[4..9] == [cookies[0].replace("1 of 3", "1 of 3 solved")] + cookies[1..]
  })
}

test "an empty cookie outlasts SIGKILL, and only its table can be practiced" with scenarios {
  set_time_limit(120s)
  at_home(() => {
    game = Running("--seed 20")
    game.next_table()
    wait(90s, jumps: 900)
    game.press("", "no fortune inside")
    game.process.signal(:kill)

    again = browsing("")
    expect again.evenings() == ["20 ★★☆ 0 0 of 1 unfinished"] and not again.shows("Best")
    again.press("\r", "Enter practice")
    expect again.rows()[4..].size == 2 and again.rows()[4] == "> ✗ (an empty cookie) 0"
    again.press("{down}\r", "Table 1 of 8")
  })
}

test "a replay doesn't set the best score, and the next seed isn't one" with scenarios {
  at_home(() => {
    total = first_evening()
    game = Running("--seed 7")
    game.play_evening(["k b l", "l b f", "b b h"])
    replayed = game.total()
    expect replayed > 1000 and game.rows().has("Seed 7, a replay Previous best {total}")
    game.open_book()
    expect game.evenings() == ["7 ☆☆☆ {replayed} 3 of 6 replay", "7 ☆☆☆ {total} 1 of 5"]
    expect game.shows("Best score   {total}")
    game.press(escape, "Total")
    game.play_evening([])
    expect game.rows().has("Seed 8 Previous best {total}")
  })
}

test "a book that's all saved needn't be written to be read again" with book_file {
  var journal = opened()
  save(edit journal, finished("a", 1, 1))
  changes = Fs.changes_tried
  journal.request_sync()
  book_on_disk().sync(edit journal)
  expect journal.is_saved() and Fs.changes_tried == changes
}

// In several games at once

test "two games of one seed are both kept, and the one that began second is the replay"
    with scenarios {
  at_home(() => {
    games = [Running("--seed 30"), Running("--seed 30")]
    (first, second) = each((games[0], games[1]), (games[1], games[0]))
    for _ in 0..3 {
      for game in [first, second] { game.next_table() }
      for game in games { game.serve(never_true) }
    }

    for game in games { game.press("\r", "Total") }
    expect first.rows().has("Seed 30") and second.rows().has("Seed 30, a replay Previous best 0")
    for game in games {
      game.open_book()
      expect game.evenings() == ["30 ☆☆☆ 0 0 of 3 replay", "30 ☆☆☆ 0 0 of 3"]
    }
  })
}

test "in whatever order three games save, each is kept, and only the first isn't a replay"
    with book_file {
  are_saved = simulate(only: [], () => tasks.map_index(3, at => play_a_table("{at}")))
  expect are_saved == [true, true, true]
  expect saved_entries().map(entry => (entry.is_replay, entry.cookies.size))
    == [(false, 1), (true, 1), (true, 1)]
}

test "of three games that begin one seed at once, all are kept and just one isn't a replay"
    with scenarios {
  set_time_limit(120s)
  at_home(() => {
    games = List.filled_by(3, _ => Running("--seed 30"))

    // Longer delays can add up to the three seconds after which a save rightly gives up its wait.
    sim.set_max_delay(5ms)
    simulate(only: [], () => {
      _ = tasks.map_index(3, at => games[at].serve("\r{never_true}"))
    })

    expect games.all(game => not game.shows("Not saved"))
    expect entries_in(usual_book).map(entry => (entry.is_replay, entry.cookies.size))
      == [(false, 1), (true, 1), (true, 1)]
  })
}
