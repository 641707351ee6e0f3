// Runs the real main on a simulated machine, and looks at what it saves.
import io
import sim
import tasks
import time
import server/scenarios { read_file_bytes, write_file }
import ./keys { never_true }
import ./machine { at_home, entries_in, on_machine, usual_book }
import ./main
import ./running { Running }
import ./samples { old_book }

test "the book is where --book says, or else in the user's place for data" with scenarios {
  (arguments, xdg, path) = each<(Str, Str, Path)>(
    ("--book mine", "XDG_DATA_HOME=/xdg", "mine"),
    ("", "XDG_DATA_HOME=/xdg", "/xdg/fortunes/book"),
    ("", "XDG_DATA_HOME=", usual_book),
  )
  scenarios.run(main.main, autostart: false, settings: ["HOME=/home/me", xdg], () => {
    Running(arguments).next_table()
    expect entries_in(path) is [entry] and 0 <= entry.sitting.seed <= 999_999
  })
}

test "LOCALAPPDATA comes before HOME, and XDG_DATA_HOME before both" with scenarios {
  (xdg, path) = each<(Str, Path)>(("", "/local/fortunes/book"), ("/xdg", "/xdg/fortunes/book"))
  settings: List<Text> = ["HOME=/home/me", "LOCALAPPDATA=/local", "XDG_DATA_HOME={xdg}"]
  scenarios.run(main.main, autostart: false, settings: settings, () => {
    if not xdg.is_empty() { write_file("/local/fortunes/book", old_book()) }
    Running("--seed 21").next_table()
    expect entries_in(path) is [entry] and entry.sitting.seed == 21
    expect xdg.is_empty() or read_file_bytes("/local/fortunes/book") == old_book()
    on_machine(() => { expect not io.exists("/home/me") })
  })
}

test "an evening has the local date of its first table" with scenarios {
  (setting, offset) = each(("TZ=EAST-14", 14h), ("TZ=WEST12", 0h - 12h), ("TZ=No/Such_Place", 0h))
  scenarios.run(main.main, autostart: false, settings: [setting], () => {
    game = Running("--book book")
    scenarios.move_clock(each(48h, 60h))
    game.next_table()
    expect entries_in("book")[0].date == time.date(Clock.now() + offset)
  })
}

test "of three games that begin one seed at once, all are kept and just one isn't a replay"
    with scenarios {
  set_time_limit(120s)
  at_home(() => {
    games = List.filled_by(3, _ => Running("--seed 30"))

    // Longer delays can add up to the three seconds after which a save rightly gives up its wait.
    sim.set_max_delay(5ms)
    simulate(only: [], () => {
      _ = tasks.map_index(3, at => games[at].serve("\r{never_true}"))
    })

    expect games.all(game => not game.shows("Not saved"))
    expect entries_in(usual_book).map(entry => (entry.is_replay, entry.cookies.size))
      == [(false, 1), (true, 1), (true, 1)]
  })
}
