// The question about a strike: what X names, and what Y and other keys do. struck.tests has what
// becomes of the evening afterwards.
import sim
import tasks
import time
import server/scenarios { read_file_bytes, remove_file, wait }
import ./book { Entry }
import ./book_file { book_on_disk, opened, save, saved_entries, strike }
import ./keys { backspace, ctrl_u, down, escape, up }
import ./machine {
  at_home, browsing, entries_in, make_book_of_three, on_shelf, shelf_book, with_shelf,
}
import ./main
import ./onlooker { last_number }
import ./player { Player, reading }
import ./running { Running }
import ./samples { entry_of, finished, missing, old_book, struck, today }

// Another game saves this. Returns the evening as that game then sees it.
fn rival_saves(news: Entry) -> Entry {
  var journal = opened()
  save(edit journal, news)
  expect journal.is_saved()
  journal.book.entry(news.sitting) else panic("it was just recorded")
}

// A game with the file's list open.
fn at_list() -> Player {
  var player = Player.with_file(50)
  expect player.sees("B book")
  player.types("b")
  player
}

// The seed and the score that the question names.
fn Player.question(edit self) -> (Int, Int)? {
  screen = @frame().text()
  line = try screen.lines().first_where(line => line.contains("Strike the"))
  (seed, score) = line.trim().trim_suffix("?").cut_text(", score")
  (last_number(seed), last_number(try score))
}

fn Player.chosen_seed(edit self) -> Int? {
  screen = @frame().text()
  line = try screen.lines().first_where(line => line.starts_with(" >"))
  (try line.words().get(2)).to_int()
}

type Place = Int where 0 <= it < 3

// A rival's `Place` counts back from the newest evening in the file.
type Step = ask | confirm | decline | move(Bool) | begin | serve(Place, Bool) | strike(Place)

fn take_rival_step(step: Step) {
  entries = saved_entries().reversed()
  match step {
    :begin => _ = rival_saves(entry_of("rival", entries.size))
    :serve(at, scores) if entries[at].cookies.size < 8 => {
      cookies = entries[at].cookies + [missing(if scores { 1 } else { 0 })]
      _ = rival_saves(Entry { ..entries[at], cookies })
    }
    :strike(at) => _ = rival_saves(struck(entries[at]))
    else => {}
  }
}

// In one game

test "X names the chosen evening's date, seed and score, with room for the longest" {
  longest = entry_of("a", Int.min_value(), List.filled(8, missing(3)))
  var player = reading([longest, entry_of("a", 2)])
  player.types("{down}{each("x", "X")}")
  expect player.rows().last_items(2) == [
    "Strike the evening of 2027-01-08, seed -9223372036854775808, score 2400?",
    "Y strike it for good Any other key keep it",
  ]
}

test "any key but Y keeps the evening, and does nothing else" {
  var player = reading(List.filled_by(3, seed => finished("a", seed, 1)))
  player.types(down)
  before = player.rows()
  player.types("x")
  player.waits(1s)
  expect player.sees("Strike the")

  // The last five are Ctrl-H, Ctrl-Y, Ctrl-Z, Shift-Tab and Ctrl-Down.
  player.types(
    each(
      "n",
      "q",
      "Q",
      "x",
      "b",
      " ",
      "\r",
      "\t",
      escape,
      up,
      down,
      backspace,
      ctrl_u,
      "\x08",
      "\x19",
      "\x1a",
      "\x1b[Z",
      "\x1b[1;5B",
    )
  )
  expect player.rows() == before and not player.session.has_quit()
  player.types("y")
  expect player.rows() == before
}

test "a pasted y is no answer" {
  var player = reading([finished("a", 7, 1)])
  player.types("x\x1b[200~y\x1b[201~")
  expect player.seeds() == ">7" and player.sees("Strike the")
}

test "Y strikes it, and the next older evening is chosen, or else the oldest" {
  var player = reading(List.filled_by(4, seed => finished("a", seed, u8(seed))))
  player.types("{down}x{each("y", "Y")}")
  expect player.seeds() == "3 >1 0" and not player.sees("Strike the")
  player.types("{down}xy")
  expect player.seeds() == "3 >1" and player.sees("Best score   300")
  player.types("{up}xyy")
  expect player.seeds() == ">1" and player.sees("Best score   100")
  player.types("xy")
  expect player.rows()
    == ["Your book of evenings", "The book has no evenings yet.", "Esc back Q quit"]
}

test "X and Y do nothing in an opened evening" {
  var player = reading([finished("a", 7, 1)])
  player.types("\r")
  before = player.rows()
  for key in ["x", "y"] {
    player.types(key)
    expect player.rows() == before
  }
}

test "striking at the end of a long list brings newer evenings into sight" {
  var player = reading(List.filled_by(19, seed => entry_of("a", seed)))
  player.types("{down.repeat(18)}xy")
  expect player.sees("Showing 2 to 18 of 18") and player.seeds().ends_with(" 2 >1")
  player.types("xy")
  expect not player.sees("Showing")
  expect player.seeds() == "18 17 16 15 14 13 12 11 10 9 8 7 6 5 4 3 >2"
}

test "any keys in the list strike what a plain list of seeds says" (picks: [u8; 40]) {
  entries = List.filled_by(6, seed => Entry { ..finished("a", seed, 1), solved_in_practice: [1] })
  var player = reading(entries)
  var seeds: List<Int> = [5, 4, 3, 2, 1, 0], row = 0, is_asking = false
  for pick in picks {
    key = ["x", "y", down, up, "x", "y", "n", ctrl_u][pick % 8]
    player.types(key)
    if is_asking and key == "y" { _ = seeds.remove(row) }
    if not is_asking and key == down { row += 1 }
    if not is_asking and key == up { row -= 1 }
    row = max(min(row, seeds.size - 1), 0)
    is_asking = not is_asking and key == "x" and not seeds.is_empty()

    expect player.seeds()
      == seeds.map(seed => if seed == seeds[row] { ">{seed}" } else { "{seed}" }).join(" ")
    expect player.sees("Strike the") == is_asking
    expect not is_asking or player.sees("seed {seeds[row]},")
  }

  expect player.game.journal.book.entries
    == entries.map(entry => if seeds.has(entry.sitting.seed) { entry } else { struck(entry) })
}

test "only Y strikes an evening, and it stays gone after SIGKILL" with scenarios {
  at_home(() => {
    earlier = Running("--seed 7")
    (total_7, total_8) = earlier.play_two_evenings()
    earlier.next_table()
    earlier.press(escape, "The cookie will wait")
    earlier.quit()

    game = Running("--seed 50")
    game.open_book()
    (seed_7, seed_8) = ("7 ☆☆☆ {total_7} 1 of 5", "8 ☆☆☆ {total_8} 1 of 4")
    expect game.evenings() == ["9 ★★★ 0 0 of 0 unfinished", seed_8, seed_7]
    before = game.rows()
    for key in ["\r", "q"] {
      game.press("x", "Strike the evening of {time.date(Clock.now())}, seed 9, score 0?")
      game.press(key, "X strike")
      expect game.rows() == before
    }

    game.strike()
    expect game.evenings() == [seed_8, seed_7] and game.chosen().ends_with(seed_8)
    expect game.shows("Best score   {total_7}")

    game.process.type_text(down)
    game.strike()
    expect game.evenings() == [seed_8] and game.chosen().ends_with(seed_8)
    expect game.shows("Best score   {total_8}") and not game.shows("Not saved")
    game.process.signal(:kill)

    again = Running("--seed 50")
    again.open_book()
    expect again.rows() == game.rows()
    again.press("\r", "Enter practice")
    again.ignores(["x", "y"])
    again.press(escape, "X strike")
    again.strike()
    expect again.shows("no evenings") and not again.shows("Best")
    again.ignores(["x"])
  })
}

test "Ctrl-C quits from the question, and keys typed after Q strike nothing" with scenarios {
  scenarios.run(main.main, autostart: false, files: [("book", old_book())], () => {
    (keys, exit_code) = each(("x\x03y", 130), ("qxy", 0))
    game = Running("--book book")
    game.open_book()
    game.process.type_text(keys)
    expect game.process.wait_for_exit(1s) == exit_code and read_file_bytes("book") == old_book()
  })
}

// While the book changes under the list

test "the evening that the question named is the one that's struck, even if the rows move" {
  var player = reading([entry_of("a", 1), entry_of("a", 2)])
  player.types("x")
  player.hears_of(entry_of("b", 3))
  player.types("y")
  expect player.seeds() == "3 >1"
}

test "X names the score that another game has saved since the list was opened" with scenarios {
  with_shelf(() => {
    first = on_shelf(7)
    first.next_table()
    second = browsing()
    expect second.evenings() == ["7 ★★★ 0 0 of 0 unfinished"]
    first.serve("f")
    first.play_evening(["l b f"])
    second.press("x", "seed 7, score {first.total()}?")
    second.press("n", "X strike")
    expect second.seeds() == "7" and second.shows("Best score   {first.total()}")
  })
}

test "Y asks again if the score has changed since the question" with scenarios {
  with_shelf(() => {
    first = on_shelf(7)
    first.next_table()
    second = browsing()
    second.press("x", "seed 7, score 0?")
    first.serve("f")
    [entry] = entries_in(shelf_book) else panic("there's one evening")
    expect 180 <= entry.score() <= 190

    second.press("y", "seed 7, score {entry.score()}?")
    expect second.seeds() == "7" and entries_in(shelf_book) == [entry]
    second.press("y", "no evenings")
    expect entries_in(shelf_book) == [struck(entry)]
  })
}

test "an evening that another game has struck just leaves the list, at X or at Y" with scenarios {
  with_shelf(() => {
    _ = make_book_of_three()
    (first, second) = (browsing(), browsing())
    first.strike()
    second.process.type_text("x")
    wait(200ms)
    expect second.seeds() == "8 7" and second.chosen().contains(" 8 ☆")
    expect not second.shows("Strike the")
    second.ignores(["y"])

    second.press("x", "seed 8,")
    first.strike()
    second.press("y", "X strike")
    expect second.seeds() == "7" and browsing().seeds() == "7"
  })
}

test "if the book is removed before X or Y, nothing is asked or struck, and no book is made"
    with scenarios {
  with_shelf(() => {
    _ = make_book_of_three()
    game = browsing()
    key = each("x", "y")
    if key == "y" { game.press("x", "seed 9, score 0?") }
    remove_file(shelf_book)
    game.press(key, "The book has no evenings yet.")
    expect not game.shows("Strike the")
    expect game.last_words() == "" and read_file_bytes(shelf_book) is none
  })
}

test "whatever another game saves, the question names the file's score, and Y strikes no other" (
  steps: [Step; 24],
) with book_file {
  for seed in 0..3 { _ = rival_saves(entry_of("rival", seed)) }
  var striker = at_list()
  for step in steps {
    take_rival_step(step)
    key = match step {
      :ask => "x"
      :confirm => "y"
      :decline => "n"
      :move(is_up) => if is_up { up } else { down }
      else => continue
    }

    // An evening's seed is also its place in the file.
    var entries = saved_entries(), question: (Int, Int)? = none
    (named, chosen) = (striker.question(), striker.chosen_seed())
    if key == (if named is none { "x" } else { "y" }) and chosen is some(seed) {
      if named == (seed, entries[seed].score()) { entries[seed].is_struck = true }
      if not entries[seed].is_struck { question = (seed, entries[seed].score()) }
    }

    striker.types(key)
    expect saved_entries() == entries and striker.question() == question
    expect question is none or striker.chosen_seed() == chosen
  }
}

test "if Y races another game's cookie, the strike comes first or else is asked about again"
    with book_file {
  _ = rival_saves(entry_of("rival", 7))
  scored = entry_of("rival", 7, [missing(3)])
  sim.set_max_delay(5ms)  // After three seconds, a save rightly gives up its wait.
  [was_asked_again, was_struck_first] = simulate(only: [], () => {
    var striker = at_list()
    striker.types("x")
    tasks.map_index(2, at => {
      if at == 1 { return rival_saves(scored).is_struck }
      var game = copy striker.game
      _ = game.press(:key(:char('y')), today)
      game.sync((edit journal) => book_on_disk().sync(edit journal))
      game.question() is not none
    })
  }) else panic("there are two games")

  expect was_asked_again != was_struck_first
  expect saved_entries() == [if was_struck_first { struck(scored) } else { scored }]
}
