// What becomes of an evening that has been struck. striking.tests has the question before that.
import io
import sim
import tasks
import server/scenarios { power_loss, read_file, set_disk_fault, wait, write_file }
import ./book { Entry }
import ./book_file { book_on_disk, opened, save, saved_entries, strike }
import ./keys { down, escape, never_true, up }
import ./machine {
  at_home, browsing, copy_of_book, entries_in, make_book_of_three, on_shelf, put_folder_back,
  shelf_book, take_folder_away, with_shelf,
}
import ./main
import ./player { Player, reading }
import ./running { Running, not_everything }
import ./samples { book_of, entry_of, finished, missing, old_book, struck, typed }

// In the book, in its list and on the bill

test "a struck evening doesn't count toward the best score" {
  expect book_of([finished("a", 1, 1), struck(finished("a", 2, 3))]).best() == 100
  expect book_of([struck(finished("a", 2, 3))]).best() is none
}

test "striking the first sitting at a seed doesn't let another set the best score" {
  (first, second) = (finished("a", 7, 1), finished("b", 7, 3))
  book = book_of(each([struck(first), second], [first, second, struck(first)]))
  expect book.entries[1].is_replay and book.best() is none and book.fresh_seed(7) == 8
}

test "struck evenings aren't listed, and Up, Down and Enter pass over them" {
  var player = reading(List.filled_by(5, seed => {
    if seed % 2 == 0 { struck(finished("a", seed, 3)) } else { finished("a", seed, 1) }
  }))

  expect player.seeds() == ">3 1" and player.sees("Best score   100")
  player.types(down.repeat(each(1, 2)))
  expect player.seeds() == "3 >1"
  player.types("{up}{up}\r")
  expect player.seeds() == "3" and player.sees("Enter practice")
}

test "the bill of a struck evening is as it was, but says so" {
  var player = Player.new(7)
  player.plays_out(["f", "l b f"])
  bill = player.rows()
  player.types("bxy")
  expect not player.sees("Struck") and not player.sees("Not saved")
  player.types(escape)
  expect player.rows() == bill[..bill.size - 1] + ["Enter another evening B book Q quit Struck"]
  player.types("\rs an n s\r")
  expect player.sees("The week goes by") and not player.sees("Struck")
}

test "the bill follows what's struck, and keeps its own cookies, total and seed" with scenarios {
  at_home(() => {
    game = Running("--seed 7")
    (total_7, _) = game.play_two_evenings()
    bill = game.rows()
    expect bill.last_items(2)[0] == "Seed 8 Previous best {total_7}"
    cookies_and_total = bill[..bill.size - 2]
    expect cookies_and_total.count(row => row.contains("you will")) == 4

    game.open_book()
    game.process.type_text(down)
    game.strike()
    game.press(escape, "Total")
    expect game.rows() == cookies_and_total + ["Seed 8", "Enter another evening B book Q quit"]

    game.open_book()
    game.strike()
    game.press(escape, "Total")
    expect game.rows()
      == cookies_and_total + ["Seed 8", "Enter another evening B book Q quit Struck"]

    game.next_table()
    expect browsing("").evenings() == ["9 ★★★ 0 0 of 0 unfinished"]
  })
}

test "striking a replay from an earlier version's book leaves the first evening" with scenarios {
  scenarios.run(main.main, autostart: false, files: [("book", old_book())], () => {
    striker = Running("--book book")
    striker.open_book()
    expect striker.chosen() == "> 2027-01-08 7 ★★★ 390 1 of 1 unfinished replay"
    striker.strike()
    restarted = Running("--book book")
    restarted.open_book()
    for game in [striker, restarted] {
      expect game.rows() == [
        "Your book of evenings Best score 580",
        "Date Seed Stars Score Solved",
        "> 2027-01-08 7 ☆☆☆ 580 2 of 5",
        "Up/Down choose Enter open X strike Esc back Q quit",
      ]
      game.press("\r\r", "Practice")
      expect game.rows()[2].starts_with("Tess") and game.rows()[3].starts_with("Gus")
    }
  })
}

// Beside other games

test "a strike in one game and a new cookie in another are both kept, in either order" {
  (early, late) = (entry_of("a", 1, [:empty]), entry_of("a", 1, [:empty, missing(1)]))
  expect book_of([struck(early), late]).entries == [struck(late)]
  expect book_of([late, struck(early)]).entries == [struck(late)]
}

test "the chosen evening stays chosen as other games add and strike others" {
  var player = reading(List.filled_by(4, seed => entry_of("a", seed)))
  player.types(down.repeat(2))
  player.hears_of(struck(entry_of("a", 2)))
  expect player.seeds() == "3 >1 0"
  player.hears_of(entry_of("b", 4))
  expect player.seeds() == "4 3 >1 0"
}

test "if another game strikes the evening that I'm practicing, Esc goes back to the list" {
  var player = reading(List.filled_by(3, seed => finished("a", seed + 6, 1)))
  player.types("{down}\r\r")
  player.hears_of(struck(finished("a", 7, 1)))
  player.types("k b l\r")
  player.skips(3s)
  expect player.sees("Solved!")
  player.types(escape)
  expect player.seeds() == "8 >6" and player.sees("Enter open")
  player.types(escape)
  expect player.sees("Enter start")
}

test "an evening that another game strikes plays on, says so, and doesn't come back"
    with scenarios {
  at_home(() => {
    first = Running("--seed 30")
    first.next_table()
    first.serve(never_true)
    second = Running("--seed 40")
    second.open_book()
    second.strike()
    for _ in 0..2 {
      first.next_table()
      expect not first.shows("Struck")
      first.serve(never_true)
      expect first.shows("Struck") and not first.shows("Not saved")
    }

    first.press("\r", "Total")
    expect first.shows("Struck") and first.rows().has("Seed 30")
    first.next_table()
    first.press(escape, "The cookie will wait")
    first.quit()
    second.quit()
    expect browsing("").evenings() == ["31 ★★★ 0 0 of 0 unfinished"]
  })
}

test "a bill that's waiting says Struck only once its game has read of another's strike"
    with scenarios {
  with_shelf(() => {
    first = on_shelf(7)
    first.play_evening(["f", "l b f"])
    browsing().strike()
    wait(1s)
    expect first.rows().last() == "Enter another evening B book Q quit"
    first.open_book()
    expect not first.shows("Not saved")
    first.press(escape, "Total")
    expect first.rows().last() == "Enter another evening B book Q quit Struck"
  })
}

test "in whatever order games strike, play and practice one evening, it alone ends up struck"
    with book_file {
  (doomed, other) =
    (entry_of("a", 1, [:empty]), Entry { ..finished("a", 2, 1), solved_in_practice: [0] })
  var first = opened()
  save(edit first, doomed)
  save(edit first, other)
  are_saved = simulate(only: [], () => tasks.map_index(4, at => {
    var journal = opened()
    match at {
      0 => journal.record(entry_of("a", 1, [:empty, missing(1)]))
      1 => journal.record_solved(doomed.sitting, 0)
      // The cookie can change the score, and then the question is asked again.
      else => while journal.book.listed(doomed.sitting) is some(named) {
        strike(edit journal, named)
      }
    }

    book_on_disk().sync(edit journal)
    journal.is_saved()
  }))

  expect are_saved == [true, true, true, true]
  expect saved_entries()
    == [Entry { ..struck(doomed), cookies: [:empty, missing(1)], solved_in_practice: [0] }, other]
}

test "if nothing fails as one game strikes an evening and another plays it, the file gets both"
    with scenarios {
  set_time_limit(120s)
  scenarios.run(main.main, autostart: false, files: [("book", old_book())], () => {
    player = Running("--book book --seed 30")
    player.next_table()
    striker = Running("--book book")
    striker.press("bx", "seed 30, score 0?")
    sim.set_max_delay(5ms)  // After three seconds, a save rightly gives up its wait.
    simulate(only: [], () => {
      striker.process.type_text("y")
      player.process.type_text("{never_true}\r")
      wait(1s)
    })

    // The verdict says "Struck" if the strike came first, and its cookie is saved all the same.
    expect player.shows("The week goes by") and not player.shows("Not saved")
    expect striker.shows("X strike") and not striker.shows("Not saved")
    power_loss()
    [_, _, doomed] = entries_in("book") else panic("an evening was lost or added")
    expect doomed.is_struck
    expect doomed.cookies.map(cookie => cookie.fortune()) == [typed(never_true).fortune()]
  })
}

test "whatever fails as one game strikes an evening and another plays it, a strike with no warning stays"
    with scenarios {
  set_time_limit(120s)
  scenarios.run(main.main, autostart: false, files: [("book", old_book())], () => {
    player = Running("--book book --seed 30")
    player.next_table()
    before = entries_in("book")
    striker = Running("--book book")
    striker.press("bx", "seed 30, score 0?")
    simulate(() => {
      striker.process.type_text("y")
      player.process.type_text("{never_true}\r")
      wait(1s)
    })

    // This is what each player saw last, even of a game that has been killed.
    was_gone = striker.shows("X strike") and not striker.shows("Not saved")
    was_warned = player.shows("Not saved") or player.shows("Struck")
    was_kept = player.shows("The week goes by") and not was_warned
    power_loss()
    [first, second, doomed] = entries_in("book") else panic("an evening was lost or added")
    expect [first, second] == before[..2] and doomed.sitting == before[2].sitting
    expect doomed.is_struck or not was_gone
    expect doomed.cookies.size == 1 or not was_kept
  })
}

// When the strike can't be saved, or the file loses it

test "without a file, the list warns once there's a strike, and so does the struck bill" {
  var player = Player.at_title(7, book: none)
  player.types("\r")
  player.plays_out([])
  player.types("\r")
  player.plays_out([])
  player.types("b")
  expect player.seeds() == ">8 7" and not player.sees("Not saved")
  player.types("xy")
  expect player.rows().last() == "Up/Down choose Enter open X strike Esc back Q quit Not saved"
  player.types("xy")
  expect player.rows()[1..] == ["Your book can't be opened.", "Esc back Q quit Not saved"]
  player.types(escape)
  expect player.rows().last() == "Enter another evening B book Q quit Struck Not saved"
}

test "with no place for a book, Y still strikes, and quitting says that it wasn't saved"
    with scenarios {
  scenarios.run(main.main, autostart: false, () => {
    game = Running("")
    game.play_evening([])
    game.press("bxy", "Your book can't be opened.")
    expect game.shows("Not saved") and game.last_words() == not_everything
  })
}

test "a strike leaves a file that isn't a book alone" with scenarios {
  scenarios.run(main.main, autostart: false, files: [("greeting", "hello")], () => {
    game = Running("--book greeting --seed 7")
    game.play_evening(["f", "l b f"])
    game.open_book()
    game.strike()
    expect game.shows("Your book can't be opened.") and game.shows("Not saved")
    game.quit()
    expect read_file("greeting") == "hello"
  })
}

test "a strike that can't be written is warned of, and saved by the next B" with scenarios {
  at_home(() => {
    earlier = Running("--seed 7")
    (total_7, _) = earlier.play_two_evenings()
    earlier.quit()
    left: List<Text> = ["7 ☆☆☆ {total_7} 1 of 5"]

    game = browsing("")
    set_disk_fault(:full)
    game.strike()
    expect game.evenings() == left and game.shows("Not saved")
    game.press(escape, "Enter start")
    game.open_book()
    expect game.evenings() == left and game.shows("Not saved")

    set_disk_fault(:ok)
    game.press(escape, "Enter start")
    game.open_book()
    expect game.evenings() == left and not game.shows("Not saved")
    game.quit()
    expect browsing("").evenings() == left
  })
}

test "the bill warns of a strike that's waiting, and quitting saves it" with scenarios {
  with_shelf(() => {
    game = on_shelf(7)
    game.play_evening(["f", "l b f"])
    game.open_book()
    good = copy_of_book()
    write_file(shelf_book, "hello")
    game.strike()
    game.press(escape, "Total")
    expect game.rows().last() == "Enter another evening B book Q quit Struck Not saved"
    write_file(shelf_book, good)
    expect game.last_words() == "" and browsing().shows("no evenings")
  })
}

test "with the book's folder away, a strike leaves the other evenings and the best score"
    with scenarios {
  with_shelf(() => {
    best = make_book_of_three()
    game = browsing()
    take_folder_away()
    game.strike()
    expect game.seeds() == "8 7" and game.shows("Best score   {best}") and game.shows("Not saved")
    game.press(escape, "Enter start")
    expect game.shows("Not saved")

    put_folder_back()
    game.open_book()
    expect game.seeds() == "8 7" and not game.shows("Not saved")
    game.quit()
    expect browsing().seeds() == "8 7"
  })
}

test "while a strike waits, the list and a practice verdict warn, and the pages between don't"
    with scenarios {
  with_shelf(() => {
    _ = make_book_of_three()
    game = browsing()
    take_folder_away()
    game.strike()
    expect game.seeds() == "8 7" and game.shows("Not saved")
    game.press("\r", "Enter practice")
    expect game.seeds() == "8" and not game.shows("Not saved")
    game.press("\r", "Table 1 of 8")
    expect not game.shows("Not saved")
    game.serve(never_true)
    expect game.shows("Not saved")
    game.press("?", "There's no clock in practice")
    expect not game.shows("Not saved")
  })
}

test "a strike that had to wait goes in whatever was scored since, and later cookies still do"
    with scenarios {
  with_shelf(() => {
    first = on_shelf(7)
    first.next_table()
    second = browsing()
    take_folder_away()
    second.press("x", "seed 7, score 0?")
    second.press("y", "Not saved")
    put_folder_back()
    first.serve("f")
    expect second.last_words() == "" and browsing().shows("The book has no evenings yet.")

    first.next_table()
    first.serve("l b f")
    expect first.shows("Struck") and not first.shows("Not saved")
    [entry] = entries_in(shelf_book) else panic("there's one evening")
    expect entry.is_struck
    expect entry.cookies.map(cookie => cookie.fortune())
      == [typed("f").fortune(), typed("l b f").fortune()]
  })
}

test "a strike waits while the disk is full or the book is damaged, and then goes in"
    with book_file {
  var journal = opened()
  save(edit journal, finished("a", 1, 1))
  good = io.read("book")
  if each(false, true) { Fs.free_bytes = 0 } else { Fs.files["book"] = good + [0] }
  before = io.read("book")
  strike(edit journal, finished("a", 1, 1))
  expect journal.has_unsaved_strike() and journal.book.entries == [struck(finished("a", 1, 1))]
  expect io.read("book") == before

  Fs.free_bytes = 1 << 20
  Fs.files["book"] = good
  save(edit journal, entry_of("a", 2))
  expect not journal.has_unsaved_strike()
  expect saved_entries() == [struck(finished("a", 1, 1)), entry_of("a", 2)]
}

test "a strike waits again if the book is set back to before it" with book_file {
  var journal = opened()
  save(edit journal, finished("a", 1, 1))
  before = io.read("book")
  strike(edit journal, finished("a", 1, 1))
  Fs.files["book"] = before
  Fs.free_bytes = 0
  journal.request_sync()
  book_on_disk().sync(edit journal)
  expect journal.has_unsaved_strike()
}

test "a strike is kept when the book is removed, and goes into the new one" with book_file {
  var earlier = opened()
  save(edit earlier, finished("a", 7, 1))
  var journal = opened()
  strike(edit journal, finished("a", 7, 1))
  io.remove("book")
  journal.request_sync()
  book_on_disk().sync(edit journal)
  save(edit earlier, entry_of("a", 8))
  expect saved_entries() == [struck(finished("a", 7, 1)), entry_of("a", 8)]
}

test "a power cut at any point of a strike loses nothing else, and keeps it if it was saved"
    with book_file {
  (doomed, other) = (finished("a", 1, 1), finished("a", 2, 2))
  var journal = opened()
  save(edit journal, doomed)
  save(edit journal, other)
  Disk.power_loss_after = each(0..12)
  strike(edit journal, doomed)
  Disk.restart(each(0..10))
  expect saved_entries() == [struck(doomed), other]
    or (journal.has_unsaved_strike() and saved_entries() == [doomed, other])
}
