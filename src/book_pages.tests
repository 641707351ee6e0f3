import ./keys { down, escape, up }
import ./player { Player, reading }
import ./samples { entry_of, finished, missing, struck }

test "an empty book says so, has no best score, and Esc goes back to the title page" {
  var player = reading([])
  player.types(each("", up, down, "\r", "x", "xy"))
  expect player.rows()
    == ["Your book of evenings", "The book has no evenings yet.", "Esc back Q quit"]
  player.types(escape)
  expect player.sees("Enter start") and player.game.journal.book.entries.is_empty()
}

test "the book lists its evenings, newest first" {
  var player = reading([
    finished("a", 7, 2),
    finished("b", 7, 3),
    entry_of("c", -9223372036854775807, [missing(3)]),
    entry_of("d", -9223372036854775807),
    entry_of("e", Int.min_value(), List.filled(8, missing(3))),
  ])
  expect player.rows() == [
    "Your book of evenings Best score 2400",
    "Date Seed Stars Score Solved",
    "> 2027-01-08 -9223372036854775808 ★★★ 2400 2 of 8",
    "2027-01-08 -9223372036854775807 ★★★ 0 0 of 0 unfinished replay",
    "2027-01-08 -9223372036854775807 ★★★ 300 1 of 1 unfinished",
    "2027-01-08 7 ☆☆☆ 300 1 of 4 replay",
    "2027-01-08 7 ☆☆☆ 200 0 of 4",
    "Up/Down choose Enter open X strike Esc back Q quit",
  ]
}

test "Down reaches the oldest of 1,000 evenings, and Up the newest, with each in sight on the way" {
  var player = reading(List.filled_by(1000, seed => finished("a", seed, 1)))
  for seed in reverse 0..1000 {
    expect player.chosen().starts_with("> 2027-01-08 {seed} ")
    player.types(down)
  }

  expect player.sees("Showing 984 to 1000 of 1000")
  player.types("{up}\r{escape}")
  expect player.sees("Showing 984 to 1000 of 1000") and player.chosen().contains(" 1 ☆")
  player.types(up.repeat(1000))
  expect player.sees("Showing 1 to 17 of 1000") and player.chosen().contains(" 999 ")
}

test "B opens the book from the bill, an evening lists its cookies, and Esc goes back a page" {
  var player = Player.new(7)
  player.plays_out(["f", "l b f"])
  bill = player.rows()
  expect bill.last() == "Enter another evening B book Q quit"
  player.types("B")
  evenings = player.rows()
  player.types("\r")
  expect player.rows()[2..9] == [
    "2027-01-08 7 ☆☆☆ 580 1 of 5",
    "Fortune Missed Points",
    "> ✓ you will find a coin 1 of 3 190",
    "✓ you will lose something before you find a coin 3 of 3 solved 390",
    "✗ you will sing in public and you will never sing in … 0",
    "✗ you will sing in public and you will never sing in … 0",
    "✗ you will sing in public and you will never sing in … 0",
  ]

  player.types("{down.repeat(9)}{up.repeat(3)}")
  expect player.chosen().contains("3 of 3")
  player.types(escape)
  expect player.rows() == evenings
  player.types(escape)
  expect player.rows() == bill
}

test "an evening with no cookies opens, and says so" {
  var player = reading([entry_of("a", 21)])
  player.types("\r{down}\r")
  expect player.rows()[3..] == ["No cookies were served.", "Esc back Q quit"]
}

test "Q quits from either page of the book" {
  var player = reading([finished("a", 7, 1)])
  player.types(each("q", "\rQ"))
  expect player.session.has_quit()
}

test "B does nothing in a pause, and is a letter at a table" {
  var player = Player.new(7)
  player.types("{escape}b")
  expect player.sees("The cookie will wait") and not player.sees("B book")
  player.types("\rb")
  expect player.sees("you will burn the rice")
}

test "struck evenings aren't listed, and Up, Down and Enter pass over them" {
  var player = reading(List.filled_by(5, seed => {
    if seed % 2 == 0 { struck(finished("a", seed, 3)) } else { finished("a", seed, 1) }
  }))

  expect player.seeds() == ">3 1" and player.sees("Best score   100")
  player.types(down.repeat(each(1, 2)))
  expect player.seeds() == "3 >1"
  player.types("{up}{up}\r")
  expect player.seeds() == "3" and player.sees("Enter practice")
}

test "the chosen evening stays chosen as other games add and strike others" {
  var player = reading(List.filled_by(4, seed => entry_of("a", seed)))
  player.types(down.repeat(2))
  player.hears_of(struck(entry_of("a", 2)))
  expect player.seeds() == "3 >1 0"
  player.hears_of(entry_of("b", 4))
  expect player.seeds() == "4 3 >1 0"
}

test "if another game strikes the evening that I'm practicing, Esc goes back to the list" {
  var player = reading(List.filled_by(3, seed => finished("a", seed + 6, 1)))
  player.types("{down}\r\r")
  player.hears_of(struck(finished("a", 7, 1)))
  player.types("k b l\r")
  player.skips(3s)
  expect player.sees("Solved!")
  player.types(escape)
  expect player.seeds() == "8 >6" and player.sees("Enter open")
  player.types(escape)
  expect player.sees("Enter start")
}

test "the bill of a struck evening is as it was, but says so" {
  var player = Player.new(7)
  player.plays_out(["f", "l b f"])
  bill = player.rows()
  player.types("bxy")
  expect not player.sees("Struck") and not player.sees("Not saved")
  player.types(escape)
  expect player.rows() == bill[..bill.size - 1] + ["Enter another evening B book Q quit Struck"]
  player.types("\rs an n s\r")
  expect player.sees("The week goes by") and not player.sees("Struck")
}

test "without a file, the list warns once there's a strike, and so does the struck bill" {
  var player = Player.at_title(7, book: none)
  player.types("\r")
  player.plays_out([])
  player.types("\r")
  player.plays_out([])
  player.types("b")
  expect player.seeds() == ">8 7" and not player.sees("Not saved")
  player.types("xy")
  expect player.rows().last() == "Up/Down choose Enter open X strike Esc back Q quit Not saved"
  player.types("xy")
  expect player.rows()[1..] == ["Your book can't be opened.", "Esc back Q quit Not saved"]
  player.types(escape)
  expect player.rows().last() == "Enter another evening B book Q quit Struck Not saved"
}
