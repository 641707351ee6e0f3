import ./keys { down, escape, up }
import ./player { Player, reading }
import ./samples { entry_of, finished, missing }

test "an empty book says so, has no best score, and Esc goes back to the title page" {
  var player = reading([])
  player.types(each("", up, down, "\r", "x", "xy"))
  expect player.rows()
    == ["Your book of evenings", "The book has no evenings yet.", "Esc back Q quit"]
  player.types(escape)
  expect player.sees("Enter start") and player.game.journal.book.entries.is_empty()
}

test "the book lists its evenings, newest first" {
  var player = reading([
    finished("a", 7, 2),
    finished("b", 7, 3),
    entry_of("c", -9223372036854775807, [missing(3)]),
    entry_of("d", -9223372036854775807),
    entry_of("e", Int.min_value(), List.filled(8, missing(3))),
  ])
  expect player.rows() == [
    "Your book of evenings Best score 2400",
    "Date Seed Stars Score Solved",
    "> 2027-01-08 -9223372036854775808 ★★★ 2400 2 of 8",
    "2027-01-08 -9223372036854775807 ★★★ 0 0 of 0 unfinished replay",
    "2027-01-08 -9223372036854775807 ★★★ 300 1 of 1 unfinished",
    "2027-01-08 7 ☆☆☆ 300 1 of 4 replay",
    "2027-01-08 7 ☆☆☆ 200 0 of 4",
    "Up/Down choose Enter open X strike Esc back Q quit",
  ]
}

test "Down reaches the oldest of 1,000 evenings, and Up the newest, with each in sight on the way" {
  var player = reading(List.filled_by(1000, seed => finished("a", seed, 1)))
  for seed in reverse 0..1000 {
    expect player.chosen().starts_with("> 2027-01-08 {seed} ")
    player.types(down)
  }

  expect player.sees("Showing 984 to 1000 of 1000")
  player.types("{up}\r{escape}")
  expect player.sees("Showing 984 to 1000 of 1000") and player.chosen().contains(" 1 ☆")
  player.types(up.repeat(1000))
  expect player.sees("Showing 1 to 17 of 1000") and player.chosen().contains(" 999 ")
}

test "B opens the book from the bill, an evening lists its cookies, and Esc goes back a page" {
  var player = Player.new(7)
  player.plays_out(["f", "l b f"])
  bill = player.rows()
  expect bill.last() == "Enter another evening B book Q quit"
  player.types("B")
  evenings = player.rows()
  player.types("\r")
  expect player.rows()[2..9] == [
    "2027-01-08 7 ☆☆☆ 580 1 of 5",
    "Fortune Missed Points",
    "> ✓ you will find a coin 1 of 3 190",
    "✓ you will lose something before you find a coin 3 of 3 solved 390",
    "✗ you will sing in public and you will never sing in … 0",
    "✗ you will sing in public and you will never sing in … 0",
    "✗ you will sing in public and you will never sing in … 0",
  ]

  player.types("{down.repeat(9)}{up.repeat(3)}")
  expect player.chosen().contains("3 of 3")
  player.types(escape)
  expect player.rows() == evenings
  player.types(escape)
  expect player.rows() == bill
}

test "an evening with no cookies opens, and says so" {
  var player = reading([entry_of("a", 21)])
  player.types("\r{down}\r")
  expect player.rows()[3..] == ["No cookies were served.", "Esc back Q quit"]
}

test "Q quits from either page of the book" {
  var player = reading([finished("a", 7, 1)])
  player.types(each("q", "\rQ"))
  expect player.session.has_quit()
}

test "B does nothing in a pause, and is a letter at a table" {
  var player = Player.new(7)
  player.types("{escape}b")
  expect player.sees("The cookie will wait") and not player.sees("B book")
  player.types("\rb")
  expect player.sees("you will burn the rice")
}
