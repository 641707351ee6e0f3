// Fitting the game on the screen.
import ./keys { escape }
import ./player { Player }
import ./samples { entry_of, today }

test "a screen of any size can be drawn, and left" (columns: u8, rows: u8) {
  var player = Player.new()
  player.session.resize((Int(columns), Int(rows)))
  _ = player.frame()
  player.types("{escape}q")
  expect player.session.has_quit()
}

test "the largest table shows everyone's whole week" (seed: Int) {
  var player = Player.new(seed)
  for _ in 0..7 {
    player.jots(player.house_fortune())
    _ = player.game.press(:key(:enter), today)
    player.skips(3s)
    _ = player.game.press(:key(:enter), today)
  }

  expect player.sees("Table 8 of 8")
  party = player.game.app.evening.party
  rows = player.frame().text().lines().map(line => line.replace(" ", ""))
  for person in party.diners + party.passersby {
    days = person.week.days.map(events => events.map(omen => omen.name).join(""))
    expect rows.has("{person.name}│{days.join("│")}│")
  }
}

test "an evening goes in with its first table, and each cookie as it's served" {
  var player = Player.at_title(7)
  player.waits(1s)
  expect player.game.journal.book.entries.is_empty()
  player.types("\r")
  expect player.game.journal.book.entries == [entry_of("now", 7)]
  player.skips(90s)
  expect player.game.journal.book.entries == [entry_of("now", 7, [:empty])]
  player.skips(3s)
  player.types("\rl b f\r")
  expect player.game.tonight()?.score() == 390
}
