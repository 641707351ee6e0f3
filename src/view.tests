// Fitting the game on the screen.
import ./keys { escape }
import ./player { Player }
import ./samples { today }

test "a screen of any size can be drawn, and left" (columns: u8, rows: u8) {
  var player = Player.new()
  player.session.resize((Int(columns), Int(rows)))
  _ = player.frame()
  player.types("{escape}q")
  expect player.session.has_quit()
}

test "the largest table shows everyone's whole week" (seed: Int) {
  var player = Player.new(seed)
  for _ in 0..7 {
    player.jots(player.house_fortune())
    _ = player.game.press(:key(:enter), today)
    player.skips(3s)
    _ = player.game.press(:key(:enter), today)
  }

  expect player.sees("Table 8 of 8")
  party = player.game.app.evening.party
  rows = player.frame().text().lines().map(line => line.replace(" ", ""))
  for person in party.diners + party.passersby {
    days = person.week.days.map(events => events.map(omen => omen.name).join(""))
    expect rows.has("{person.name}│{days.join("│")}│")
  }
}
