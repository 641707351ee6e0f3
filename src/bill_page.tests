// The bill, and the evening that follows it.
import ./app { App }
import ./player { Player }
import ./samples { book_of, finished }

test "a whole evening ends in the bill, and another can follow" {
  var player = Player.new()
  first_party = player.game.app.evening.party
  for _ in 0..8 {
    player.types("{player.house_fortune()}\r")
    player.waits(3s)
    player.types("\r")
  }

  expect player.sees("Total  4020") and player.sees("never be doubted")
  player.types("\r")
  expect player.sees("Table 1 of 8") and player.sees("Score     0")
  expect player.game.app.evening.party != first_party

  for _ in 0..3 {
    player.types("s u s\r")
    player.waits(3s)
    player.types("\r")
  }

  expect player.sees("☆☆☆") and player.sees("other work") and player.sees("Previous best  4020")
}

test "the bill's farewell goes by the total" {
  bold: [Str] = ["k b l", "l b f", "b b h", "s b l", "l w f", "n s af k"]
  (bold_tables, total, farewell) = each(
    (0, 0, "You will try something bolder"),
    (4, 1760, "You will be asked back"),
    (6, 2840, "You will be the talk of the town"),
  )
  var player = Player.new(7)
  player.plays_out(List.filled_by(8, at => if at < bold_tables { bold[at] } else { "n s u s" }))
  expect player.rows().has("★★★ Total {total}") and player.sees(farewell)
}

test "the bill shows the seed, and leaves its own evening out of the previous best" {
  var player = Player.new(7)
  player.plays_out(["f", "l b f"])
  expect player.rows().has("☆☆☆ Total 580") and player.rows().has("Seed 7")
  expect not player.sees("Previous best")
}

test "the bill says if it's a replay, whose score is never the best" {
  var player = Player.at_title(7, book_of([finished("earlier", 7, 2)]))
  player.types("\r")
  player.plays_out(["k b l", "l b f", "b b h"])
  expect player.sees("Total  1270") and player.rows().has("Seed 7, a replay Previous best 200")
  player.types("\r")
  player.plays_out([])
  expect player.rows().has("Seed 8 Previous best 200")
}

test "each evening uses the next seed, and the bill remembers the best" {
  var seed = each(1, Int.max_value())
  var player = Player.new(seed)
  for (tables_won, best) in [(1, ""), (0, "390"), (2, "390"), (0, "780")] {
    expect player.game.app.evening.party == App.new(seed).evening.party
    for course in 0..tables_won + 3 {
      player.jots(if course < tables_won { player.house_fortune() } else { "s u s" })
      player.types("\r")
      player.skips(3s)
      player.types("\r")
    }

    expect player.sees("Total") and player.sees("Previous best   {best}") == not best.is_empty()
    player.types("\r")
    seed = seed +% 1
  }
}
