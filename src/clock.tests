// How the cookie hardens, and when the clock stops.
import ./keys { ctrl_u, escape }
import ./player { Player }

test "the cookie hardens as time passes" {
  var player = Player.new()
  expect player.sees("Cookie is soft") and player.sees("90s")
  player.waits(80s)
  expect player.sees("Cookie is crisp") and player.sees("10s")
  player.waits(10s)
  expect player.sees("Cookie is hard") and player.sees("Time's up")
  player.waits(3s)
  expect player.sees("no fortune inside") and player.sees("★★☆")
}

test "the cookie is soft down to 51 seconds, firm down to 16, and then crisp" {
  (seconds, texture) = each((51, "soft"), (50, "firm"), (16, "firm"), (15, "crisp"))
  var player = Player.new()
  player.skips(1s * (90 - seconds))
  expect player.looks().seconds == seconds and player.sees("Cookie is {texture}")
}

test "the clock doesn't start until the title page is left" {
  var player = Player.at_title(1)
  player.waits(2s)
  expect not player.sees("Gus")
  player.types("\r")
  expect player.sees("90s") and player.sees("Gus")
}

test "a pause stops the clock, hides the weeks and keeps the slip" {
  var player = Player.new()
  expect player.sees("Gus")
  player.types("sing{escape}")
  player.waits(2m)
  player.types("x{ctrl_u}")
  expect player.sees("The cookie will wait") and not player.sees("Gus")
  player.types("\r")
  expect player.sees("90s") and player.sees("you will sing in public")
}

test "time in which the program didn't run costs one tick, and isn't caught up" {
  var player = Player.new()
  player.waits(10s)
  player.session.advance(1h)
  expect player.sees("80s") and player.game.app.evening.ticks_left == 799
  player.waits(1s)
  expect player.game.app.evening.ticks_left == 789
}

test "the game waits while the window is too small to show every event" {
  var player = Player.new()
  player.session.resize(each((79, 24), (80, 23)))
  expect player.sees("at least 80 by 24")
  player.types("sing\r")
  player.waits(2m)

  player.session.resize((100, 30))
  expect player.sees("90s") and player.frame().cursor == (13, 19)
  player.waits(1s)
  expect player.sees("89s")
}
