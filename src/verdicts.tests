// The week playing out, the verdict and the house's fortune, in an evening.
import ./draft { sentence }
import ./fortune { Fortune }
import ./keys { backspace, ctrl_u, escape }
import ./onlooker { last_number }
import ./player { Player }
import ./samples { every_prediction, read_aloud, will, will_never }

// A fortune that's drawn blindly is seldom true, so `safe` picks one of those that fit the diners.
type Aim = safe(u8) | house | blind(Fortune) | unfinished
type Delay = Int where 0 <= it < 900
data Turn { aim: Aim, ticks: Delay = 0, presses_enter: Bool = true }

fn Player.words_for(self, aim: Aim) -> Text {
  match aim {
    :safe(pick) => {
      safe = every_prediction().filter(prediction => {
        @game.app.evening.party.diners.all(diner => prediction.judge(diner.week).is_true)
      })

      sentence(Fortune { first: safe[pick % safe.size] })
    }
    :house => @house_fortune()
    :blind(fortune) => sentence(fortune)
    :unfinished => "you will hear a secret until you"
  }
}

// Plays a table, and expects the verdict that the screen let the player work out beforehand.
// Returns the points, or none if a star was lost.
fn Player.plays(edit self, turn: Turn) -> Int? {
  words = @words_for(turn.aim)
  @skips(100ms * turn.ticks)
  @jots(words)
  before = @looks()
  expect before.slip == words and before.seconds == 90 - turn.ticks / 10
  expect before.conditions.is_empty() == (turn.aim is :unfinished)

  if turn.presses_enter { @types("\r") }
  seconds_left = if turn.presses_enter and turn.aim is not :unfinished { before.seconds } else { 0 }
  if seconds_left == 0 { @skips(90s - 100ms * turn.ticks) }
  @skips(2s)
  during = @looks()
  expect (during.score, during.stars) == (before.score, before.stars)

  @skips(100ms)
  after = @looks()
  reward = before.reward(seconds_left)
  expect after.seconds == seconds_left and after.conditions == before.conditions
  expect after.slip == words
  expect after.score == before.score + (reward else 0)
  expect after.stars == before.stars - if reward is none { 1 } else { 0 }
  expect (after.diners + after.passersby).all(row => row.mark == before.mark_due(row))

  @types("\t")
  house = @looks()
  expect read_aloud(house.slip) == @game.app.evening.party.house_fortune
  expect house.reward(0) == 100 * house.passersby.size
  expect (house.diners + house.passersby).all(row => row.mark == house.mark_due(row))
  expect (house.score, house.stars) == (after.score, after.stars)
  @types("\r")
  reward
}

fn Player.plays_evening(edit self, turns: [Turn; 8]) {
  var served = List<(Text, Int?)>(), score = 0, stars = 3
  for turn in turns {
    sight = @looks()
    expect (sight.score, sight.stars, sight.seconds) == (score, stars, 90)
      and sight.slip == "you will"
    words = if turn.aim is :unfinished { "(an empty cookie)" } else { @words_for(turn.aim) }
    reward = @plays(turn)
    served.push((words, reward))
    if reward is some(points) { score += points } else { stars -= 1 }
    if stars == 0 { break }
  }

  bill = @frame().text()
  lines = bill.lines()
  for at, (words, reward) in served {
    expect lines[8 + at].contains(if words.size <= 66 { " {words}  " } else { " {words[..65]}…" })
    expect last_number(lines[8 + at]) == (reward else 0)
    expect lines[8 + at].contains(if reward is none { "✗" } else { "✓" })
  }

  total = lines.first_where(line => line.contains("Total")) else panic("there's no bill")
  expect last_number(total) == score and total.count("★") == stars
}

test "a served fortune is scored, and Enter brings the next table" {
  var player = Player.new()
  player.waits(5s)
  player.types("{player.house_fortune()}\r")
  expect player.sees("Score     0") and not player.sees("✓")
  player.waits(3s)
  expect player.sees("Score   385")
  expect player.sees("Uncanny! False for 3 of 3 passersby: 3 × 100 + 85 for time = 385")
  expect player.frame().text().count("✓") == 2 and player.frame().text().count("✗") == 3
  player.types("\r")
  expect player.sees("Table 2 of 8") and player.sees("90s")
}

test "the first table in README.md goes as it says" {
  var player = Player.new(7)
  player.types("l af k")
  player.skips(10s)
  player.types("\r")
  player.skips(3s)
  expect player.looks().slip == "you will lose something after you kiss someone"
  expect player.sees("✓ Tess") and player.sees("✓ Gus")
  expect player.sees("Uncanny! False for 3 of 3 passersby: 3 × 100 + 80 for time = 380")
}

test "a false fortune goes to a diner that it fails, and Tab shows the house's" {
  var player = Player.new()
  player.types("find\r")
  expect player.sees("★★★")
  player.waits(3s)
  expect player.sees("✗ Gus") and player.sees("✓ Femi")
  expect player.sees("Gus gets the cookie") and player.sees("★★☆")

  player.types("\t")
  expect player.sees(player.house_fortune()) and player.sees("✓ Gus")
  player.types("\t")
  expect player.sees("you will find a coin") and player.sees("✗ Gus")
}

test "the house's fortune stays through Ctrl-U and a pause" {
  var player = Player.new(7)
  player.types("l b\r?{ctrl_u}f\r")
  player.skips(3s)
  player.types("\t")
  house = player.frame().text()
  expect house.contains("The house's fortune") and house.contains("Score   190")
  player.types(ctrl_u)
  expect player.frame().text() == house
  player.types(escape)
  expect player.sees("The cookie will wait")
  player.types("\r")
  expect player.frame().text() == house
}

test "a fortune that misses only some passersby is paid for those" {
  var player = Player.new()
  player.types("lose\r")
  player.waits(3s)
  expect player.sees("It comes true! False for 1 of 3 passersby: 1 × 100 + 90 for time = 190")
}

test "a fortune that fits everyone is called out" {
  var player = Player.new()
  player.types("burn\r")
  player.waits(3s)
  expect player.sees("No points") and player.sees("★★★")
}

test "the week plays out a day at a time, and each mark waits for its day" {
  var player = Player.new()
  player.types("hear\r")
  for days_past, name in [
    "Monday", "Tuesday", "Wednesday", "Thursday", "Friday", "Saturday", "Sunday",
  ] {
    expect player.sees("The week goes by… {name}")
    sight = player.looks()
    for row in sight.diners + sight.passersby {
      has_heard = row.week.days[..days_past].any(events => events.has(:hear))
      expect row.mark == if has_heard { "✓" } else { "" }
    }

    player.waits(300ms)
  }

  expect player.sees("Enter go on")
}

test "while the week plays out, Esc pauses it and other keys do nothing" {
  var player = Player.new()
  player.types("find\r")
  player.waits(1s)
  before = player.frame().text()
  player.types(each("x", "q", " ", "\t", "\r", backspace, ctrl_u))
  expect player.frame().text() == before and not player.session.has_quit()

  player.types(escape)
  player.waits(2s)
  expect player.sees("The cookie will wait")
  player.types(escape)
  expect player.frame().text() == before
}

test "no keys upset the score or the stars" (seed: Int, picks: List<u8>) {
  keys = ["l ", "s u s\r", "b", "n ", "an ", "é", "\r", "\r", "\t", backspace, ctrl_u, "\x1b[A"]
  var player = Player.new(seed)
  for pick in picks.first_items(40) {
    match pick % 8 {
      0 => for _ in 0..30 { player.game.tick() }
      1 => player.types("{player.house_fortune()}\r")
      else => player.types(keys[pick / 8 % keys.size])
    }

    evening = player.game.app.evening
    expect 0 <= evening.stars() <= 3 and 0 <= evening.score() <= 590 * evening.cookies.size
  }
}

test "every verdict, and the bill, can be worked out from the screen" (
  seed: Int,
  turns: [Turn; 8],
) {
  var player = Player.new(seed)
  player.plays_evening(turns)
}

test "an evening with every kind of cookie goes as the screen says" {
  var player = Player.new()
  player.plays_evening([
    Turn { aim: :safe(0), ticks: 899 },
    Turn { aim: :unfinished },
    Turn { aim: :house, presses_enter: false },
    Turn { aim: :safe(1), ticks: 9 },
    Turn { aim: :blind(will(:sing, :until, :sing)), presses_enter: false },
    Turn { aim: :blind(will_never(:sing, :until, :sing)) },
    Turn { aim: :safe(2), presses_enter: false },
    Turn { aim: :house, ticks: 10 },
  ])
  expect player.sees("(an empty cookie)") and player.sees("★☆☆")
}
