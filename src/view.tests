import ./app { App }
import ./draft { sentence }
import ./fortune { Fortune, Link }
import ./keys { backspace, ctrl_u, escape }
import ./onlooker { follows_rule, keys_by_rules, last_number, offers_on }
import ./player { Player }
import ./samples {
  book_of, entry_of, every_prediction, every_week_of, finished, keys_with_every_word, main_words,
  read_aloud, today, typed, week_of, will, will_never,
}

const unfinished_news = "The cookie hardened before the fortune was finished. You lose a star."
const blank_news = "The cookie hardened with no fortune inside. You lose a star."

test "the slip shows the fortune in full, and what it means" {
  var player = Player.new()
  player.types("L b\tm")
  expect player.sees("│ you will lose something before you meet a stranger  ")
  expect player.sees("True if some lose is on an earlier day than some meet")
  expect player.frame().cursor == (39, 16)

  player.types(" an n s ")
  expect player.sees("│ and you will never sing in public  ")
  expect player.sees("and if sing is on no day") and player.sees("before  after (af)  when  until")
}

test "any fortune fits on the slip, and so does its meaning" (fortune: Fortune) {
  var player = Player.new()
  player.types(sentence(fortune))
  lines = player.frame().text().lines().map(line => Text(line))
  expect lines[16..18].map(line => line.replace("│", "").trim() + " ").join("").trim()
    == sentence(fortune)
  expect lines[19..21].all(line => line.trim_end().size < 80)
}

test "the longest typo fits on the slip after the longest prediction" {
  var player = Player.new()
  player.types("n m b m an you wilnevermeet")
  expect player.looks().slip
    == "you will never meet a stranger before you meet a stranger and you wilnevermeet"
}

test "at every point of the longest fortune, a typo of any length stays inside the slip" {
  keys =
    "you will never meet a stranger before you meet a stranger and ".repeat(2).trim_suffix("and ")
  for size in 0..=keys.size {
    var player = Player.new()
    player.jots(keys[..size])
    for _ in 0..12 {
      player.jots("x")
      frame = player.frame()
      expect player.looks().slip == player.game.app.evening.draft.slip().written
      expect frame.text().lines()[16..18].all(line => line.ends_with(" │"))
      expect frame.cursor is some((column, _)) and column < 79
    }
  }
}

test "the next words follow the slip, even before Space has finished its last word" {
  var player = Player.new()
  player.types("lose")
  expect player.sees("Next word:  before  after (af)  when  until  and (an)")
  player.types(" b m")
  expect player.sees("Next word:  and (an)")
}

test "Next word gives the keys for after and and, and for no other word" {
  (keys, advice) = each(
    ("", "lose  meet  find  sing  hear  ride  kiss  burn  never"),
    ("m", "before  after (af)  when  until  and (an)"),
    ("m a k", "before  after (af)  when  until  and (an)"),
    ("l af k", "and (an)"),
    ("l an k", "before  after (af)  when  until"),
  )
  var player = Player.new(7)
  player.types(keys)
  expect player.frame().text().lines()[22].trim() == "Next word:  {advice}"
}

test "a lone a is the filler where one is still to come" {
  (keys, words) = each(
    ("m a s", "you will meet a stranger"),
    ("l a m", "you will lose something after you meet a stranger"),
  )
  var player = Player.new(7)
  player.types(keys)
  expect player.looks().slip == words
}

test "at every point of a fortune, the next words are just those that the slip would take" {
  keys = each(keys_with_every_word)
  keywords = "lose meet find sing hear ride kiss burn never before after when until and"
  var player = Player.new()
  for size in 1..=keys.size {
    player.jots(keys[size - 1..size])
    (_, some(advice)) = player.frame().text().cut_text("Next word:") else panic("there's no advice")
    offered = advice.lines()[0].words().list()
    for word in keywords.words() {
      expect offered.has(word) == not typed("{keys[..size]} {word}").has_typo()
    }
  }
}

test "a typo or an unfinished fortune isn't served" {
  var player = Player.new()
  player.types("love\r")
  expect player.sees("\"love\" can't come next")
  player.types("{backspace}{backspace} b\r")
  expect player.sees("isn't finished") and player.game.app.evening.served() is none
  player.types(ctrl_u)
  expect player.sees("│ you will  ") and not player.sees("isn't finished")
}

test "the cookie hardens as time passes" {
  var player = Player.new()
  expect player.sees("Cookie is soft") and player.sees("90s")
  player.waits(80s)
  expect player.sees("Cookie is crisp") and player.sees("10s")
  player.waits(10s)
  expect player.sees("Cookie is hard") and player.sees("Time's up")
  player.waits(3s)
  expect player.sees("no fortune inside") and player.sees("★★☆")
}

test "a served fortune is scored, and Enter brings the next table" {
  var player = Player.new()
  player.waits(5s)
  player.types("{player.house_fortune()}\r")
  expect player.sees("Score     0") and not player.sees("✓")
  player.waits(3s)
  expect player.sees("Score   385")
  expect player.sees("Uncanny! False for 3 of 3 passersby: 3 × 100 + 85 for time = 385")
  expect player.frame().text().count("✓") == 2 and player.frame().text().count("✗") == 3
  player.types("\r")
  expect player.sees("Table 2 of 8") and player.sees("90s")
}

test "a false fortune goes to a diner that it fails, and Tab shows the house's" {
  var player = Player.new()
  player.types("find\r")
  expect player.sees("★★★")
  player.waits(3s)
  expect player.sees("✗ Gus") and player.sees("✓ Femi")
  expect player.sees("Gus gets the cookie") and player.sees("★★☆")

  player.types("\t")
  expect player.sees(player.house_fortune()) and player.sees("✓ Gus")
  player.types("\t")
  expect player.sees("you will find a coin") and player.sees("✗ Gus")
}

test "a fortune that misses only some passersby is paid for those" {
  var player = Player.new()
  player.types("lose\r")
  player.waits(3s)
  expect player.sees("It comes true! False for 1 of 3 passersby: 1 × 100 + 90 for time = 190")
}

test "a fortune that fits everyone is called out" {
  var player = Player.new()
  player.types("burn\r")
  player.waits(3s)
  expect player.sees("No points") and player.sees("★★★")
}

test "keys that come just too late don't skip the verdict" {
  var player = Player.new()
  player.types("lose before ")
  player.waits(90500ms)
  player.types("meet\r\r")
  player.waits(3s)
  expect player.sees("Table 1 of 8") and player.sees(unfinished_news)
}

test "a pause stops the clock, hides the weeks and keeps the slip" {
  var player = Player.new()
  expect player.sees("Gus")
  player.types("sing{escape}")
  player.waits(2m)
  player.types("x{ctrl_u}")
  expect player.sees("The cookie will wait") and not player.sees("Gus")
  player.types("\r")
  expect player.sees("90s") and player.sees("you will sing in public")
}

test "time in which the program didn't run costs one tick, and isn't caught up" {
  var player = Player.new()
  player.waits(10s)
  player.session.advance(1h)
  expect player.sees("80s") and player.game.app.evening.ticks_left == 799
  player.waits(1s)
  expect player.game.app.evening.ticks_left == 789
}

test "the clock doesn't start until the title page is left" {
  var player = Player.at_title(1)
  player.waits(2s)
  expect not player.sees("Gus")
  player.types("\r")
  expect player.sees("90s") and player.sees("Gus")
}

test "the rules say what each word of timing means" {
  var player = Player.new()
  player.types(escape)
  expect player.sees("before   on an earlier day: the same day doesn't count")
  expect player.sees("after    on a later day") and player.sees("when     on the same day")
  expect player.sees("until    every day before it first happens")
}

test "the title page and the pause show all of the rules, with nothing cut off" {
  (keys, hints) =
    each(("", "Enter start   B book   Q quit"), ("\r{escape}", "Enter resume   Q quit"))
  var player = Player.at_title(7)
  _ = player.frame()
  player.types(keys)
  expect player.frame().text().lines()[7..].map(line => Text(line.trim())) == [
    "You can see everyone's coming week, but not who will get the cookie.",
    "In the 90 seconds that it takes to harden, write one fortune that comes",
    "true for every diner, or lose one of your 3 stars. Be bold: each passerby",
    "that it's false for earns you 100 points. At each of tonight's 8 tables,",
    "there's a fortune that fits all the diners and none of the passersby.",
    "",
    "before   on an earlier day: the same day doesn't count",
    "after    on a later day",
    "when     on the same day",
    "until    every day before it first happens, which can't be on Monday",
    "never    not once, as in \"you will never sing in public until…\"",
    "and      joins two predictions, which both have to come true",
    "",
    "Type a fortune in full, or shorten it: af for \"after\", an for \"and\".",
    "One letter is enough for every other main word:",
    "l b m    you will lose something before you meet a stranger",
    hints,
  ]
}

test "each rule on that page agrees with the verdict, in every week of two omens" {
  link = each(Link.all)
  var player = Player.new()
  player.types(escape)
  page = player.frame().text()
  [rule] = page.lines().filter_map(line => line.trim().strip_prefix(link.name))
    else panic("there isn't one rule for {link}")
  for week in every_week_of(:sing, :kiss) {
    expect follows_rule(rule.trim(), "sing", "kiss", week) == will(:sing, link, :kiss).fits(week)
  }
}

test "the rules warn that until is false of what happens on Monday" {
  expect not will(:sing, :until, :kiss).fits(week_of("sing kiss"))
  var player = Player.new()
  player.types(escape)
  expect player.sees("can't be on Monday")
}

test "the rules say how to type after and and, which a lone a can't be trusted for" {
  var player = Player.new()
  player.types("m af s an n k{escape}")
  expect player.sees("af for \"after\"") and player.sees("an for \"and\"")
  player.types(escape)
  expect player.looks().slip
    == "you will meet a stranger after you sing in public and you will never kiss someone"
}

test "every fortune comes out on the slip when it's typed as the rules page teaches" {
  var player = Player.new()
  player.types(escape)
  page = player.frame().text()
  predictions = every_prediction()
  halves = predictions.map(first => {
    main_words(sentence(Fortune { first })).map(word => keys_by_rules(page, word)).join(" ")
  })

  joint = keys_by_rules(page, "and")
  for at, first in predictions {
    expect_keys_give(halves[at], Fortune { first })
    for other, second in predictions {
      expect_keys_give("{halves[at]} {joint} {halves[other]}", Fortune { first, second })
    }
  }
}

fn expect_keys_give(keys: Str, fortune: Fortune) {
  slip = typed(keys).slip()
  expect read_aloud(slip.written + slip.suggested) == fortune
}

test "any fortune comes out on the slip when it's typed as Next word teaches" (fortune: Fortune) {
  var player = Player.new()
  for word in main_words(sentence(fortune)) {
    offer = offers_on(player.frame().text()).first_where(offer => offer.word == word)
      else panic("{word} isn't offered")
    player.types(" {offer.keys}")
  }

  expect read_aloud(player.looks().slip) == fortune
}

test "q is a letter at the table, and quits from the pause" {
  var player = Player.new()
  player.types("q")
  expect not player.session.has_quit()
  player.types("{escape}q")
  expect player.session.has_quit()
}

test "a whole evening ends in the bill, and another can follow" {
  var player = Player.new()
  first_party = player.game.app.evening.party
  for _ in 0..8 {
    player.types("{player.house_fortune()}\r")
    player.waits(3s)
    player.types("\r")
  }

  expect player.sees("Total  4020") and player.sees("never be doubted")
  player.types("\r")
  expect player.sees("Table 1 of 8") and player.sees("Score     0")
  expect player.game.app.evening.party != first_party

  for _ in 0..3 {
    player.types("s u s\r")
    player.waits(3s)
    player.types("\r")
  }

  expect player.sees("☆☆☆") and player.sees("other work") and player.sees("Previous best  4020")
}

test "the game waits while the window is too small to show every event" {
  var player = Player.new()
  player.session.resize(each((79, 24), (80, 23)))
  expect player.sees("at least 80 by 24")
  player.types("sing\r")
  player.waits(2m)

  player.session.resize((100, 30))
  expect player.sees("90s") and player.frame().cursor == (13, 19)
  player.waits(1s)
  expect player.sees("89s")
}

test "a screen of any size can be drawn, and left" (columns: u8, rows: u8) {
  var player = Player.new()
  player.session.resize((Int(columns), Int(rows)))
  _ = player.frame()
  player.types("{escape}q")
  expect player.session.has_quit()
}

test "the largest table shows everyone's whole week" (seed: Int) {
  var player = Player.new(seed)
  for _ in 0..7 {
    player.jots(player.house_fortune())
    _ = player.game.press(:key(:enter), today)
    player.skips(3s)
    _ = player.game.press(:key(:enter), today)
  }

  expect player.sees("Table 8 of 8")
  party = player.game.app.evening.party
  rows = player.frame().text().lines().map(line => line.replace(" ", ""))
  for person in party.diners + party.passersby {
    days = person.week.days.map(events => events.map(omen => omen.name).join(""))
    expect rows.has("{person.name}│{days.join("│")}│")
  }
}

test "no keys upset the score or the stars" (seed: Int, picks: List<u8>) {
  keys = ["l ", "s u s\r", "b", "n ", "an ", "é", "\r", "\r", "\t", backspace, ctrl_u, "\x1b[A"]
  var player = Player.new(seed)
  for pick in picks.first_items(40) {
    match pick % 8 {
      0 => for _ in 0..30 { player.game.tick() }
      1 => player.types("{player.house_fortune()}\r")
      else => player.types(keys[pick / 8 % keys.size])
    }

    evening = player.game.app.evening
    expect 0 <= evening.stars() <= 3 and 0 <= evening.score() <= 590 * evening.cookies.size
  }
}

test "other characters, and pasted text, are ignored" {
  var player = Player.new()
  player.types("si")
  before = player.frame().text()
  player.types(each("1", ",", "é", "\x1b[A", "\x1b[3~", "\x1b[200~ng b k\r\x1b[201~"))
  expect player.frame().text() == before
}

test "while the week plays out, Esc pauses it and other keys do nothing" {
  var player = Player.new()
  player.types("find\r")
  player.waits(1s)
  before = player.frame().text()
  player.types(each("x", "q", " ", "\t", "\r", backspace, ctrl_u))
  expect player.frame().text() == before and not player.session.has_quit()

  player.types(escape)
  player.waits(2s)
  expect player.sees("The cookie will wait")
  player.types(escape)
  expect player.frame().text() == before
}

test "each evening uses the next seed, and the bill remembers the best" {
  var seed = each(1, Int.max_value())
  var player = Player.new(seed)
  for (tables_won, best) in [(1, ""), (0, "390"), (2, "390"), (0, "780")] {
    expect player.game.app.evening.party == App.new(seed).evening.party
    for course in 0..tables_won + 3 {
      player.jots(if course < tables_won { player.house_fortune() } else { "s u s" })
      player.types("\r")
      player.skips(3s)
      player.types("\r")
    }

    expect player.sees("Total") and player.sees("Previous best   {best}") == not best.is_empty()
    player.types("\r")
    seed = seed +% 1
  }
}

test "either code for Backspace erases" {
  var player = Player.new()
  player.types("sx{each(backspace, "\x08")}")
  expect player.sees("you will sing in public")
}

test "the week plays out a day at a time, and each mark waits for its day" {
  var player = Player.new()
  player.types("hear\r")
  for days_past, name in [
    "Monday", "Tuesday", "Wednesday", "Thursday", "Friday", "Saturday", "Sunday",
  ] {
    expect player.sees("The week goes by… {name}")
    sight = player.looks()
    for row in sight.diners + sight.passersby {
      has_heard = row.week.days[..days_past].any(events => events.has(:hear))
      expect row.mark == if has_heard { "✓" } else { "" }
    }

    player.waits(300ms)
  }

  expect player.sees("Enter go on")
}

// The clock runs out, and the week plays out.
fn Player.runs_out_of_time(edit self) { @skips(93s) }

// Nobody is marked, no line runs through a week, no omen is lit and nothing is said to be true.
fn Player.expect_no_verdict(edit self) {
  sight = @looks()
  expect sight.conditions.is_empty()
  expect (sight.diners + sight.passersby).all(row => row.mark.is_empty())
  for run in @frame().runs()[2..15].flat_map(row => row) {
    expect not run.style.reverse and not ["─", "━", "╍"].any(line => run.text.contains(line))
  }
}

test "an unfinished fortune stays on the slip when time runs out, and is an empty cookie" {
  words = "you will lose something after you kiss someone and you will never"
  var player = Player.new(7)
  player.types("l af k an n")
  player.runs_out_of_time()
  mine = player.frame()
  sight = player.looks()
  expect (sight.slip, sight.stars, sight.score) == (words, 2, 0)
  expect player.sees(unfinished_news) and mine.cursor is none
  player.expect_no_verdict()

  player.types("\t")
  expect player.looks().slip == "you will kiss someone before you lose something"
  player.types("\t")
  expect player.frame().text() == mine.text()

  player.types("\r")
  expect player.sees("Table 2 of 8") and player.looks().slip == "you will"
  for _ in 0..2 {
    player.runs_out_of_time()
    expect player.sees(blank_news)
    player.types("\r")
  }

  expect player.frame().text().lines()[8].words().list().join(" ") == "✗ (an empty cookie) 0"
}

test "a typo stays on the slip when time runs out, and can't be edited" {
  (keys, words) = each(("m a k", "you will meet a k"), ("x", "x"), ("you x", "you x"))
  var player = Player.new(7)
  player.types(keys)
  player.runs_out_of_time()
  expect player.looks().slip == words and player.sees(unfinished_news) and player.sees("★★☆")

  before = player.frame().text()
  player.types(each("s", " ", backspace, ctrl_u, "{escape}\r"))
  expect player.frame().text() == before
}

test "a fortune that's finished by its suggested words is served when time runs out" {
  var player = Player.new(7)
  player.types("l af k an n s")
  player.runs_out_of_time()
  sight = player.looks()
  expect sight.diners.map(row => "{row.mark} {row.name}") == ["✓ Tess", "✓ Gus"]
  expect sight.passersby.map(row => "{row.mark} {row.name}") == ["✗ Lena", "✗ Kofi", "✗ Vik"]
  expect (sight.score, sight.stars) == (300, 3)
}

test "a slip with nothing beyond its opening goes blank when time runs out" {
  var player = Player.new(7)
  player.types(each("", "l{ctrl_u}", "l {backspace}", "yo", "w", "you will", "you will "))
  player.runs_out_of_time()
  expect player.looks().slip == "" and player.sees(blank_news) and player.sees("★★☆")
  player.expect_no_verdict()
}

test "wherever time runs out short of a fortune, the words stay and nobody is judged" {
  keys = each(keys_with_every_word)
  typo = each("", "x")
  for size in 0..=keys.size {
    var player = Player.new(7)
    player.jots(keys[..size] + typo)
    words = player.looks().slip
    if read_aloud(words) is not none { continue }
    (kept, news) = if words == "you will" { ("", blank_news) } else { (words, unfinished_news) }

    player.skips(91s)
    expect player.looks().slip == kept and player.sees("Time's up")
    player.expect_no_verdict()

    player.skips(2s)
    sight = player.looks()
    expect (sight.slip, sight.stars, sight.score) == (kept, 2, 0) and player.sees(news)
    player.expect_no_verdict()
  }
}

// A fortune that's drawn blindly is seldom true, so `safe` picks one of those that fit the diners.
type Aim = safe(u8) | house | blind(Fortune) | unfinished
type Delay = Int where 0 <= it < 900
data Turn { aim: Aim, ticks: Delay = 0, presses_enter: Bool = true }

fn Player.words_for(self, aim: Aim) -> Text {
  match aim {
    :safe(pick) => {
      safe = every_prediction().filter(prediction => {
        @game.app.evening.party.diners.all(diner => prediction.judge(diner.week).is_true)
      })

      sentence(Fortune { first: safe[pick % safe.size] })
    }
    :house => @house_fortune()
    :blind(fortune) => sentence(fortune)
    :unfinished => "you will hear a secret until you"
  }
}

// Plays a table, and expects the verdict that the screen let the player work out beforehand.
// Returns the points, or none if a star was lost.
fn Player.plays(edit self, turn: Turn) -> Int? {
  words = @words_for(turn.aim)
  @skips(100ms * turn.ticks)
  @jots(words)
  before = @looks()
  expect before.slip == words and before.seconds == 90 - turn.ticks / 10
  expect before.conditions.is_empty() == (turn.aim is :unfinished)

  if turn.presses_enter { @types("\r") }
  seconds_left = if turn.presses_enter and turn.aim is not :unfinished { before.seconds } else { 0 }
  if seconds_left == 0 { @skips(90s - 100ms * turn.ticks) }
  @skips(2s)
  during = @looks()
  expect (during.score, during.stars) == (before.score, before.stars)

  @skips(100ms)
  after = @looks()
  reward = before.reward(seconds_left)
  expect after.seconds == seconds_left and after.conditions == before.conditions
  expect after.slip == words
  expect after.score == before.score + (reward else 0)
  expect after.stars == before.stars - if reward is none { 1 } else { 0 }
  expect (after.diners + after.passersby).all(row => row.mark == before.mark_due(row))

  @types("\t")
  house = @looks()
  expect read_aloud(house.slip) == @game.app.evening.party.house_fortune
  expect house.reward(0) == 100 * house.passersby.size
  expect (house.diners + house.passersby).all(row => row.mark == house.mark_due(row))
  expect (house.score, house.stars) == (after.score, after.stars)
  @types("\r")
  reward
}

fn Player.plays_evening(edit self, turns: [Turn; 8]) {
  var served = List<(Text, Int?)>(), score = 0, stars = 3
  for turn in turns {
    sight = @looks()
    expect (sight.score, sight.stars, sight.seconds) == (score, stars, 90)
      and sight.slip == "you will"
    words = if turn.aim is :unfinished { "(an empty cookie)" } else { @words_for(turn.aim) }
    reward = @plays(turn)
    served.push((words, reward))
    if reward is some(points) { score += points } else { stars -= 1 }
    if stars == 0 { break }
  }

  bill = @frame().text()
  lines = bill.lines()
  for at, (words, reward) in served {
    expect lines[8 + at].contains(if words.size <= 66 { " {words}  " } else { " {words[..65]}…" })
    expect last_number(lines[8 + at]) == (reward else 0)
    expect lines[8 + at].contains(if reward is none { "✗" } else { "✓" })
  }

  total = lines.first_where(line => line.contains("Total")) else panic("there's no bill")
  expect last_number(total) == score and total.count("★") == stars
}

test "every verdict, and the bill, can be worked out from the screen" (
  seed: Int,
  turns: [Turn; 8],
) {
  var player = Player.new(seed)
  player.plays_evening(turns)
}

test "an evening with every kind of cookie goes as the screen says" {
  var player = Player.new()
  player.plays_evening([
    Turn { aim: :safe(0), ticks: 899 },
    Turn { aim: :unfinished },
    Turn { aim: :house, presses_enter: false },
    Turn { aim: :safe(1), ticks: 9 },
    Turn { aim: :blind(will(:sing, :until, :sing)), presses_enter: false },
    Turn { aim: :blind(will_never(:sing, :until, :sing)) },
    Turn { aim: :safe(2), presses_enter: false },
    Turn { aim: :house, ticks: 10 },
  ])
  expect player.sees("(an empty cookie)") and player.sees("★☆☆")
}

test "the bill shows the seed, and leaves its own evening out of the previous best" {
  var player = Player.new(7)
  player.plays_out(["f", "l b f"])
  expect player.rows().has("☆☆☆ Total 580") and player.rows().has("Seed 7")
  expect not player.sees("Previous best")
}

test "the bill says if it's a replay, whose score is never the best" {
  var player = Player.at_title(7, book_of([finished("earlier", 7, 2)]))
  player.types("\r")
  player.plays_out(["k b l", "l b f", "b b h"])
  expect player.sees("Total  1270") and player.rows().has("Seed 7, a replay Previous best 200")
  player.types("\r")
  player.plays_out([])
  expect player.rows().has("Seed 8 Previous best 200")
}

test "an evening goes in with its first table, and each cookie as it's served" {
  var player = Player.at_title(7)
  player.waits(1s)
  expect player.game.journal.book.entries.is_empty()
  player.types("\r")
  expect player.game.journal.book.entries == [entry_of("now", 7)]
  player.skips(90s)
  expect player.game.journal.book.entries == [entry_of("now", 7, [:empty])]
  player.skips(3s)
  player.types("\rl b f\r")
  expect player.game.tonight()?.score() == 390
}

test "the bill's farewell goes by the total" {
  bold: [Str] = ["k b l", "l b f", "b b h", "s b l", "l w f", "n s af k"]
  (bold_tables, total, farewell) = each(
    (0, 0, "You will try something bolder"),
    (4, 1760, "You will be asked back"),
    (6, 2840, "You will be the talk of the town"),
  )
  var player = Player.new(7)
  player.plays_out(List.filled_by(8, at => if at < bold_tables { bold[at] } else { "n s u s" }))
  expect player.rows().has("★★★ Total {total}") and player.sees(farewell)
}

test "Next word says when the slip is full" {
  var player = Player.new()
  player.types("l an m u s")
  expect player.rows().has("Next word: none, since the slip is full")
}

test "the cookie is soft down to 51 seconds, firm down to 16, and then crisp" {
  (seconds, texture) = each((51, "soft"), (50, "firm"), (16, "firm"), (15, "crisp"))
  var player = Player.new()
  player.skips(1s * (90 - seconds))
  expect player.looks().seconds == seconds and player.sees("Cookie is {texture}")
}

test "? takes back a refusal like any other key, and shows no rules in an evening" {
  var player = Player.new(7)
  player.types("l b")
  writing = player.frame().text()
  player.types("\r")
  expect player.sees("That fortune isn't finished yet.")
  player.types("?")
  expect player.frame().text() == writing and not player.sees("isn't finished")
}

test "the house's fortune stays through Ctrl-U and a pause" {
  var player = Player.new(7)
  player.types("l b\r?{ctrl_u}f\r")
  player.skips(3s)
  player.types("\t")
  house = player.frame().text()
  expect house.contains("The house's fortune") and house.contains("Score   190")
  player.types(ctrl_u)
  expect player.frame().text() == house
  player.types(escape)
  expect player.sees("The cookie will wait")
  player.types("\r")
  expect player.frame().text() == house
}
