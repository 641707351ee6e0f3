// What becomes of the slip when time runs out.
import ./keys { backspace, ctrl_u, escape }
import ./player { Player }
import ./samples { keys_with_every_word, read_aloud }

const unfinished_news = "The cookie hardened before the fortune was finished. You lose a star."
const blank_news = "The cookie hardened with no fortune inside. You lose a star."

// The clock runs out, and the week plays out.
fn Player.runs_out_of_time(edit self) { @skips(93s) }

// Nobody is marked, no line runs through a week, no omen is lit and nothing is said to be true.
fn Player.expect_no_verdict(edit self) {
  sight = @looks()
  expect sight.conditions.is_empty()
  expect (sight.diners + sight.passersby).all(row => row.mark.is_empty())
  for run in @frame().runs()[2..15].flat_map(row => row) {
    expect not run.style.reverse and not ["─", "━", "╍"].any(line => run.text.contains(line))
  }
}

test "an unfinished fortune stays on the slip when time runs out, and is an empty cookie" {
  words = "you will lose something after you kiss someone and you will never"
  var player = Player.new(7)
  player.types("l af k an n")
  player.runs_out_of_time()
  mine = player.frame()
  sight = player.looks()
  expect (sight.slip, sight.stars, sight.score) == (words, 2, 0)
  expect player.sees(unfinished_news) and mine.cursor is none
  player.expect_no_verdict()

  player.types("\t")
  expect player.looks().slip == "you will kiss someone before you lose something"
  player.types("\t")
  expect player.frame().text() == mine.text()

  player.types("\r")
  expect player.sees("Table 2 of 8") and player.looks().slip == "you will"
  for _ in 0..2 {
    player.runs_out_of_time()
    expect player.sees(blank_news)
    player.types("\r")
  }

  expect player.frame().text().lines()[8].words().list().join(" ") == "✗ (an empty cookie) 0"
}

test "a typo stays on the slip when time runs out, and can't be edited" {
  (keys, words) = each(("m a k", "you will meet a k"), ("x", "x"), ("you x", "you x"))
  var player = Player.new(7)
  player.types(keys)
  player.runs_out_of_time()
  expect player.looks().slip == words and player.sees(unfinished_news) and player.sees("★★☆")

  before = player.frame().text()
  player.types(each("s", " ", backspace, ctrl_u, "{escape}\r"))
  expect player.frame().text() == before
}

test "a fortune that's finished by its suggested words is served when time runs out" {
  var player = Player.new(7)
  player.types("l af k an n s")
  player.runs_out_of_time()
  sight = player.looks()
  expect sight.diners.map(row => "{row.mark} {row.name}") == ["✓ Tess", "✓ Gus"]
  expect sight.passersby.map(row => "{row.mark} {row.name}") == ["✗ Lena", "✗ Kofi", "✗ Vik"]
  expect (sight.score, sight.stars) == (300, 3)
}

test "a slip with nothing beyond its opening goes blank when time runs out" {
  var player = Player.new(7)
  player.types(each("", "l{ctrl_u}", "l {backspace}", "yo", "w", "you will", "you will "))
  player.runs_out_of_time()
  expect player.looks().slip == "" and player.sees(blank_news) and player.sees("★★☆")
  player.expect_no_verdict()
}

test "wherever time runs out short of a fortune, the words stay and nobody is judged" {
  keys = each(keys_with_every_word)
  typo = each("", "x")
  for size in 0..=keys.size {
    var player = Player.new(7)
    player.jots(keys[..size] + typo)
    words = player.looks().slip
    if read_aloud(words) is not none { continue }
    (kept, news) = if words == "you will" { ("", blank_news) } else { (words, unfinished_news) }

    player.skips(91s)
    expect player.looks().slip == kept and player.sees("Time's up")
    player.expect_no_verdict()

    player.skips(2s)
    sight = player.looks()
    expect (sight.slip, sight.stars, sight.score) == (kept, 2, 0) and player.sees(news)
    player.expect_no_verdict()
  }
}

test "keys that come just too late don't skip the verdict" {
  var player = Player.new()
  player.types("lose before ")
  player.waits(90500ms)
  player.types("meet\r\r")
  player.waits(3s)
  expect player.sees("Table 1 of 8") and player.sees(unfinished_news)
}
