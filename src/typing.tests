// Typing at a table: the slip, "Next word", and what Enter refuses.
import ./draft { sentence }
import ./fortune { Fortune }
import ./keys { backspace, ctrl_u, escape }
import ./onlooker { offers_on }
import ./player { Player }
import ./samples { keys_with_every_word, main_words, read_aloud, typed }

test "the slip shows the fortune in full, and what it means" {
  var player = Player.new()
  player.types("L b\tm")
  expect player.sees("│ you will lose something before you meet a stranger  ")
  expect player.sees("True if some lose is on an earlier day than some meet")
  expect player.frame().cursor == (39, 16)

  player.types(" an n s ")
  expect player.sees("│ and you will never sing in public  ")
  expect player.sees("and if sing is on no day") and player.sees("before  after (af)  when  until")
}

test "any fortune fits on the slip, and so does its meaning" (fortune: Fortune) {
  var player = Player.new()
  player.types(sentence(fortune))
  lines = player.frame().text().lines().map(line => Text(line))
  expect lines[16..18].map(line => line.replace("│", "").trim() + " ").join("").trim()
    == sentence(fortune)
  expect lines[19..21].all(line => line.trim_end().size < 80)
}

test "the longest typo fits on the slip after the longest prediction" {
  var player = Player.new()
  player.types("n m b m an you wilnevermeet")
  expect player.looks().slip
    == "you will never meet a stranger before you meet a stranger and you wilnevermeet"
}

test "at every point of the longest fortune, a typo of any length stays inside the slip" {
  keys =
    "you will never meet a stranger before you meet a stranger and ".repeat(2).trim_suffix("and ")
  for size in 0..=keys.size {
    var player = Player.new()
    player.jots(keys[..size])
    for _ in 0..12 {
      player.jots("x")
      frame = player.frame()
      expect player.looks().slip == player.game.app.evening.draft.slip().written
      expect frame.text().lines()[16..18].all(line => line.ends_with(" │"))
      expect frame.cursor is some((column, _)) and column < 79
    }
  }
}

test "the next words follow the slip, even before Space has finished its last word" {
  var player = Player.new()
  player.types("lose")
  expect player.sees("Next word:  before  after (af)  when  until  and (an)")
  player.types(" b m")
  expect player.sees("Next word:  and (an)")
}

test "Next word gives the keys for after and and, and for no other word" {
  (keys, advice) = each(
    ("", "lose  meet  find  sing  hear  ride  kiss  burn  never"),
    ("m", "before  after (af)  when  until  and (an)"),
    ("m a k", "before  after (af)  when  until  and (an)"),
    ("l af k", "and (an)"),
    ("l an k", "before  after (af)  when  until"),
  )
  var player = Player.new(7)
  player.types(keys)
  expect player.frame().text().lines()[22].trim() == "Next word:  {advice}"
}

test "Next word says when the slip is full" {
  var player = Player.new()
  player.types("l an m u s")
  expect player.rows().has("Next word: none, since the slip is full")
}

test "a lone a is the filler where one is still to come" {
  (keys, words) = each(
    ("m a s", "you will meet a stranger"),
    ("l a m", "you will lose something after you meet a stranger"),
  )
  var player = Player.new(7)
  player.types(keys)
  expect player.looks().slip == words
}

test "at every point of a fortune, the next words are just those that the slip would take" {
  keys = each(keys_with_every_word)
  keywords = "lose meet find sing hear ride kiss burn never before after when until and"
  var player = Player.new()
  for size in 1..=keys.size {
    player.jots(keys[size - 1..size])
    (_, some(advice)) = player.frame().text().cut_text("Next word:") else panic("there's no advice")
    offered = advice.lines()[0].words().list()
    for word in keywords.words() {
      expect offered.has(word) == not typed("{keys[..size]} {word}").has_typo()
    }
  }
}

test "any fortune comes out on the slip when it's typed as Next word teaches" (fortune: Fortune) {
  var player = Player.new()
  for word in main_words(sentence(fortune)) {
    offer = offers_on(player.frame().text()).first_where(offer => offer.word == word)
      else panic("{word} isn't offered")
    player.types(" {offer.keys}")
  }

  expect read_aloud(player.looks().slip) == fortune
}

test "a typo or an unfinished fortune isn't served" {
  var player = Player.new()
  player.types("love\r")
  expect player.sees("\"love\" can't come next")
  player.types("{backspace}{backspace} b\r")
  expect player.sees("isn't finished") and player.game.app.evening.served() is none
  player.types(ctrl_u)
  expect player.sees("│ you will  ") and not player.sees("isn't finished")
}

test "? takes back a refusal like any other key, and shows no rules in an evening" {
  var player = Player.new(7)
  player.types("l b")
  writing = player.frame().text()
  player.types("\r")
  expect player.sees("That fortune isn't finished yet.")
  player.types("?")
  expect player.frame().text() == writing and not player.sees("isn't finished")
}

test "other characters, and pasted text, are ignored" {
  var player = Player.new()
  player.types("si")
  before = player.frame().text()
  player.types(each("1", ",", "é", "\x1b[A", "\x1b[3~", "\x1b[200~ng b k\r\x1b[201~"))
  expect player.frame().text() == before
}

test "either code for Backspace erases" {
  var player = Player.new()
  player.types("sx{each(backspace, "\x08")}")
  expect player.sees("you will sing in public")
}

test "q is a letter at the table, and quits from the pause" {
  var player = Player.new()
  player.types("q")
  expect not player.session.has_quit()
  player.types("{escape}q")
  expect player.session.has_quit()
}
