import ./book { Entry }
import ./draft { sentence }
import ./fortune { Fortune }
import ./keys { ctrl_u, down, escape }
import ./onlooker { Sight, look_at, look_at_practice }
import ./player { Player }
import ./samples { book_of, finished }

// A player who has played seed 7, and come back to its first table.
fn practicing() -> Player {
  var player = Player.new(7)
  player.plays_out(["f", "l b f"])
  player.types("b\r\r")
  player
}

fn Player.looks_at_practice(edit self) -> Sight { look_at_practice(@frame().text()) }

fn Player.tries(edit self, keys: Str) {
  @jots(keys)
  @types("\r")
  @skips(3s)
}

fn Player.entries(self) -> List<Entry> { @game.journal.book.entries }

test "a practice table has no clock, stars or score, and nothing hardens" {
  var player = practicing()
  before = player.rows()
  expect before[0] == "Fortunes That Come True Table 1 of 8 Practice"
    and before[1].starts_with("Diners")
  expect before.last() == "Space end word Enter serve Backspace erase Ctrl-U clear ? rules Esc back"
  expect player.looks_at_practice().diners.map(row => row.name) == ["Tess", "Gus"]
  expect player.looks_at_practice().passersby.map(row => row.name) == ["Lena", "Kofi", "Vik"]
  player.waits(100s)
  expect player.rows() == before and player.looks_at_practice().slip == "you will"
}

test "the message names a diner or counts the passersby, and Enter gives my words back" {
  (keys, news) = each(
    ("s", "It doesn't come true for Tess."),
    ("n s u s", "It comes true! False for 0 of 3 passersby."),
    ("f", "It comes true! False for 1 of 3 passersby."),
    ("k b l", "Solved! False for 3 of 3 passersby."),
  )
  var player = practicing()
  player.types(keys)
  writing = player.frame()
  for _ in 0..4 {
    player.tries("")
    expect player.rows().last_items(2)
      == [news, "Enter edit Tab see the house's fortune ? rules Esc back"]
    player.types("\t")
    expect player.looks_at_practice().slip == "you will kiss someone before you lose something"
    player.types("\r")
    expect player.frame().text() == writing.text() and player.frame().cursor == writing.cursor
  }
}

test "an unfinished fortune isn't served, and the house's isn't shown before a verdict" {
  var player = practicing()
  player.types("l b\r")
  expect player.sees("isn't finished")
  player.types("\tq")
  expect player.sees("\"q\" can't come next") and not player.session.has_quit()
  player.types("{ctrl_u}s\r\t\r{ctrl_u}")
  expect player.sees("The week goes by… Monday")
    and player.looks_at_practice().slip == "you will sing in public"
}

test "? shows the rules until the next key, which does nothing else" {
  var player = practicing()
  player.types(each("s", "s\r"))
  player.skips(each(1s, 3s))
  before = player.rows()
  player.types("?")
  player.waits(3s)
  expect player.sees("every day before it first happens") and not player.sees("Tess")
  player.types(each("x", "q", "?", "\r", "\t", escape, ctrl_u, down, "\x01"))
  expect player.rows() == before and not player.session.has_quit()
}

test "solving a table is all that the book remembers, and for that evening alone" {
  earlier = [finished("a", 7, 1), finished("b", 7, 1)]
  var player = Player.at_title(1, book_of(earlier))
  before = player.entries()
  player.types("b{down}\r\r")
  for keys in ["s", "f"] {
    player.tries(keys)
    player.types("\r{ctrl_u}")
  }

  expect player.entries() == before
  player.types("k b l\r{escape}")
  expect player.entries() == [Entry { ..before[0], solved_in_practice: [0] }, before[1]]
  expect player.rows()[4] == "> ✓ you will sing in public before you kiss someone 1 of 3 solved 100"
  expect player.rows().last() == "Up/Down choose Enter practice Esc back Q quit"

  player.types("\r")
  expect player.looks_at_practice().slip == "you will"
  player.tries("s")
  expect player.entries()[0].is_solved(0)
}

test "each table is practiced as it was dealt, and judged as the screen says" (
  seed: Int,
  fortunes: [Fortune; 8],
) {
  var player = Player.new(seed), dealt = List<Sight>(), house = List<Text>()
  for _ in 0..8 {
    dealt.push(look_at(player.frame().text()))
    house.push(sentence(player.game.app.evening.party.house_fortune))
    player.tries("n s u s")
    player.types("\r")
  }

  bill = player.rows()
  player.types("b\r")
  for course, fortune in fortunes {
    player.types("\r")
    expect player.looks_at_practice().diners == dealt[course].diners
    expect player.looks_at_practice().passersby == dealt[course].passersby
    player.tries(sentence(fortune))
    sight = player.looks_at_practice()
    expect (sight.diners + sight.passersby).all(row => row.mark == sight.mark_due(row))
    expect player.sees("doesn't come true") == (sight.reward(0) is none)
    expect player.entries()[0].is_solved(course) == (sight.reward(0) == 100 * sight.passersby.size)

    player.types("\r{ctrl_u}")
    player.jots(house[course])
    player.types("\r{escape}{down}")
    expect player.entries()[0].solved_count() == course + 1
  }

  player.types(escape)
  player.types(escape)
  expect player.rows() == bill and player.entries()[0].score() == 0
}

test "the house's fortune stays through Ctrl-U and the rules" {
  var player = practicing()
  player.tries("f")
  player.types("\t")
  house = player.frame().text()
  expect house.contains("The house's fortune")
  player.types(ctrl_u)
  expect player.frame().text() == house
  player.types("?")
  expect player.sees("There's no clock in practice")
  player.types("\r")
  expect player.frame().text() == house
}
