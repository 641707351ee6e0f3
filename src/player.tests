// Plays the game through its view, which a Session runs with no terminal.
import extra/term_ui as ui
import extra/tui { Frame }
import ./book { Book, Entry }
import ./book_file { book_on_disk }
import ./draft { sentence }
import ./game { Game }
import ./journal { Journal }
import ./keys { never_true }
import ./onlooker { Sight, chosen_row, look_at, rows_of }
import ./party { Person }
import ./samples { book_of, today }
import ./view

pub data Player { game: Game, session: ui.Session, has_file: Bool = false }

// `book` is none if there's no file to keep it in.
pub fn Player.at_title(seed: Int, book: Book? = Book.new()) -> Player {
  Player { game: Game.new("now", seed, Journal.new(book)), session: ui.Session.new((80, 24)) }
}

// A player who has just left the title page.
pub fn Player.new(seed: Int = 1) -> Player {
  var player = Player.at_title(seed)
  expect player.sees("Enter start")
  player.types("\r")
  player
}

// A player who has just opened a book of these evenings, from the title page.
pub fn reading(entries: [Entry]) -> Player {
  var player = Player.at_title(1, book_of(entries))
  expect player.sees("B book")
  player.types("b")
  player
}

// A player at the title page, whose book is on the test's fake disk.
pub fn Player.with_file(seed: Int) -> Player {
  Player { ..Player.at_title(seed, book_on_disk().read()), has_file: true }
}

// The book stays in memory, and every save succeeds unless the journal began without a file.
fn pretend_to_save(edit journal: Journal) {
  if not journal.is_due() { return }
  journal = journal.settled(if journal.is_readable() { journal.book.value } else { none })
  if journal.is_readable() { journal.mark_saved() }
}

fn sync(edit journal: Journal, has_file: Bool) {
  if has_file { book_on_disk().sync(edit journal) } else { pretend_to_save(edit journal) }
}

pub fn Player.frame(edit self) -> Frame {
  @session.render((edit provider) => with ui.View = edit provider {
    view.show(edit @game, today, (edit journal) => sync(edit journal, @has_file))
  })
}

pub fn Player.sees(edit self, text: Str) -> Bool { @frame().text().contains(text) }

pub fn Player.types(edit self, keys: Str) {
  @session.send_keys(keys, uses_alt: false)
  _ = @frame()
}

pub fn Player.waits(edit self, time: Duration) {
  for _ in 0..time.ms() / 100 {
    @session.advance(100ms)
    _ = @frame()
  }
}

// These two are quicker than `types` and `waits`, since they draw nothing.
pub fn Player.jots(edit self, letters: Str) {
  for letter in letters.chars { _ = @game.press(:key(:char(letter)), today) }
}

pub fn Player.skips(edit self, time: Duration) {
  for _ in 0..time.ms() / 100 { @game.tick() }
  @game.sync((edit journal) => sync(edit journal, @has_file))
}

// Serves each of these, and then false fortunes until the bill comes.
pub fn Player.plays_out(edit self, fortunes: [Str]) {
  var served = 0
  while not @sees("Total") {
    @types("{fortunes.get(served) else never_true}\r")
    @skips(3s)
    @types("\r")
    served += 1
  }
}

pub fn Player.rows(edit self) -> List<Text> { rows_of(@frame().text()) }

pub fn Player.chosen(edit self) -> Text { chosen_row(@frame().text()) }

pub fn Player.house_fortune(self) -> Text { sentence(@game.app.evening.party.house_fortune) }

// Reads the table's page, which has to show just the party that's judged, each in the right group.
pub fn Player.looks(edit self) -> Sight {
  sight = look_at(@frame().text())
  party = @game.app.evening.party
  expect sight.diners.map(row => Person { name: row.name, week: row.week }) == party.diners
  expect sight.passersby.map(row => Person { name: row.name, week: row.week }) == party.passersby
  sight
}

// The seeds on the screen from the top down, as in "9 >8 7", where 8 is chosen.
pub fn Player.seeds(edit self) -> Text {
  @rows()
    .filter_map(row => {
      (pointer, rest) = row.cut_text("2027-01-08 ")
      if pointer is "" | "> " { "{pointer.trim()}{(try rest).cut(' ').0}" } else { none }
    })
    .join(" ")
}

// Stands in for a save that brings news from another game.
pub fn Player.hears_of(edit self, news: Entry) {
  var found = copy @game.journal.book.value
  found.put(news)
  @game.sync((edit journal) => { journal = journal.settled(found) })
}
