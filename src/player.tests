// Plays the game through its view, which a Session runs with no terminal.
import extra/term_ui as ui
import extra/tui { Frame }
import ./book { Book }
import ./disk { book_on_disk }
import ./game { Game }
import ./journal { Journal }
import ./keys { never_true }
import ./onlooker { chosen_row, rows_of }
import ./samples { today }
import ./view

pub data Player { game: Game, session: ui.Session, has_file: Bool = false }

// `book` is none if there's no file to keep it in.
pub fn Player.at_title(seed: Int, book: Book? = Book.new()) -> Player {
  Player { game: Game.new("now", seed, Journal.new(book)), session: ui.Session.new((80, 24)) }
}

// A player who has just left the title page.
pub fn Player.new(seed: Int = 1) -> Player {
  var player = Player.at_title(seed)
  expect player.sees("Enter start")
  player.types("\r")
  player
}

// A player at the title page, whose book is on the test's fake disk.
pub fn Player.with_file(seed: Int) -> Player {
  Player { ..Player.at_title(seed, book_on_disk().read()), has_file: true }
}

// The book stays in memory, and every save succeeds unless the journal began without a file.
fn pretend_to_save(edit journal: Journal) {
  if not journal.is_due() { return }
  journal = journal.settled(if journal.is_readable() { journal.book.value } else { none })
  if journal.is_readable() { journal.mark_saved() }
}

fn sync(edit journal: Journal, has_file: Bool) {
  if has_file { book_on_disk().sync(edit journal) } else { pretend_to_save(edit journal) }
}

pub fn Player.frame(edit self) -> Frame {
  @session.render((edit provider) => with ui.View = edit provider {
    view.show(edit @game, today, (edit journal) => sync(edit journal, @has_file))
  })
}

pub fn Player.sees(edit self, text: Str) -> Bool { @frame().text().contains(text) }

pub fn Player.types(edit self, keys: Str) {
  @session.send_keys(keys, uses_alt: false)
  _ = @frame()
}

pub fn Player.waits(edit self, time: Duration) {
  for _ in 0..time.ms() / 100 {
    @session.advance(100ms)
    _ = @frame()
  }
}

// These two are quicker than `types` and `waits`, since they draw nothing.
pub fn Player.jots(edit self, letters: Str) {
  for letter in letters.chars { _ = @game.press(:key(:char(letter)), today) }
}

pub fn Player.skips(edit self, time: Duration) {
  for _ in 0..time.ms() / 100 { @game.tick() }
  @game.sync((edit journal) => sync(edit journal, @has_file))
}

// Serves each of these, and then false fortunes until the bill comes.
pub fn Player.plays_out(edit self, fortunes: [Str]) {
  var served = 0
  while not @sees("Total") {
    @types("{fortunes.get(served) else never_true}\r")
    @skips(3s)
    @types("\r")
    served += 1
  }
}

pub fn Player.rows(edit self) -> List<Text> { rows_of(@frame().text()) }

pub fn Player.chosen(edit self) -> Text { chosen_row(@frame().text()) }
