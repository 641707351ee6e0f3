// Plays the game through its view, which a Session runs with no terminal.
import extra/term_ui as ui
import extra/tui { Frame }
import ./book { Book }
import ./game { Game }
import ./journal { Journal }
import ./samples { today }
import ./view

pub const backspace = "\x7f"
pub const escape = "\x1b"
pub const ctrl_u = "\x15"
pub const up = "\x1b[A"
pub const down = "\x1b[B"

pub data Player { game: Game, session: ui.Session }

// `book` is none if there's no file to keep it in.
pub fn Player.at_title(seed: Int, book: Book? = Book.new()) -> Player {
  Player { game: Game.new("now", seed, Journal.new(book)), session: ui.Session.new((80, 24)) }
}

// A player who has just left the title page.
pub fn Player.new(seed: Int = 1) -> Player {
  var player = Player.at_title(seed)
  expect player.sees("Enter start")
  player.types("\r")
  player
}

// The book stays in memory, and every save succeeds unless the journal began without a file.
fn pretend_to_save(edit journal: Journal) {
  if not journal.is_due() { return }
  journal = journal.settled(if journal.is_readable() { journal.book.value } else { none })
  if journal.is_readable() { journal.mark_saved() }
}

pub fn Player.frame(edit self) -> Frame {
  @session.render((edit provider) => with ui.View = edit provider {
    view.show(edit @game, today, (edit journal) => pretend_to_save(edit journal))
  })
}

pub fn Player.sees(edit self, text: Str) -> Bool { @frame().text().contains(text) }

pub fn Player.types(edit self, keys: Str) {
  @session.send_keys(keys, uses_alt: false)
  _ = @frame()
}

pub fn Player.waits(edit self, time: Duration) {
  for _ in 0..time.ms() / 100 {
    @session.advance(100ms)
    _ = @frame()
  }
}

// These two are quicker than `types` and `waits`, since they draw nothing.
pub fn Player.jots(edit self, letters: Str) {
  for letter in letters.chars { _ = @game.press(:key(:char(letter)), today) }
}

pub fn Player.skips(edit self, time: Duration) {
  for _ in 0..time.ms() / 100 { @game.tick() }
  @game.sync(pretend_to_save)
}

// Serves each of these, and then false fortunes until the bill comes.
pub fn Player.plays_out(edit self, fortunes: [Str]) {
  var served = 0
  while not @sees("Total") {
    @types("{fortunes.get(served) else "s an n s"}\r")
    @skips(3s)
    @types("\r")
    served += 1
  }
}

// The rows that aren't blank, with one space between their words.
pub fn Player.rows(edit self) -> List<Text> {
  @frame().text().lines().map(line => line.words().list().join(" ")).filter(row => row != "")
}
