// fortunes [--seed N] [--book FILE]
//
// Runs the game on the terminal until the player quits.
import cli
import io
import screen_io { ScreenIo }
import settings
import system
import terminal
import uuid
import zone { Zone }
import extra/term_ui as ui
import ./book { Book, ShortSeed, short_seeds }
import ./book_file { BookFile }
import ./game { Game }
import ./journal { Journal }
import ./view

// Write one fortune that comes true for a whole table, before the cookie hardens.
data Options {
  seed: Int?,       // deal the same tables each time
  book: cli.File?,  // keep the book of evenings in this file
}

Options is cli.Cli { seed as "--seed N", book as "--book FILE" }

// How long the program has to finish after a signal such as SIGTERM.
const time_to_stop = 5s

fn find_book(named: cli.File?) -> BookFile {
  if named is some(file) { return :named(file.path()) }
  folder = (usual_folder() catch _ { none }) else return :nowhere
  :usual(folder)
}

fn usual_folder() -> Path? {
  settings.path("XDG_DATA_HOME/fortunes")
    else settings.path("LOCALAPPDATA/fortunes")
    else settings.path("HOME/.local/share/fortunes")
}

fn random_seed(played: Book) -> Int {
  start: ShortSeed = Random.below(short_seeds)
  played.fresh_seed(start) else start
}

// Takes over the terminal, runs the view until it ends, and then puts the terminal back.
fn run_on_screen(edit game: Game, file: BookFile) -> ui.Ending {
  here = zone.local(system.time_zone()) catch _ { Zone.new_utc() }

  // The player types fast, so Esc and a letter are two keys.
  options = ui.Options { uses_mouse: false, uses_alt: false }
  (ending, received) = terminal.full_screen(time_to_stop, screen => with ScreenIo = screen.io() {
    how = ui.run(edit game, options, (edit draft, edit provider) => with ui.View = edit provider {
      today = here.to_local(Clock.now()).date
      view.show(edit draft, today, (edit journal) => file.sync(edit journal))
    })

    // This comes before the terminal is put back, so that a second Ctrl-C can't cut it short.
    as_cleanup(() => game.sync((edit journal) => file.sync_at_exit(edit journal)))
    how
  })

  if not game.journal.is_saved() {
    io.print_error("fortunes: not everything was saved in your book")
  }

  // If a signal stopped the program, it exits by that signal once main has returned.
  if received is some(signal) { Signals.exit_with_signal(signal) }
  ending
}

pub fn main() -> u8 {
  options = cli.read<Options>("fortunes") catch e { return cli.report(e) }
  file = find_book(options.book)
  journal = Journal.new(file.read())
  seed = options.seed else random_seed(journal.book.value)
  var game = Game.new(uuid.v4(Random.bytes(16)).text(), seed, journal)
  ending = run_on_screen(edit game, file) catch e {
    return io.report(1, "fortunes: can't use the terminal: {e}")
  }

  match ending {
    :quit => 0
    :interrupted => 130  // as a shell reports Ctrl-C
  }
}
