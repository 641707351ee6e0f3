// Connects the keys and the clock to the game, and draws it.
import time { Date }
import extra/term_ui as ui
import extra/tui { Event, Frame }
import ./bill_page
import ./book_pages
import ./evening { ticks_per_second }
import ./game { Game, Input }
import ./journal { Journal }
import ./page_parts { draw_warnings, page_columns, page_rows }
import ./rules_page
import ./table_page

// This runs again after every key or timer, so it changes the game only inside a handler. `save`
// is called there too, so that nothing is seen before it has been saved.
pub fn show(edit game: Game, today: Date, save: fn(edit Journal)) {
  ui.with_size((columns, rows) => {
    if columns >= page_columns and rows >= page_rows {
      play(edit game, today, save)
    } else {
      // Some events would be cut off, so the game waits.
      ui.text("Make the window at least {page_columns} by {page_rows}, or press Q to quit.")
      if ui.is_pressed(:char('q')) or ui.is_pressed(:char('Q')) { ui.quit() }
    }
  })
}

fn play(edit game: Game, today: Date, save: fn(edit Journal)) {
  ui.intercept_keys(event => {
    is_taken = handle(edit game, event, today)
    game.sync(save)
    is_taken
  })

  if ui.every("clock", 1s / ticks_per_second) {
    game.tick()
    game.sync(save)
  }

  if game.app.has_quit { ui.quit() }

  ui.canvas((edit screen) => {
    var page = Frame.new((page_columns, page_rows))
    draw(edit page, game)
    left = max(screen.columns - page_columns, 0) / 2
    top = max(screen.rows - page_rows, 0) / 2
    screen.put_frame(left, top, page)
    screen.cursor = page.cursor.map(((column, row)) => (left + column, top + row))
  })
}

fn draw(edit frame: Frame, game: Game) {
  match game.screen() {
    :title => rules_page.draw_title(edit frame, game.journal.has_been_read())
    :table | :verdict => table_page.draw(edit frame, game.app)
    :pause => rules_page.draw(edit frame, "The cookie will wait", "Enter resume   Q quit")
    :bill => bill_page.draw(edit frame, game)
    :evenings(reader) => book_pages.draw_evenings(edit frame, reader, game.journal)
    :cookies(reader, entry) =>
      book_pages.draw_cookies(edit frame, game.journal.book.value, entry, reader.course)
    :practice_table(practice) | :practice_verdict(practice) =>
      table_page.draw_practice(edit frame, practice)
    :practice_rules =>
      rules_page.draw(edit frame, "There's no clock in practice", "Any key back to the table")
  }

  draw_warnings(edit frame, game.warnings())
}

// Returns false for the keys that the library looks after.
fn handle(edit game: Game, event: Event, today: Date) -> Bool {
  input: Input = match event {
    :key(key, :plain) => :key(key)
    // Some terminals send this for Backspace.
    :key(:char('h'), :ctrl) => :key(:backspace)
    :key(:char('u'), :ctrl) => :clear_slip
    // This quits from any page.
    :key(:char('c'), :ctrl) => return false
    :key(_, _) => :other
    else => return false
  }

  game.press(input, today)
}
