// Connects the keys and the clock to the app, and draws it.
import extra/term_ui as ui
import extra/tui { Event, Frame }
import ./app { App }
import ./evening { ticks_per_second }
import ./pages
import ./table_page

// Every page is this size, and is centered on a larger screen.
const page_columns = 80
const page_rows = 24

// This runs again after every key or timer, so it changes the app only inside a handler.
pub fn show(edit app: App) {
  ui.with_size((columns, rows) => {
    if columns >= page_columns and rows >= page_rows {
      play(edit app)
    } else {
      // Some events would be cut off, so the game waits.
      ui.text("Make the window at least {page_columns} by {page_rows}, or press Q to quit.")
      if ui.is_pressed(:char('q')) or ui.is_pressed(:char('Q')) { ui.quit() }
    }
  })
}

fn play(edit app: App) {
  ui.intercept_keys(event => handle(edit app, event))
  if ui.every("clock", 1s / ticks_per_second) { app.tick() }
  if app.has_quit { ui.quit() }

  ui.canvas((edit screen) => {
    var page = Frame.new((page_columns, page_rows))
    draw(edit page, app)
    left = max(screen.columns - page_columns, 0) / 2
    top = max(screen.rows - page_rows, 0) / 2
    screen.put_frame(left, top, page)
    screen.cursor = page.cursor.map(((column, row)) => (left + column, top + row))
  })
}

fn draw(edit frame: Frame, app: App) {
  match app.page {
    :title => pages.draw_rules(edit frame, "Fortunes That Come True", "Enter start   Q quit")
    :table => table_page.draw(edit frame, app)
    :paused => pages.draw_rules(edit frame, "The cookie will wait", "Enter resume   Q quit")
    :bill => pages.draw_bill(edit frame, app)
  }
}

// Returns false for the keys that the library looks after, such as Ctrl-C.
fn handle(edit app: App, event: Event) -> Bool {
  match event {
    :key(key, :plain) => app.press(key)
    :key(:char('h'), :ctrl) => app.press(:backspace)  // Some terminals send this for Backspace.
    :key(:char('u'), :ctrl) => app.clear_slip()
    else => return false
  }

  true
}
