// Connects the keys and the clock to the app, and draws it.
import extra/term_ui as ui
import extra/tui { Event, Frame }
import ./app { App }
import ./evening { ticks_per_second }
import ./pages
import ./table_page

// This runs again after every key or timer, so it changes the app only inside a handler.
pub fn show(edit app: App) {
  ui.intercept_keys(event => handle(edit app, event))
  if ui.every("clock", 1s / ticks_per_second) { app.tick() }
  if app.has_quit { ui.quit() }
  ui.canvas((edit frame) => draw(edit frame, app))
}

fn draw(edit frame: Frame, app: App) {
  match app.page {
    :title => pages.draw_rules(edit frame, "Fortunes That Come True", "Enter start   Q quit")
    :table => table_page.draw(edit frame, app)
    :paused => pages.draw_rules(edit frame, "The cookie will wait", "Enter resume   Q quit")
    :bill => pages.draw_bill(edit frame, app)
  }
}

// Returns false for the keys that the library looks after, such as Ctrl-C.
fn handle(edit app: App, event: Event) -> Bool {
  match event {
    :key(key, :plain) => app.press(key)
    :key(:char('u'), :ctrl) => app.clear_slip()
    else => return false
  }

  true
}
