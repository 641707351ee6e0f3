// Plays the real main on a simulated machine, where several games can share a disk.
import time
import extra/tui
import server/scenarios { HostProcess, becomes_true, start_command, wait }
import ./keys { ctrl_c, never_true }
import ./onlooker { chosen_row, last_number, rows_of }

pub data Running { process: HostProcess }

pub fn Running.new(arguments: Str) -> Running {
  game = Running { process: start_command(arguments, has_terminal: true) }
  game.press("", "Enter start")
  game
}

pub fn Running.screen(self) -> Text {
  var pane = tui.Pane.new(80, 24, 0)
  _ = pane.push(@process.terminal_output().bytes)
  pane.frame(0).text()
}

pub fn Running.shows(self, text: Str) -> Bool { @screen().contains(text) }

pub fn Running.rows(self) -> List<Text> { rows_of(@screen()) }

pub fn Running.chosen(self) -> Text { chosen_row(@screen()) }

// Types the keys, and waits for the screen to show the text.
pub fn Running.press(self, keys: Str, expected: Str) {
  @process.type_text(keys)
  if not becomes_true(10s, () => @shows(expected)) { panic("no {expected} in {@screen()}") }
}

// Waits for the verdict.
pub fn Running.serve(self, fortune: Str) { @press("{fortune}\r", "Tab see") }

pub fn Running.next_table(self) { @press("\r", "Next word") }

// From the title page, serves these and then three false fortunes, and waits for the bill.
pub fn Running.play_evening(self, fortunes: [Str]) {
  for at in 0..fortunes.size + 3 {
    @next_table()
    @serve(fortunes.get(at) else never_true)
  }

  @press("\r", "Total")
}

pub fn Running.quit(self) {
  @process.type_text("q")
  expect @process.wait_for_exit(1s) == 0
}

pub const not_everything = "fortunes: not everything was saved in your book"

// Quits by Q or Ctrl-C. Returns what was printed once the terminal had been put back.
pub fn Running.last_words(self, key: Str = "q") -> Text {
  @process.type_text(key)
  expect @process.wait_for_exit(5s) == if key == ctrl_c { 130 } else { 0 }
  @rows().join("\n")
}

pub fn Running.total(self) -> Int {
  last_number(@rows().first_where(row => row.contains("Total")) else panic("there's no bill"))
}

// Plays seeds 7 and 8, up to the second bill. Returns their totals.
pub fn Running.play_two_evenings(self) -> (Int, Int) {
  @play_evening(["f", "l b f"])
  first = @total()
  @play_evening(["r b f"])
  expect 570 <= first <= 580 and 385 <= @total() <= 390
  (first, @total())
}

pub fn Running.open_book(self) { @press("b", "Your book") }

// Each of today's evenings on the screen, from its seed on.
pub fn Running.evenings(self) -> List<Text> {
  date = "{time.date(Clock.now())} "
  @rows().filter_map(row => Text(try row.trim_prefix("> ").strip_prefix(date)))
}

// The seeds of those evenings, as in "9 8 7".
pub fn Running.seeds(self) -> Text { @evenings().map(row => Text(row.cut(' ').0)).join(" ") }

// Y's answer has been drawn once the question has gone.
pub fn Running.strike(self) {
  @press("x", "Strike the")
  @press("y", "Esc back")
}

pub fn Running.ignores(self, keys: [Str]) {
  before = @rows()
  for key in keys {
    @process.type_text(key)
    wait(200ms)
    expect @rows() == before
  }
}
