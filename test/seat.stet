// Runs a command on a terminal of its own, for the scripts beside this file.
import exec
import net
import tasks
import extra/tui

// `screen` is a terminal emulator, on which the command's output is played.
pub type Seat { child: exec.Child, terminal: net.ConnId, screen: tui.Pane }

pub fn Seat.new(command: Command) -> Seat {
  options = exec.Start {
    input: :terminal,
    output: :terminal,
    error: :terminal,
    rows: 24,
    columns: 80,
    input_permit: exec.any_input(),
  }

  :started(child) = exec.start(command, options) else panic("it didn't start")
  terminal = Exec.stream(child, :input) else panic("it has no terminal")
  Seat { child, terminal, screen: tui.Pane.new(80, 24, 0) }
}

pub fn Seat.press(self, keys: Str) { @terminal.add(keys.bytes) }

pub fn Seat.text(self) -> Text { @screen.frame(0).text() }

pub fn Seat.wait_for(edit self, text: Str) { @wait_until(text, screen => screen.contains(text)) }

// This doesn't look at a frame that's only partly drawn.
pub fn Seat.wait_until(edit self, what: Str, is_shown: fn(Str) -> Bool) {
  while @screen.is_updating() or not is_shown(@text()) {
    output = tasks.limit_waits(10s, () => @terminal.next()) catch _ { none }
    _ = @screen.push(output else panic("it didn't show {what}, but {@text()}"))
  }
}

// Quits by Esc and Q, and leaves on the screen whatever was printed afterwards.
pub fn Seat.quit(edit self) {
  @press("\x1bq")

  // Read to the end, since it can't end while the terminal's buffer is full.
  while tasks.limit_waits(10s, () => @terminal.next()) is some(output) { _ = @screen.push(output) }
  if not exec.wait_for_end(@child) is :exited(0) { panic("it didn't end cleanly") }
}
