// Suspends the built program, PROGRAM, with Ctrl-Z, and checks that the cookie waits. At the
// question about a strike, Ctrl-Z is only an answer.
import exec
import tasks
import ./seat { Seat }

const time_away = 3s

// Two ticks can come early: the table's first, and the first after the program resumes.
const early_ticks = 200ms

fn main() {
  // Only a shell with job control lets a program stop.
  job = `set -m; "$PROGRAM" --book book; echo back at the shell; read line; fg`
  var seat = Seat.new(exec.any_shell("sh", job))
  seat.wait_for("Enter start")
  start = Clock.monotonic()
  seat.press("\rs")
  seat.wait_for("you will sing in public")
  seat.wait_until("the clock running", screen => seconds_left(screen) is some(left) and left < 90)
  seat.press("\x1a")
  seat.wait_for("back at the shell")
  if seat.text().contains("Diners") { panic("the weeks can be studied while the clock is stopped") }
  if tasks.sleep(time_away) is not :woke { panic("the wait was cut short") }

  seat.press("\r")
  seat.wait_for("you will sing in public")
  before = seconds_left(seat.text()) else panic("there's no clock")
  seat.wait_until(
    "the clock going on",
    screen => seconds_left(screen) is some(left) and left < before,
  )
  after = seconds_left(seat.text()) else panic("there's no clock")

  // The time in play is measured, so this holds however slow the machine is.
  hardened = 1s * (90 - after)
  played = Clock.monotonic() - start - time_away
  if hardened > played + early_ticks {
    panic("the cookie hardened for {hardened} in {played} of play")
  }

  seat.quit()

  var asked = Seat.new(exec.any_shell("sh", job))
  asked.wait_for("Enter start")
  asked.press("bx")
  asked.wait_for("Strike the evening")
  asked.press("\x1a")
  asked.wait_for("X strike")
  asked.press("\r")
  asked.wait_for("No cookies were served")
  asked.press("q")
  asked.wait_for("back at the shell")
}

// Returns none while the screen is being redrawn from scratch.
fn seconds_left(screen: Str) -> Int? {
  (try screen.lines().get(1)).trim().trim_suffix("s").words().last()?.to_int()
}
