// Types into the built program, PROGRAM, on a terminal of its own, and checks what it draws.
import settings
import ./seat { Seat }

fn main() {
  program = settings.text("PROGRAM") else panic("PROGRAM isn't set")
  var seat = Seat.new("{program} --book book")
  seat.wait_for("Enter start")
  seat.press("\r")
  seat.wait_for("Table 1 of 8")
  seat.press("l b m")
  seat.wait_for("you will lose something before you meet a stranger")
  seat.press("\r")
  seat.wait_for("Enter go on")
  seat.quit()
}
