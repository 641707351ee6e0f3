// Takes the book's folder away from the built program, PROGRAM. Only there do the limits apply, and
// they don't list that folder.
import file_details
import io
import settings
import ./seat { Seat }

fn main() {
  program = settings.text("PROGRAM") else panic("PROGRAM isn't set")
  io.make_folders("shelf")
  file_details.make_symlink("shelf/book", "link")

  var first = Seat.new("{program} --book link --seed 7")
  first.wait_for("Enter start")
  if first.text().contains("can't be opened") { panic("a missing book isn't an empty one") }
  io.rename("shelf", "away")
  first.press("\rf\r")
  first.wait_for("Not saved")

  var second = Seat.new("{program} --book shelf/book --seed 8")
  second.wait_for("Your book can't be opened, so nothing is saved until it can.")
  second.press("\r")
  second.wait_for("Table 1 of 8")
  second.quit()
  if second.text().trim() != "fortunes: not everything was saved in your book" {
    panic("it didn't warn, but left {second.text()}")
  }

  io.rename("away", "shelf")
  first.quit()
  if not first.text().is_blank() { panic("it left {first.text()}") }

  var third = Seat.new("{program} --book link")
  third.wait_for("Enter start")
  third.press("b")
  third.wait_for("0 of 1  unfinished")
  third.press("\x1b")
  io.rename("shelf", "away")
  third.press("bx")
  third.wait_for(", seed 7, score 1")
  third.quit()
}
