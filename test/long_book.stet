// Gives the built program, PROGRAM, a book of 1,000 evenings, and kills it after a verdict
// and after a strike.
import settings
import time { Date }
import /src/book { Book, Entry, Sitting }
import /src/book_file { BookFile }
import /src/cookie { bake }
import /src/journal { Journal }
import /src/party { deal_again }
import ./seat { Seat }

const long_seed = -9223372036854775807

fn write_book() {
  party = deal_again(0, 0)
  cookies = List.filled(8, bake(party.house_fortune, party, 0))
  date = Date { year: 2027, month: 1, day: 8 }
  var journal = Journal.new(Book.new())
  for seed in [long_seed] + List.filled_by(999, at => at) {
    journal.record(Entry { sitting: Sitting { run: "earlier", seed }, date, cookies: copy cookies })
  }

  BookFile.named("book").sync(edit journal)
  if not journal.is_saved() { panic("the book wasn't written") }
}

fn main() {
  program = settings.text("PROGRAM") else panic("PROGRAM isn't set")
  write_book()

  var killed = Seat.new("{program} --book book --seed -9223372036854775807")
  killed.wait_for("Enter start")
  killed.press("\rs an n s\r")
  killed.wait_for("Enter go on")
  if killed.text().contains("Not saved") { panic("the cookie wasn't saved") }
  _ = take killed  // Dropping a child kills it.

  var striker = Seat.new("{program} --book book")
  striker.wait_for("Enter start")
  striker.press("b\x1b[Bx")
  striker.wait_for("Strike the evening of 2027-01-08, seed 998,")
  striker.press("y")
  striker.wait_for("Showing 1 to 17 of 1000")
  if striker.text().contains("Not saved") { panic("the strike wasn't saved") }
  _ = take striker

  var seat = Seat.new("{program} --book book")
  seat.wait_for("Enter start")
  seat.press("b")
  seat.wait_for("{long_seed}  ★★☆        0  0 of 1  unfinished replay")
  if seat.text().contains(" 998 ") { panic("the struck evening came back") }
  for page in 1..=10 {
    seat.press("\x1b[B".repeat(100))
    seat.wait_for("to {min(100 * page + 1, 1000)} of 1000")
  }

  seat.wait_for("> 2027-01-08 {long_seed}")
  seat.press("\r\r")
  seat.wait_for("Practice")
  seat.quit()
}
