// The state of the interface, and what each key does to it. There are no ports here.
import extra/tui { Key }
import ./draft { Draft }
import ./evening { Evening }
import ./week { days_in_week }

// Once a cookie is served, the week plays out at this pace.
const ticks_per_day = 3
const ticks_to_reveal = days_in_week * ticks_per_day

type RevealTicks = Int where 0 <= it <= ticks_to_reveal

pub type Page = title | table | paused | bill

pub data App {
  page: Page = :title,
  seed: Int,
  evening: Evening,
  // Enter was the last key, and the slip didn't hold a whole fortune.
  was_refused: Bool = false,
  reveal_ticks: RevealTicks = 0,
  // After the reveal, the timelines can show the house's fortune in place of the player's.
  shows_house: Bool = false,
  // The best score of this run's earlier evenings.
  best_before: Int? = none,
  has_quit: Bool = false,
}

pub fn App.new(seed: Int) -> App { App { seed, evening: Evening.new(seed) } }

pub fn App.days_revealed(self) -> Int { @reveal_ticks / ticks_per_day }

pub fn App.is_revealed(self) -> Bool { @reveal_ticks == ticks_to_reveal }

pub fn App.tick(edit self) {
  // The cookie only hardens while the table is showing.
  claim if old @page is not :table { identical(self, old self) }

  if @page is not :table { return }
  if @evening.served() is none { @evening.tick() } else if not @is_revealed() { @reveal_ticks += 1 }
}

pub fn App.press(edit self, key: Key) {
  @was_refused = false
  match (@page, key) {
    (:table, :escape) => @page = :paused
    (:table, _) => @press_at_table(key)
    (_, :char('q' | 'Q')) => @has_quit = true
    (:title, :enter) | (:paused, :enter | :escape) => @page = :table
    (:bill, :enter) => @start_again()
    else => {}
  }
}

fn App.start_again(edit self) {
  score = @evening.score()
  best = if @best_before is some(earlier) { max(earlier, score) } else { score }
  self = App { ..App.new(@seed +% 1), page: :table, best_before: best }
}

// Keys do nothing during the reveal, so that a player who's still typing when time runs out
// doesn't skip the verdict.
fn App.press_at_table(edit self, key: Key) {
  if @evening.served() is none {
    @write(key)
  } else if @is_revealed() {
    if key is :tab { @shows_house = not @shows_house }
    if key is :enter { @leave_table() }
  }
}

fn App.leave_table(edit self) {
  if @evening.is_over() { @page = :bill } else { @evening.next_table() }
  @reveal_ticks = 0
  @shows_house = false
}

fn App.write(edit self, key: Key) {
  match key {
    :char(' ') | :tab => @evening.draft.end_word()
    :char(letter) if letter is 'a'..='z' | 'A'..='Z' => {
      @evening.draft.type_letter(letter.lower_ascii())
    }
    :backspace => @evening.draft.erase()
    :enter => {
      @evening.serve()
      @was_refused = @evening.served() is none
    }
    else => {}
  }
}

pub fn App.clear_slip(edit self) {
  @was_refused = false
  if @page is :table and @evening.served() is none { @evening.draft = Draft.new() }
}
