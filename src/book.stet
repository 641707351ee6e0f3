// The book of evenings: what it keeps of each, and how news of one goes in.
import bytes { Bytes }
import time { Date }
import ./cookie { Cookie }
import ./evening { starting_stars }
import ./party { menu }

// A seed that the game chooses is below this, so that it's short enough to pass on.
pub const short_seeds = 1_000_000

pub type ShortSeed = Int where 0 <= it < short_seeds

// Tells an evening from all others. `run` is different each time that the program starts, and one
// run never plays a seed twice.
pub data Sitting { run: Text, seed: Int }

// An evening. Its tables aren't kept, since the seed deals them again.
pub data Entry {
  sitting: Sitting,
  date: Date,
  is_replay: Bool = false,
  // One for each table that was served, in the order of the menu.
  cookies: List<Cookie> = [],
  // The positions of the tables that have been solved in practice.
  mastered: List<Int> = [],
}
  where cookies.size <= menu.size
    and cookies.count(cookie => cookie.costs_a_star()) <= starting_stars

pub fn Entry.score(self) -> Int { @cookies.sum(cookie => cookie.points()) }

pub fn Entry.stars(self) -> Int {
  starting_stars - @cookies.count(cookie => cookie.costs_a_star())
}

pub fn Entry.is_finished(self) -> Bool { @stars() == 0 or @cookies.size == menu.size }

pub fn Entry.is_solved(self, course: Size) -> Bool {
  @mastered.has(course) or @cookies[course].solves(menu[course].passersby)
}

pub fn Entry.solved_count(self) -> Int {
  var count = 0
  for course in 0..@cookies.size {
    if @is_solved(course) { count += 1 }
  }

  count
}

// Either may be the more recent, since another game can practice an evening that's still going on.
fn Entry.catch_up(edit self, news: Entry) {
  if news.cookies.first_items(@cookies.size) == @cookies { @cookies = news.cookies }
  for course in news.mastered { @mastered.push_unique(course) }
}

// The oldest evening is first.
pub type Book { pub readonly entries: List<Entry> = [] }

pub Book is Bytes { is_saved = true }

pub fn Book.new() -> Book { Book {} }

pub fn Book.find(self, sitting: Sitting) -> Int? {
  @entries.find_last_where(entry => entry.sitting == sitting)
}

pub fn Book.entry(self, sitting: Sitting) -> Entry? { @entries[try @find(sitting)] }

// Adds an evening, or else whatever is new about it. Nothing that's in the book is taken back.
pub fn Book.put(edit self, news: Entry) {
  if @find(news.sitting) is some(at) { return @entries[at].catch_up(news) }
  was_played = @entries.any(entry => entry.sitting.seed == news.sitting.seed)
  @entries.push(Entry { ..news, is_replay: news.is_replay or was_played })
}

pub fn Book.best(self, leaving_out: Sitting? = none) -> Int? {
  var best: Int? = none
  for entry in @entries {
    if entry.is_replay or not entry.is_finished() or entry.sitting == leaving_out { continue }
    best = max(best else entry.score(), entry.score())
  }

  best
}

// The first short seed from `start` on that isn't in the book, going round to 0 after the last.
pub fn Book.fresh_seed(self, start: ShortSeed) -> ShortSeed? {
  played = Set.of(@entries.map(entry => entry.sitting.seed))
  for step in 0..short_seeds {
    seed = (start + step) % short_seeds
    if not played.has(seed) { return seed }
  }

  none
}
