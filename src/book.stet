// The book of evenings: what it keeps of each, and how news of one goes in.
import bytes { Bytes }
import time { Date }
import ./cookie { Cookie }
import ./party { menu }
import ./tally { starting_stars }

// A seed that the game chooses is below this, so that it's short enough to pass on.
pub const short_seeds = 1_000_000

pub type ShortSeed = Int where 0 <= it < short_seeds

// Tells an evening from all others. `run` is different each time that the program starts, and one
// run never plays a seed twice.
pub data Sitting { run: Text, seed: Int }

// An evening. Its tables aren't kept, since the seed deals them again.
pub data Entry {
  sitting: Sitting,
  date: Date,
  is_replay: Bool = false,
  // One for each table that was served, in the order of the menu.
  cookies: List<Cookie> = [],
  // The positions of the tables that have been solved in practice.
  solved_in_practice: List<Int> = [],
  // A struck evening isn't listed. It's kept so that no other game can put it back, and so that its
  // seed still makes a replay.
  is_struck: Bool = false,
}
  where cookies.size <= menu.size
    and cookies.count(cookie => cookie.costs_a_star()) <= starting_stars

// Books have this field under its first name.
pub Entry is Bytes { solved_in_practice as "mastered" }

pub fn Entry.score(self) -> Int { tally.score(@cookies) }

pub fn Entry.stars(self) -> Int { tally.stars(@cookies) }

pub fn Entry.is_finished(self) -> Bool { tally.is_finished(@cookies) }

pub fn Entry.is_solved(self, course: Size) -> Bool {
  @solved_in_practice.has(course) or @cookies[course].solves(menu[course].passersby)
}

pub fn Entry.solved_count(self) -> Int {
  var count = 0
  for course in 0..@cookies.size {
    if @is_solved(course) { count += 1 }
  }

  count
}

// Whether this is the same evening as `earlier`, with nothing taken back.
pub spec fn Entry.keeps(self, earlier: Entry) -> Bool {
  @sitting == earlier.sitting
    and @date == earlier.date
    and @is_replay == earlier.is_replay
    and (@is_struck or not earlier.is_struck)
    and @cookies.size >= earlier.cookies.size
    and @cookies[..earlier.cookies.size] == earlier.cookies
    and every course in earlier.solved_in_practice { @solved_in_practice.has(course) }
}

// Whether it can set the best score.
spec fn Entry.counts(self) -> Bool {
  not @is_replay
    and not @is_struck
    and (@cookies.size == 8 or @cookies.count(cookie => cookie.costs_a_star()) == 3)
}

// Either may be the more recent, since another game can practice an evening that's still going on.
fn Entry.catch_up(edit self, news: Entry) {
  claim @keeps(old self)
  claim @cookies == old @cookies or @cookies == news.cookies
  claim if news.keeps(old self) { @cookies == news.cookies }
  claim if news.solved_in_practice == old @solved_in_practice {
    @solved_in_practice == old @solved_in_practice
  }

  claim @is_struck == (old @is_struck or news.is_struck)

  if news.cookies.first_items(@cookies.size) == @cookies { @cookies = news.cookies }
  for course in news.solved_in_practice { @solved_in_practice.push_unique(course) }
  if news.is_struck { @is_struck = true }
}

// The oldest evening is first.
pub type Book { pub readonly entries: List<Entry> = [] }

pub Book is Bytes { is_saved = true }

pub fn Book.new() -> Book { Book {} }

// Whether every evening of `earlier` is still in its place, with nothing taken back.
pub spec fn Book.keeps(self, earlier: Book) -> Bool {
  @entries.size >= earlier.entries.size
    and every at in 0..earlier.entries.size { @entries[at].keeps(earlier.entries[at]) }
}

// Whether the two have the same evenings and cookies, and so the same scores, stars and best.
pub spec fn Book.scores_as(self, other: Book) -> Bool {
  @entries.size == other.entries.size and every at in 0..@entries.size {
    @entries[at]
      == Entry { ..other.entries[at], solved_in_practice: @entries[at].solved_in_practice }
  }
}

// Whether this is `earlier` with that one evening struck, and nothing else changed.
pub spec fn Book.strikes(self, sitting: Sitting, earlier: Book) -> Bool {
  earlier.find(sitting) is some(place)
    and @entries.size == earlier.entries.size
    and @entries[place] == Entry { ..earlier.entries[place], is_struck: true }
    and every at in 0..@entries.size { at == place or @entries[at] == earlier.entries[at] }
}

// Whether the evenings that are struck are just those that were in `earlier`.
pub spec fn Book.strikes_as(self, earlier: Book) -> Bool {
  @entries.size >= earlier.entries.size and every at in 0..@entries.size {
    @entries[at].is_struck == (at < earlier.entries.size and earlier.entries[at].is_struck)
  }
}

pub fn Book.find(self, sitting: Sitting) -> Int? {
  @entries.find_last_where(entry => entry.sitting == sitting)
}

pub fn Book.entry(self, sitting: Sitting) -> Entry? { @entries[try @find(sitting)] }

// The evening, if it's in the book and isn't struck.
pub fn Book.listed(self, sitting: Sitting) -> Entry? {
  entry = try @entry(sitting)
  if entry.is_struck { none } else { entry }
}

pub fn Book.struck_count(self) -> Int { @entries.count(entry => entry.is_struck) }

// Adds an evening, or else whatever is new about it. Nothing that's in the book is taken back.
pub fn Book.put(edit self, news: Entry) {
  claim @keeps(old self)

  // The news is in the book afterwards.
  claim @entry(news.sitting) is some(kept)
    and (every course in news.solved_in_practice { kept.solved_in_practice.has(course) })
    and kept.is_struck
      == (news.is_struck or (old self).entry(news.sitting) is some(earlier) and earlier.is_struck)
    and if (old self).entry(news.sitting) is some(was) and news.keeps(was) {
      kept.cookies == news.cookies
    }

  // No other evening changes.
  claim every at, entry in old @entries {
    if entry.sitting != news.sitting { @entries[at] == entry }
  }

  // A new evening goes in whole, and is a replay if its seed is there already.
  claim if (old @entries).any(entry => entry.sitting == news.sitting) {
    @entries.size == old @entries.size
  } else {
    @entries.size == old @entries.size + 1
      and @entries.last() is some(added)
      and added == Entry { ..news, is_replay: added.is_replay }
      and added.is_replay
        == (news.is_replay or any entry in old @entries { entry.sitting.seed == news.sitting.seed })
  }

  if @find(news.sitting) is some(at) { return @entries[at].catch_up(news) }
  was_played = @entries.any(entry => entry.sitting.seed == news.sitting.seed)
  @entries.push(Entry { ..news, is_replay: news.is_replay or was_played })
}

pub fn Book.best(self, leaving_out: Sitting? = none) -> Int? {
  claim (result is not none)
    == any entry in @entries { entry.counts() and entry.sitting != leaving_out }
  claim if result is some(score) {
    any entry in @entries {
      entry.counts() and entry.sitting != leaving_out and entry.score() == score
    }
  }

  claim every entry in @entries {
    if entry.counts() and entry.sitting != leaving_out {
      result is some(score) and entry.score() <= score
    }
  }

  var best: Int? = none
  for entry in @entries {
    if entry.is_replay or entry.is_struck or not entry.is_finished() { continue }
    if entry.sitting == leaving_out { continue }
    best = max(best else entry.score(), entry.score())
  }

  best
}

// The first short seed from `start` on that isn't in the book, going round to 0 after the last.
pub fn Book.fresh_seed(self, start: ShortSeed) -> ShortSeed? {
  claim if result is some(seed) {
    every entry in @entries { entry.sitting.seed != seed }
  }

  played = Set.of(@entries.map(entry => entry.sitting.seed))
  for step in 0..short_seeds {
    seed = (start + step) % short_seeds
    if not played.has(seed) { return seed }
  }

  none
}
