// The evening in play, and the book that it goes into. There are no ports here.
import time { Date }
import extra/tui { Key }
import ./app { App }
import ./book { Entry, Sitting }
import ./journal { Journal, Strike }
import ./practice { Practice }
import ./reader { Reader }

// A key, as the game sees it.
pub type Input =
  | key(Key)  // It was pressed by itself.
  | clear_slip
  | other  // It means nothing to the game, but can still close the rules or the question.

pub type Game {
  // This is different each time that the program starts.
  run: Text,
  pub readonly app: App,
  pub readonly journal: Journal,
  // The book opens over the title page or the bill.
  pub readonly reader: Reader? = none,
  // A practice table is laid over the book.
  pub readonly practice: Practice? = none,
}
  // The book is never open, and no table is practiced, while an evening is under way.
  claim if @reader is not none { @app.page is :title | :bill }
  claim if @practice is not none { @reader is some(reader) and not reader.is_asking() }

  // The question never outlasts its evening.
  claim if @reader is some(reader) and reader.is_asking() {
    reader.question(@journal.book.value) is not none
  }

// Whether no score or star differs, on the bill or in the book.
spec fn Game.scores_as(self, other: Game) -> Bool {
  identical(@app.evening, other.app.evening)
    and @journal.book.value.scores_as(other.journal.book.value)
}

// Whether the same evenings are struck, or about to be.
spec fn Game.strikes_as(self, other: Game) -> Bool {
  @journal.book.value.strikes_as(other.journal.book.value)
    and @journal.agreed_strike() == other.journal.agreed_strike()
}

spec fn ticked(app: App) -> App {
  var next = app
  next.tick()
  next
}

spec fn pressed(app: App, key: Key) -> App {
  var next = app
  next.press(key)
  next
}

pub fn Game.new(run: Str, seed: Int, take journal: Journal) -> Game {
  Game { run, app: App.new(seed), journal }
}

pub fn Game.sitting(self) -> Sitting { Sitting { run: @run, seed: @app.seed } }

// What the book says of this evening, which isn't in it until its first table is shown.
pub fn Game.tonight(self) -> Entry? { @journal.book.entry(@sitting()) }

pub fn Game.previous_best(self) -> Int? { @journal.book.best(leaving_out: @sitting()) }

// The evening that the player is being asked whether to strike.
pub fn Game.question(self) -> Entry? { (try @reader).question(@journal.book.value) }

// The page that's showing.
pub type Screen =
  | title
  | table
  | verdict
  | pause
  | bill
  | evenings(read Reader)  // The book's list, which is also where the question is asked.
  | cookies(read Reader, Entry)
  | practice_table(read Practice)
  | practice_verdict(read Practice)
  | practice_rules

pub fn Game.screen(self) -> Screen {
  if @practice is some(practice) {
    if practice.shows_rules { return :practice_rules }
    return if practice.served is none {
      :practice_table(practice)
    } else {
      :practice_verdict(practice)
    }
  }

  if @reader is some(reader) {
    entry = reader.evening(@journal.book.value) else return :evenings(reader)
    return :cookies(reader, entry)
  }

  match @app.page {
    :title => :title
    :table => if @app.evening.served() is none { :table } else { :verdict }
    :paused => :pause
    :bill => :bill
  }
}

pub table Warning | text: Str {
  not_saved       | "Not saved"
  struck          | "Struck"
}

// What each page has to say if the book won't keep what it shows.
pub fn Game.warnings(self) -> List<Warning> {
  match @screen() {
    :title | :evenings(_) => not_saved_if(@journal.has_unsaved_strike())
    :verdict if @is_tonight_struck() => [:struck]
    :bill if @is_tonight_struck() => [Warning.struck] + not_saved_if(@journal.has_unsaved_strike())
    :verdict | :bill => not_saved_if(not @is_tonight_saved())
    :practice_verdict(_) => not_saved_if(not @journal.is_saved())
    :table | :pause | :cookies(_, _) | :practice_table(_) | :practice_rules => []
  }
}

fn not_saved_if(is_unsaved: Bool) -> List<Warning> {
  if is_unsaved { [:not_saved] } else { [] }
}

fn Game.is_tonight_struck(self) -> Bool { @tonight() is some(entry) and entry.is_struck }

fn Game.is_tonight_saved(self) -> Bool {
  @journal.is_saved() and @tonight() is some(entry) and entry.cookies == @app.evening.cookies
}

pub fn Game.tick(edit self) {
  claim if old @reader is none { identical(@app, ticked(old @app)) }
  claim if old @reader is not none { @scores_as(old self) }
  claim @strikes_as(old self)

  if edit @practice is some(practice) { return practice.tick() }
  served = @app.evening.cookies.size
  @app.tick()
  if @app.evening.cookies.size > served { @record_cookies() }
}

// Lets `sync_journal` bring the journal and the file up to date with each other. That may take an
// evening off the list, whichever game struck it.
pub fn Game.sync(edit self, sync_journal: fn(edit Journal)) {
  sync_journal(edit @journal)
  if edit @reader is some(reader) { reader.close_if_unlisted(@journal.book.value) }
}

// Returns false if the key is left to do what it usually does, as Ctrl-Z suspends the program.
pub fn Game.press(edit self, input: Input, today: Date) -> Bool {
  // The book takes no key from a table or a pause.
  claim if old @app.page is :table | :paused and input is :key(key) {
    identical(@app, pressed(old @app, key))
  }

  // Y agrees to strike the evening and the score that the question named, and no other key agrees
  // to anything. It's the journal that strikes, once it has looked at the file.
  claim @journal.agreed_strike()
    == if (old self).question() is some(named) and input is :key(:char('y' | 'Y')) {
      Strike { sitting: named.sitting, score: named.score() }
    } else {
      (old @journal).agreed_strike()
    }

  claim @journal.book.value.strikes_as(old @journal.book.value)

  // Nothing that's done in the book or in practice changes a score or a star, and nor does a key
  // that means nothing.
  claim if old @reader is not none or input is :other { @scores_as(old self) }

  // Any key but Y ends the question, and none quits or changes the bill.
  claim if (old self).question() is not none {
    (@question() is none or input is :key(:char('y' | 'Y')))
      and @reader is not none
      and @practice is none
      and identical(@app, old @app)
  }

  if @question() is some(named) {
    @answer(named, input)
    return true
  }

  match input {
    :key(key) => @press_key(key, today)
    :clear_slip => @clear_slip()
    :other => if edit @practice is some(practice) { practice.hide_rules() }
  }

  input is not :other
}

// Every key is an answer to the question, and does nothing else.
fn Game.answer(edit self, named: Entry, input: Input) {
  if input is :key(:char('y' | 'Y')) {
    // The question stays open, so that it's asked again if the evening isn't struck.
    @journal.agree_to_strike(named)
  } else if edit @reader is some(reader) {
    reader.close_question()
  }
}

fn Game.press_key(edit self, key: Key, today: Date) {
  if @practice is not none {
    @press_in_practice(key)
  } else if @reader is not none {
    @press_in_book(key)
  } else if @app.page is :title | :bill and key is :char('b' | 'B') {
    @reader = Reader.new()
    @journal.request_sync()
  } else {
    @press_in_evening(key, today)
  }
}

fn Game.press_in_book(edit self, key: Key) {
  require @practice is none

  edit reader = @reader else return
  match key {
    :char('q' | 'Q') => @app.press(key)
    :escape if reader.evening(@journal.book.value) is none => @reader = none
    :enter if reader.evening(@journal.book.value) is some(entry) => {
      if reader.course < entry.cookies.size {
        @practice = Practice.new(entry.sitting, reader.course)
      }
    }
    else => {
      reader.press(key, @journal.book.value)

      // The question has to name the score that's in the file.
      if reader.is_asking() { @journal.request_sync() }
    }
  }
}

fn Game.press_in_practice(edit self, key: Key) {
  edit practice = @practice else return
  if key is :escape and not practice.shows_rules {
    @practice = none
    return
  }

  was_solved = practice.is_solved()
  practice.press(key)
  if practice.is_solved() and not was_solved {
    @journal.record_solved(practice.sitting, practice.course)
  }
}

fn Game.press_in_evening(edit self, key: Key, today: Date) {
  require @reader is none

  (page, served) = (@app.page, @app.evening.cookies.size)
  @app.press(key)
  match (page, @app.page) {
    // allow(slow-guard): there are no cookies to count yet.
    (:title | :bill, :table) => @journal.record(Entry { sitting: @sitting(), date: today })
    (:table, :bill) => @journal.request_sync()
    else => if @app.evening.cookies.size > served { @record_cookies() }
  }
}

fn Game.record_cookies(edit self) {
  entry = @tonight() else panic("an evening is in the book from its first table")

  // allow(slow-guard): it counts at most eight cookies.
  @journal.record(Entry { ..entry, cookies: @app.evening.cookies })
}

fn Game.clear_slip(edit self) {
  if edit @practice is some(practice) { practice.clear_slip() } else { @app.clear_slip() }
}
