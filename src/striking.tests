// Strikes evenings from the list while another game changes the file.
import sim
import system { FakeDisk }
import tasks
import extra/term_ui as ui
import ./book { Entry }
import ./book_file { BookFile }
import ./game { Game }
import ./journal { Journal }
import ./onlooker { last_number }
import ./player { down, up }
import ./samples { entry_of, missing, struck, today }
import ./view

with Fs, Disk, FileInfo, FileControl = FakeDisk.new()

fn file() -> BookFile { BookFile.named("book") }

fn saved_entries() -> List<Entry> { (file().read() else panic("it isn't a book")).entries }

// Another game saves this. Returns the evening as that game then sees it.
fn rival_saves(news: Entry) -> Entry {
  var journal = Journal.new(file().read())
  journal.record(news)
  file().sync(edit journal)
  expect journal.is_saved()
  journal.book.entry(news.sitting) else panic("it was just recorded")
}

data Striker { game: Game, session: ui.Session, screen: Text = "" }

// A game with the list open.
fn Striker.new() -> Striker {
  game = Game.new("now", 50, Journal.new(file().read()))
  var striker = Striker { game, session: ui.Session.new((80, 24)) }
  striker.types("")
  striker.types("b")
  striker
}

fn Striker.types(edit self, keys: Str) {
  @session.send_keys(keys, uses_alt: false)
  frame = @session.render((edit provider) => with ui.View = edit provider {
    view.show(edit @game, today, (edit journal) => file().sync(edit journal))
  })

  @screen = frame.text()
}

// The seed and the score that the question names.
fn Striker.question(self) -> (Int, Int)? {
  line = try @screen.lines().first_where(line => line.contains("Strike the"))
  (seed, score) = line.trim().trim_suffix("?").cut_text(", score")
  (last_number(seed), last_number(try score))
}

fn Striker.chosen_seed(self) -> Int? {
  line = try @screen.lines().first_where(line => line.starts_with(" >"))
  (try line.words().get(2)).to_int()
}

type Place = Int where 0 <= it < 3

// A rival's `Place` counts back from the newest evening in the file.
type Step = ask | confirm | decline | move(Bool) | begin | serve(Place, Bool) | strike(Place)

fn take_rival_step(step: Step) {
  entries = saved_entries().reversed()
  match step {
    :begin => _ = rival_saves(entry_of("rival", entries.size))
    :serve(at, scores) if entries[at].cookies.size < 8 => {
      cookies = entries[at].cookies + [missing(if scores { 1 } else { 0 })]
      _ = rival_saves(Entry { ..entries[at], cookies })
    }
    :strike(at) => _ = rival_saves(struck(entries[at]))
    else => {}
  }
}

test "whatever another game saves, the question names the file's score, and Y strikes no other" (
  steps: [Step; 24],
) {
  for seed in 0..3 { _ = rival_saves(entry_of("rival", seed)) }
  var striker = Striker.new()
  for step in steps {
    take_rival_step(step)
    key = match step {
      :ask => "x"
      :confirm => "y"
      :decline => "n"
      :move(is_up) => if is_up { up } else { down }
      else => continue
    }

    // An evening's seed is also its place in the file.
    var entries = saved_entries(), question: (Int, Int)? = none
    (named, chosen) = (striker.question(), striker.chosen_seed())
    if key == (if named is none { "x" } else { "y" }) and chosen is some(seed) {
      if named == (seed, entries[seed].score()) { entries[seed].is_struck = true }
      if not entries[seed].is_struck { question = (seed, entries[seed].score()) }
    }

    striker.types(key)
    expect saved_entries() == entries and striker.question() == question
    expect question is none or striker.chosen_seed() == chosen
  }
}

test "if Y races another game's cookie, the strike comes first or else is asked about again" {
  _ = rival_saves(entry_of("rival", 7))
  scored = entry_of("rival", 7, [missing(3)])
  sim.set_max_delay(5ms)  // After three seconds, a save rightly gives up its wait.
  [was_asked_again, was_struck_first] = simulate(only: [], () => {
    var striker = Striker.new()
    striker.types("x")
    tasks.map_index(2, at => {
      if at == 1 { return rival_saves(scored).is_struck }
      var game = copy striker.game
      _ = game.press(:key(:char('y')), today)
      game.sync((edit journal) => file().sync(edit journal))
      game.question() is not none
    })
  }) else panic("there are two games")

  expect was_asked_again != was_struck_first
  expect saved_entries() == [if was_struck_first { struck(scored) } else { scored }]
}
