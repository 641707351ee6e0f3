// Strikes evenings from the list while another game changes the file.
import sim
import system { FakeDisk }
import tasks
import ./book { Entry }
import ./disk { book_on_disk, opened, save, saved_entries, strike }
import ./keys { down, up }
import ./onlooker { last_number }
import ./player { Player }
import ./samples { entry_of, missing, struck, today }

with Fs, Disk, FileInfo, FileControl = FakeDisk.new()

// Another game saves this. Returns the evening as that game then sees it.
fn rival_saves(news: Entry) -> Entry {
  var journal = opened()
  save(edit journal, news)
  expect journal.is_saved()
  journal.book.entry(news.sitting) else panic("it was just recorded")
}

// A game with the file's list open.
fn at_list() -> Player {
  var player = Player.with_file(50)
  expect player.sees("B book")
  player.types("b")
  player
}

// The seed and the score that the question names.
fn Player.question(edit self) -> (Int, Int)? {
  screen = @frame().text()
  line = try screen.lines().first_where(line => line.contains("Strike the"))
  (seed, score) = line.trim().trim_suffix("?").cut_text(", score")
  (last_number(seed), last_number(try score))
}

fn Player.chosen_seed(edit self) -> Int? {
  screen = @frame().text()
  line = try screen.lines().first_where(line => line.starts_with(" >"))
  (try line.words().get(2)).to_int()
}

type Place = Int where 0 <= it < 3

// A rival's `Place` counts back from the newest evening in the file.
type Step = ask | confirm | decline | move(Bool) | begin | serve(Place, Bool) | strike(Place)

fn take_rival_step(step: Step) {
  entries = saved_entries().reversed()
  match step {
    :begin => _ = rival_saves(entry_of("rival", entries.size))
    :serve(at, scores) if entries[at].cookies.size < 8 => {
      cookies = entries[at].cookies + [missing(if scores { 1 } else { 0 })]
      _ = rival_saves(Entry { ..entries[at], cookies })
    }
    :strike(at) => _ = rival_saves(struck(entries[at]))
    else => {}
  }
}

test "whatever another game saves, the question names the file's score, and Y strikes no other" (
  steps: [Step; 24],
) {
  for seed in 0..3 { _ = rival_saves(entry_of("rival", seed)) }
  var striker = at_list()
  for step in steps {
    take_rival_step(step)
    key = match step {
      :ask => "x"
      :confirm => "y"
      :decline => "n"
      :move(is_up) => if is_up { up } else { down }
      else => continue
    }

    // An evening's seed is also its place in the file.
    var entries = saved_entries(), question: (Int, Int)? = none
    (named, chosen) = (striker.question(), striker.chosen_seed())
    if key == (if named is none { "x" } else { "y" }) and chosen is some(seed) {
      if named == (seed, entries[seed].score()) { entries[seed].is_struck = true }
      if not entries[seed].is_struck { question = (seed, entries[seed].score()) }
    }

    striker.types(key)
    expect saved_entries() == entries and striker.question() == question
    expect question is none or striker.chosen_seed() == chosen
  }
}

test "if Y races another game's cookie, the strike comes first or else is asked about again" {
  _ = rival_saves(entry_of("rival", 7))
  scored = entry_of("rival", 7, [missing(3)])
  sim.set_max_delay(5ms)  // After three seconds, a save rightly gives up its wait.
  [was_asked_again, was_struck_first] = simulate(only: [], () => {
    var striker = at_list()
    striker.types("x")
    tasks.map_index(2, at => {
      if at == 1 { return rival_saves(scored).is_struck }
      var game = copy striker.game
      _ = game.press(:key(:char('y')), today)
      game.sync((edit journal) => book_on_disk().sync(edit journal))
      game.question() is not none
    })
  }) else panic("there are two games")

  expect was_asked_again != was_struck_first
  expect saved_entries() == [if was_struck_first { struck(scored) } else { scored }]
}
