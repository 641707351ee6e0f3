// A simulated machine for the real main, the places where it keeps a book, and what can go wrong.
import io
import server/scenarios { main_host, read_file_bytes, set_disk_fault, write_file }
import ./book { Entry }
import ./book_file { saved_entries }
import ./keys { escape }
import ./main
import ./running { Running }

pub const usual_book = "/home/me/.local/share/fortunes/book"

// The shelf is a folder, which a test can take away. --book names this file in it.
pub const shelf_book = "shelf/book"

pub fn on_machine(change: fn() fails io.Error) {
  main_host().run_function(() => change() catch e { panic("{e}") })
}

pub fn entries_in(path: Path) -> List<Entry> { main_host().run_function(() => saved_entries(path)) }

// HOME is set, and has no book yet.
pub fn at_home(scene: fn()) {
  scenarios.run(main.main, autostart: false, settings: ["HOME=/home/me"], scene)
}

// The shelf is there, and the book is missing.
pub fn with_shelf(scene: fn()) {
  scenarios.run(main.main, autostart: false, () => {
    on_machine(() => io.make_folders("shelf"))
    scene()
  })
}

pub fn on_shelf(seed: Int) -> Running { Running("--book {shelf_book} --seed {seed}") }

// A new game, with the book open.
pub fn browsing(arguments: Str = "--book {shelf_book} --seed 50") -> Running {
  game = Running(arguments)
  game.open_book()
  game
}

// Plays seeds 7 and 8, and begins seed 9. Returns seed 7's total, which is the best score.
pub fn make_book_of_three() -> Int {
  game = on_shelf(7)
  (total_7, _) = game.play_two_evenings()
  game.next_table()
  game.press(escape, "The cookie will wait")
  game.quit()
  total_7
}

pub fn take_folder_away() { on_machine(() => io.rename("shelf", "away")) }

pub fn put_folder_back() { on_machine(() => io.rename("away", "shelf")) }

pub fn copy_of_book() -> List<u8> { read_file_bytes(shelf_book) else panic("there's no book") }

// What can keep a game from its book.
pub type Trouble = cut_short | overwritten | denied | folder_away | disk_full

pub fn Trouble.stops_reading(self) -> Bool { self is not :disk_full }

// Puts things right afterwards, and checks that no game has touched the file meanwhile.
pub fn Trouble.during(self, scene: fn()) {
  good = copy_of_book()
  match self {
    :cut_short => write_file(shelf_book, good[..good.size / 2])
    :overwritten => write_file(shelf_book, "hello")
    :denied => main_host().edit_disk(disk => { disk.denied = [shelf_book] })
    :folder_away => take_folder_away()
    :disk_full => set_disk_fault(:full, optional: true)
  }

  left = read_file_bytes(shelf_book)
  scene()
  expect read_file_bytes(shelf_book) == left
  match self {
    :cut_short | :overwritten => write_file(shelf_book, good)
    :denied => main_host().edit_disk(disk => { disk.denied = [] })
    :folder_away => put_folder_back()
    :disk_full => set_disk_fault(:ok)
  }
}
