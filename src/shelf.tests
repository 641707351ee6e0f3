// A book that --book names, in a folder of its own on a simulated machine.
import io
import server/scenarios { main_host, read_file_bytes }
import ./book { Entry }
import ./book_file
import ./main
import ./running { Running }

pub const shelf_book = "shelf/book"

// The folder is there, and the book is missing.
pub fn with_shelf(scene: fn()) {
  scenarios.run(main.main, autostart: false, () => {
    main_host().run_function(() => io.make_folders("shelf") catch e { panic("{e}") })
    scene()
  })
}

pub fn on_shelf(seed: Int) -> Running { Running("--book {shelf_book} --seed {seed}") }

// The evenings in the file.
pub fn shelved() -> List<Entry> {
  contents = read_file_bytes(shelf_book) else return []
  (book_file.decode(contents) else panic("it isn't a book")).entries
}
