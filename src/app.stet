// The state of the interface, and what each key does to it. There are no ports here.
import extra/tui { Key }
import ./draft { Draft }
import ./evening { Evening }

pub data App {
  evening: Evening,
  // Enter was the last key, and the slip didn't hold a whole fortune.
  was_refused: Bool = false,
}

pub fn App.new(seed: Int) -> App { App { evening: Evening.new(seed) } }

pub fn App.tick(edit self) { @evening.tick() }

pub fn App.press(edit self, key: Key) {
  @was_refused = false
  if @evening.served() is none { @write(key) } else if key is :enter { @evening.next_table() }
}

fn App.write(edit self, key: Key) {
  match key {
    :char(' ') | :tab => @evening.draft.end_word()
    :char(letter) if letter is 'a'..='z' | 'A'..='Z' => {
      @evening.draft.type_letter(letter.lower_ascii())
    }
    :backspace => @evening.draft.erase()
    :enter => {
      @evening.serve()
      @was_refused = @evening.served() is none
    }
    else => {}
  }
}

pub fn App.clear_slip(edit self) {
  @was_refused = false
  if @evening.served() is none { @evening.draft = Draft.new() }
}
