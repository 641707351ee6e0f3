// Short ways to write weeks and fortunes in tests.
import codec
import time { Date }
import ./book { Book, Entry, Sitting }
import ./cookie { Cookie, Earnings }
import ./draft { Draft }
import ./fortune { Fortune, Link, Prediction, Timing }
import ./week { Events, Omen, Week }

// Reads days such as "lose, , meet sing". The rest of the week is quiet.
pub fn week_of(days: Str) -> Week {
  var week = Week.quiet()
  for day, events in days.split(',').list() {
    week.days[day] = events.words().map(word => Omen.from_name(word) else panic("no such omen"))
  }

  week
}

pub fn will(omen: Omen, link: Link, other: Omen) -> Fortune {
  Fortune { first: Prediction { omen, timing: Timing { link, omen: other } } }
}

pub fn will_never(omen: Omen, link: Link, other: Omen) -> Fortune {
  Fortune { first: Prediction { is_never: true, omen, timing: Timing { link, omen: other } } }
}

pub const today = Date { year: 2027, month: 1, day: 8 }

// A true fortune that missed this many passersby, with no time left.
pub fn missing(missed: u8) -> Cookie {
  :right(will(:sing, :before, :kiss), Earnings { missed, time_bonus: 0 })
}

pub fn entry_of(run: Str, seed: Int, cookies: [Cookie] = []) -> Entry {
  Entry { sitting: Sitting { run, seed }, date: today, cookies }
}

// An evening that ended after one true fortune, with 100 points for each passerby that it missed.
pub fn finished(run: Str, seed: Int, missed: u8) -> Entry {
  entry_of(run, seed, [missing(missed), :empty, :empty, :empty])
}

pub fn struck(entry: Entry) -> Entry { Entry { ..entry, is_struck: true } }

pub fn book_of(entries: [Entry]) -> Book {
  var book = Book.new()
  for entry in entries { book.put(entry) }
  book
}

const old_book_hex = [
  "466f7274756e6573205468617420436f6d6520547275653a206120626f6f6b206f66206576656e696e67730a8a3b",
  "52c781abeda2052b08430e6f298f62778c195a51820764e9ec582430613536333466322d316439622d343530382d",
  "383066662d3130346535336464343061610765c2065582257fc090e083c408241f18b400c0aa38e082842717b318",
  "5a01c2065582257fc090e083c408241f18b400c04c8982b20b241fc07bc7c0aa3882842717b3185a03c153c98225",
  "7fc09083c408241f18b401c0cc75e083c408241f18b400c0cc75e0c153c982257fc09083c408241f18b401c0cc75",
  "e083c408241f18b400c0cc75e0c153c982257fc09083c408241f18b401c0cc75e083c408241f18b400c0cc75e041",
  "0000195a51820764e9ec582463313533383133312d656338622d346434392d613535332d32646539336466393034",
  "64340761c2065582257fc090e083c408241f18b400c0844b82b20b241fc07bc7c04c8982842717b3185a034001",
]

// The game saved this before evenings could be struck. Seed 7 was played for 580 points, its first
// table was solved in practice, and a replay was left after one cookie.
pub fn old_book() -> List<u8> {
  codec.from_hex(old_book_hex.join("")) else panic("it isn't hex")
}

// A space ends a word, and "<" is Backspace.
pub fn typed(keys: Str) -> Draft {
  var draft = Draft.new()
  for key in keys.chars {
    match key {
      ' ' => draft.end_word()
      '<' => draft.erase()
      else => draft.type_letter(key)
    }
  }

  draft
}

// Random keys seldom get far into a fortune, so tests stop at every point of these.
pub const keys_with_every_word: [Str; 4] = [
  "you will never lose something before you meet a stranger and you will find a coin ",
  "you will sing in public and you will never hear a secret after you ride a train ",
  "you will kiss someone when you burn the rice ",
  "f u h an n r b k ",
]

const omen_words: [(Str, Omen); 8] = [
  ("lose something", :lose),
  ("meet a stranger", :meet),
  ("find a coin", :find),
  ("sing in public", :sing),
  ("hear a secret", :hear),
  ("ride a train", :ride),
  ("kiss someone", :kiss),
  ("burn the rice", :burn),
]

const link_words: [(Str, Link); 4] = [
  (" before you ", :before),
  (" after you ", :after),
  (" when you ", :when),
  (" until you ", :until),
]

// Reads a whole sentence as a player would. This checks the draft, so it shares no code with it.
pub fn read_aloud(sentence: Str) -> Fortune? {
  (first, second) = (try sentence.trim().strip_prefix("you will ")).cut_text(" and you will ")
  rest = second else return Fortune { first: try read_half(first) }
  Fortune { first: try read_half(first), second: try read_half(rest) }
}

fn read_half(words: Str) -> Prediction? {
  is_never = words.starts_with("never ")
  rest = words.trim_prefix("never ")
  for (joint, link) in link_words {
    if rest.cut_text(joint) is (one, some(other)) {
      timing = Timing { link, omen: try read_omen(other) }
      return Prediction { is_never, omen: try read_omen(one), timing }
    }
  }

  Prediction { is_never, omen: try read_omen(rest) }
}

fn read_omen(words: Str) -> Omen? { (try omen_words.first_where(pair => pair.0 == words)).1 }

// The words of a sentence that say which fortune it is.
pub fn main_words(sentence: Str) -> List<Text> {
  sentence.words()
    .filter(word => {
      word is "never" | "and"
        or Omen.from_name(word) is not none
        or Link.from_name(word) is not none
    })
    .map(word => Text(word))
}

pub fn every_prediction() -> List<Prediction> {
  var timings: List<Timing?> = [none]
  for link in Link.all {
    for omen in Omen.all { timings.push(Timing { link, omen }) }
  }

  var predictions = List<Prediction>()
  for timing in timings {
    for omen in Omen.all {
      for is_never in [false, true] { predictions.push(Prediction { is_never, omen, timing }) }
    }
  }

  predictions
}

pub fn every_week_of(one: Omen, other: Omen) -> List<Week> {
  kinds_of_day: [Events; 4] = [[], [one], [other], [one, other]]
  List.filled_by(Int(4).pow(7), number => {
    var week = Week.quiet()
    for day in 0..7 { week.days[day] = kinds_of_day[number / Int(4).pow(day) % 4] }
    week
  })
}
