// A fortune as it's being typed.
//
// A fortune is a row of phrases. Each has a keyword, which may be followed by fillers that are
// always the same, as in "meet" and "a stranger". A word can be cut short, and fillers can be left
// out, so "l b m" is the same as "you will lose something before you meet a stranger".
import extra/tui { Key }
import ./fortune { Fortune, Link, Prediction, Timing }
import ./week { Omen }

const opening = "you will"

// This is longer than any word, and short enough that a typo still fits on the slip.
const max_letters = 12

pub type Phrase = negation | omen(Omen) | link(Link) | conjunction

pub fn Phrase.keyword(self) -> Str {
  match self {
    :negation => "never"
    :omen(omen) => omen.name
    :link(link) => link.name
    :conjunction => "and"
  }
}

// Letters that pick this phrase wherever it can come. A lone "a" may be a filler, as in "meet a
// stranger", and otherwise it's "after" and not "and".
pub fn Phrase.shorthand(self) -> Str {
  @keyword()[..if self is :link(:after) | :conjunction { 2 } else { 1 }]
}

fn Phrase.fillers(self) -> Str {
  match self {
    :negation => ""
    :omen(omen) => omen.object
    :link(_) => "you"
    :conjunction => opening
  }
}

pub fn Phrase.in_full(self) -> Text { "{@keyword()} {@fillers()}".trim() }

pub fn sentence(fortune: Fortune) -> Text { spelled(phrases_in(fortune)).join(" ") }

// Every word of these phrases, from the opening on.
fn spelled(phrases: [Phrase]) -> List<Text> {
  words_of(opening) + phrases.flat_map(phrase => words_of(phrase.in_full()))
}

fn phrases_in(fortune: Fortune) -> List<Phrase> {
  var phrases = phrases_of(fortune.first)
  if fortune.second is some(second) { phrases += [:conjunction] + phrases_of(second) }
  phrases
}

fn phrases_of(prediction: Prediction) -> List<Phrase> {
  var phrases: List<Phrase> = if prediction.is_never { [:negation] } else { [] }
  phrases.push(:omen(prediction.omen))
  if prediction.timing is some(timing) { phrases += [:link(timing.link), :omen(timing.omen)] }
  phrases
}

fn read_fortune(phrases: [Phrase]) -> Fortune? {
  claim if result is some(fortune) { phrases_in(fortune) == phrases }

  at = phrases.find(:conjunction) else return Fortune { first: try read_prediction(phrases) }
  Fortune {
    first: try read_prediction(phrases[..at]),
    second: try read_prediction(phrases[at + 1..]),
  }
}

pub proof fn every_fortune_reads_back(fortune: Fortune) {
  claim read_fortune(phrases_in(fortune)) == fortune
}

fn read_prediction(phrases: [Phrase]) -> Prediction? {
  is_never = phrases.first() == :negation
  match phrases[if is_never { 1 } else { 0 }..] {
    [:omen(omen)] => Prediction { is_never, omen }
    [:omen(omen), :link(link), :omen(other)] => {
      Prediction { is_never, omen, timing: Timing { link, omen: other } }
    }
    else => none
  }
}

// The word that the letters typed so far stand for.
type Guess = filler(Text) | keyword(Phrase)

pub type Draft {
  phrases: List<Phrase> = [],
  // The fillers of the latest phrase, or of the opening, that haven't been typed yet.
  owed: List<Text>,
  // The word that's being typed.
  pub readonly letters: Text = "",
}

pub fn Draft.new() -> Draft { Draft { owed: words_of(opening) } }

pub spec fn Draft.is_blank(self) -> Bool { @phrases.is_empty() and @letters.is_empty() }

fn words_of(text: Str) -> List<Text> { text.words().map(word => Text(word)) }

// The phrases since the "and", if there is one.
fn last_half(phrases: [Phrase]) -> [Phrase] {
  if phrases.find(:conjunction) is some(at) { phrases[at + 1..] } else { phrases }
}

// The phrases that may come after these.
fn followers(phrases: [Phrase]) -> List<Phrase> {
  claim every omen: Omen {
    result.has(:omen(omen)) == (read_prediction(last_half(phrases)) is none)
  }

  claim every link: Link {
    result.has(:link(link))
      == (read_prediction(last_half(phrases)) is some(done) and done.timing is none)
  }

  claim result.has(:negation) == last_half(phrases).is_empty()
  claim result.has(:conjunction) == (read_fortune(phrases) is some(done) and done.second is none)

  omens = Omen.all.map(omen => Phrase.omen(omen))
  half = last_half(phrases)
  if half.is_empty() { return omens + [:negation] }
  prediction = read_prediction(half) else return omens

  var next = List<Phrase>()
  if prediction.timing is none { next += Link.all.map(link => Phrase.link(link)) }
  if not phrases.has(:conjunction) { next.push(:conjunction) }
  next
}

// The phrases that may come after those on the slip, which include the one that's being typed.
pub fn Draft.choices(self) -> List<Phrase> { followers(@with_word_ended().phrases) }

// However much of a fortune is on the slip, its next phrase is one of the choices.
pub proof fn every_fortune_is_offered(draft: Draft, fortune: Fortune, done: Size) {
  require done < phrases_in(fortune).size
  require draft.with_word_ended().phrases == phrases_in(fortune)[..done]
  claim draft.choices().has(phrases_in(fortune)[done])

  first = phrases_of(fortune.first)
  prove not first.has(:conjunction)
  if done > first.size {
    prove draft.with_word_ended().phrases.find(:conjunction) == first.size
  }
}

// A filler comes before a keyword, so that the "a" of "meet a stranger" isn't taken for "after".
fn Draft.guess(self) -> Guess? {
  if @letters.is_empty() { return none }
  if @owed.first_where(word => word.starts_with(@letters)) is some(word) { return :filler(word) }
  :keyword(try followers(@phrases).first_where(phrase => phrase.keyword().starts_with(@letters)))
}

pub fn Draft.has_typo(self) -> Bool { not @letters.is_empty() and @guess() is none }

pub fn Draft.type_letter(edit self, letter: Char) {
  if @letters.size < max_letters { @letters.push_char(letter) }
}

// Completes the word that's being typed. A typo stays where it is, to be corrected.
pub fn Draft.end_word(edit self) {
  match @guess() else return {
    :filler(word) => @owed.remove_range(0, (@owed.find(word) else panic("it's owed")) + 1)
    :keyword(phrase) => {
      @phrases.push(phrase)
      @owed = words_of(phrase.fillers())
    }
  }

  @letters.clear()
}

// Removes a letter of the word that's being typed, or else the whole of the latest phrase.
pub fn Draft.erase(edit self) {
  if @letters.pop() is not none { return }
  _ = @phrases.pop()
  @owed = words_of(if @phrases.last() is some(phrase) { phrase.fillers() } else { opening })
}

pub fn Draft.press(edit self, key: Key) {
  match key {
    :char(' ') | :tab => @end_word()
    :char(letter) if letter is 'a'..='z' | 'A'..='Z' => @type_letter(letter.lower_ascii())
    :backspace => @erase()
    else => {}
  }
}

// What the slip shows. `written` ends at the cursor, and `suggested` is the rest of its phrase.
pub data Slip { written: Text, suggested: Text }

// Whether it shows anything but the opening, which is there before any key is pressed.
pub fn Slip.is_begun(self) -> Bool { (@written + @suggested).trim() != opening }

pub fn Draft.slip(self) -> Slip {
  // The slip spells out the fortune that would be served, with perhaps a space before the cursor.
  claim if @fortune() is some(fortune) {
    result.written + result.suggested == sentence(fortune)
      or result.written + result.suggested == sentence(fortune) + " "
  }

  ended = @with_word_ended()
  words = spelled(ended.phrases)
  whole = words.join(" ")
  var done = words[..words.size - ended.owed.size].join(" ")
  if @guess() is none {
    if not done.is_empty() { done.add(" ") }
    if @has_typo() { return Slip { written: done + @letters, suggested: "" } }
    if ended.owed.is_empty() { return Slip { written: whole + " ", suggested: "" } }
    return Slip { written: whole[..done.size], suggested: whole[done.size..] }
  }

  word = words[words.size - ended.owed.size - 1]
  cursor = done.size - word.size + @letters.size
  Slip { written: whole[..cursor], suggested: whole[cursor..] }
}

fn Draft.with_word_ended(self) -> Draft {
  var ended = self
  ended.end_word()
  ended
}

// The fortune on the slip, with its suggested words, or none if that isn't a whole fortune.
pub fn Draft.fortune(self) -> Fortune? {
  if @has_typo() { return none }
  read_fortune(@with_word_ended().phrases)
}

// The omens on the slip.
pub fn Draft.omens(self) -> List<Omen> {
  @with_word_ended().phrases.filter_map(phrase => if phrase is :omen(omen) { omen } else { none })
}
