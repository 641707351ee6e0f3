import ./samples { every_prediction, keys_with_every_word, read_aloud, typed, will, will_never }

// The slip, with a bar for the cursor.
fn slip_after(keys: Str) -> Text {
  slip = typed(keys).slip()
  "{slip.written}|{slip.suggested}"
}

fn choices_after(keys: Str) -> Text {
  typed(keys).choices().map(phrase => phrase.keyword()).join(" ")
}

test "a fortune can be typed in full, by its keywords or by its initials" {
  keys = each(
    "you will lose something before you meet a stranger",
    "lose before meet",
    "l b m",
    " will  lo some bef meet stranger ",
  )
  expect typed(keys).fortune() == will(:lose, :before, :meet)
}

test "a is a filler where one is owed, and af and an are always keywords" {
  expect slip_after("m a") == "you will meet a| stranger"
  expect typed("n m af s").fortune() == will_never(:meet, :after, :sing)
  expect slip_after("m an") == "you will meet a stranger an|d you will"
}

test "the slip suggests the rest of the phrase" {
  expect slip_after("") == "|you will"
  expect slip_after("yo") == "yo|u will"
  expect slip_after("l") == "you will l|ose something"
  expect slip_after("l ") == "you will lose |something"
  expect slip_after("l b") == "you will lose something b|efore you"
}

test "a typo stays on the slip, and isn't a fortune until it's corrected" {
  expect slip_after("you will love ") == "you will love|" and typed("love ").has_typo()
  expect typed("sing x").fortune() is none
  expect typed("love <<se b m").fortune() == will(:lose, :before, :meet)
}

test "an unfinished fortune isn't one" {
  expect typed(each("", "you will", "n", "l b", "l an", "l an n", "l an s u")).fortune() is none
}

test "Backspace takes a letter, or else a phrase" {
  expect slip_after("l be<") == "you will lose something b|efore you"
  expect slip_after("l b <") == "you will lose |something"
  expect typed("n l b m <<<<<<") == Draft.new()
}

test "the choices follow the grammar, which allows one and" {
  expect choices_after("") == "lose meet find sing hear ride kiss burn never"
  expect choices_after(each("n ", "l b ")) == "lose meet find sing hear ride kiss burn"
  expect choices_after("l ") == "before after when until and"
  expect choices_after("l b m ") == "and"
  expect choices_after("l an m ") == "before after when until"
  expect choices_after("l an m u s ") == ""
}

test "every prediction can be typed, alone or on either side of an and" {
  other = Prediction { omen: :meet }
  for prediction in every_prediction() {
    for fortune in [
      Fortune { first: prediction },
      Fortune { first: prediction, second: other },
      Fortune { first: other, second: prediction },
    ] {
      expect typed(sentence(fortune)).fortune() == fortune
      expect read_aloud(sentence(fortune)) == fortune
    }
  }
}

test "any fortune reads back from its sentence" (fortune: Fortune) {
  expect typed(sentence(fortune)).fortune() == fortune
}

test "two letters of each keyword are always enough" {
  for prediction in every_prediction() {
    fortune = Fortune { first: prediction, second: prediction }
    keys = phrases_in(fortune).map(phrase => Text(phrase.keyword()[..2])).join(" ")
    expect typed(keys).fortune() == fortune
  }
}

// This holds both ways: a slip that reads as a whole fortune is never refused.
fn expect_slip_is_judged(draft: Draft) {
  slip = draft.slip()
  shown = (slip.written + slip.suggested).trim()
  expect draft.fortune() == read_aloud(shown)
  expect slip.written.ends_with(draft.letters)
  if draft.fortune() is some(fortune) { expect sentence(fortune) == shown }
}

test "whatever is typed, the fortune is the one on the slip" (picks: List<u8>) {
  pieces = [
    "l ", "m", "f ", "s", "h", "r ", "k", "b ", "u ", "w", "a", "af ", "an ", "n ", "y", "x", " ",
    " ", "<", "<",
  ]
  var keys = ""
  for pick in picks.first_items(60) {
    keys.add(pieces[pick % pieces.size])
    expect_slip_is_judged(typed(keys))
  }
}

test "after any key at any point, the fortune is the one on the slip" {
  keys = each(keys_with_every_word)
  for size in 0..=keys.size {
    for key in "abcdefghijklmnopqrstuvwxyz <".chars {
      var draft = typed("{keys[..size]}{key}")
      expect_slip_is_judged(draft)

      // Space only confirms what was suggested.
      suggested = draft.fortune()
      draft.end_word()
      expect_slip_is_judged(draft)
      expect draft.fortune() == suggested
    }
  }
}

test "each omen can be typed by its initial" {
  (key, omen) = each(
    ("l", Omen.lose),
    ("m", Omen.meet),
    ("f", Omen.find),
    ("s", Omen.sing),
    ("h", Omen.hear),
    ("r", Omen.ride),
    ("k", Omen.kiss),
    ("b", Omen.burn),
  )
  expect typed("{key} w {key}").fortune() == will(omen, :when, omen)
}

test "where no filler fits, a is after" {
  expect typed(each("s a k", "sing in public a k")).fortune() == will(:sing, :after, :kiss)
}

test "a word's letters past the twelfth are ignored" {
  expect slip_after("xbcdefghijklmnop") == "xbcdefghijkl|"
}
