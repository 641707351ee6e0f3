// Short ways to write weeks and fortunes in tests.
import ./draft { Draft }
import ./fortune { Fortune, Link, Prediction, Timing }
import ./week { Omen, Week }

// Reads days such as "lose, , meet sing". The rest of the week is quiet.
pub fn week_of(days: Str) -> Week {
  var week = Week.quiet()
  for day, events in days.split(',').list() {
    week.days[day] = events.words().map(word => Omen.from_name(word) else panic("no such omen"))
  }

  week
}

pub fn will(omen: Omen, link: Link, other: Omen) -> Fortune {
  Fortune { first: Prediction { omen, timing: Timing { link, omen: other } } }
}

pub fn will_never(omen: Omen, link: Link, other: Omen) -> Fortune {
  Fortune { first: Prediction { is_never: true, omen, timing: Timing { link, omen: other } } }
}

// A space ends a word, and "<" is Backspace.
pub fn typed(keys: Str) -> Draft {
  var draft = Draft.new()
  for key in keys.chars {
    match key {
      ' ' => draft.end_word()
      '<' => draft.erase()
      else => draft.type_letter(key)
    }
  }

  draft
}
