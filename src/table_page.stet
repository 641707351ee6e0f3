// The page that the game is played on: the clock, everyone's weeks and the slip.
import extra/tui { Frame }
import ./app { App }
import ./draft { Draft }
import ./evening { Evening, starting_stars, ticks_to_harden }
import ./fortune { Fortune }
import ./palette
import ./party { Party, Person, menu }
import ./slip
import ./timeline
import ./week { Omen }

const weeks_top = 2
const slip_top = 15
const meaning_top = 19
const advice_row = 22
const keys_row = 23

const clock_width = 57
const hurry_seconds = 15

pub fn draw(edit frame: Frame, app: App) {
  evening = app.evening
  draw_header(edit frame, evening)
  draw_clock(edit frame, evening)
  if evening.served() is some(cookie) {
    draw_weeks(edit frame, evening.party, evening.draft.omens(), cookie.fortune())
    frame.put(1, keys_row, "Enter go on", palette.faint)
  } else {
    draw_weeks(edit frame, evening.party, evening.draft.omens(), none)
    draw_draft(edit frame, evening.draft, app.was_refused)
  }
}

pub fn stars(evening: Evening) -> Text {
  "★".repeat(evening.stars()) + "☆".repeat(starting_stars - evening.stars())
}

fn draw_header(edit frame: Frame, evening: Evening) {
  frame.put(1, 0, "Fortunes That Come True", palette.gold)
  frame.put(39, 0, "Table {evening.course + 1} of {menu.size}", palette.plain)
  frame.put(58, 0, stars(evening), palette.gold)
  frame.put(68, 0, "Score {"{evening.score()}".pad_start(5)}", palette.strong)
}

fn draw_clock(edit frame: Frame, evening: Evening) {
  seconds = evening.seconds_left()
  style = if seconds <= hurry_seconds { palette.bad } else { palette.gold }
  soft = (evening.ticks_left * clock_width).ceil_div(ticks_to_harden)
  frame.put(1, 1, "Cookie is {texture(seconds)}", palette.plain)
  frame.put(18, 1, "█".repeat(soft), style)
  frame.append("░".repeat(clock_width - soft), palette.faint)
  frame.append("{seconds}s".pad_start(4), style)
}

table texture(seconds: Int) -> Str {
  0       => "hard"
  1..=15  => "crisp"
  16..=50 => "firm"
  else    => "soft"
}

// The weeks are centered above the slip, with a gap between the groups.
fn draw_weeks(edit frame: Frame, party: Party, lit: [Omen], judged: Fortune?) {
  height = party.diners.size + party.passersby.size + 3
  top = weeks_top + (slip_top - weeks_top - height).ceil_div(2)
  timeline.draw_heading(edit frame, top, "Diners")
  draw_group(edit frame, top + 1, party.diners, lit, judged)

  outside = top + party.diners.size + 2
  timeline.draw_heading(edit frame, outside, "Passersby")
  draw_group(edit frame, outside + 1, party.passersby, lit, judged)
}

fn draw_group(edit frame: Frame, top: Int, people: [Person], lit: [Omen], judged: Fortune?) {
  for at, person in people {
    verdict = judged.map(fortune => fortune.judge(person.week))
    timeline.draw(edit frame, top + at, person, lit, verdict)
  }
}

fn draw_draft(edit frame: Frame, draft: Draft, was_refused: Bool) {
  border = if draft.has_typo() or was_refused { palette.bad } else { palette.gold }
  frame.cursor = slip.draw(edit frame, slip_top, draft.slip(), border)
  if draft.fortune() is some(fortune) {
    slip.draw_meaning(edit frame, meaning_top, fortune)
  } else if draft.has_typo() {
    frame.put(
      3,
      meaning_top,
      "\"{draft.letters}\" can't come next. Backspace erases it.",
      palette.bad,
    )
  } else if was_refused {
    frame.put(3, meaning_top, "That fortune isn't finished yet.", palette.bad)
  } else {
    frame.put(
      3,
      meaning_top,
      "Make it true for every diner, and false for passersby.",
      palette.faint,
    )
  }

  frame.put(1, advice_row, "Next word:", palette.plain)
  choices = draft.choices()
  for phrase in choices {
    frame.append("  {phrase.keyword()}", slip.style_of(phrase.keyword()))
  }

  if choices.is_empty() {
    frame.append("  none, since the slip is full", palette.faint)
  }

  keys = "Space finish the word   Enter serve   Backspace erase   Ctrl-U clear"
  frame.put(1, keys_row, keys, palette.faint)
}
