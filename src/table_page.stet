// The page that the game is played on: the clock, everyone's weeks and the slip.
import extra/tui { Frame }
import ./app { App }
import ./cookie { Cookie, points_per_passerby }
import ./draft { Draft, Slip, sentence }
import ./evening { Evening, ticks_to_harden }
import ./feedback { Feedback }
import ./fortune { Fortune }
import ./page_parts { keys_row, stars }
import ./palette
import ./party { Party, Person, menu }
import ./practice { Practice }
import ./slip
import ./timeline { Reading }
import ./week { Omen }

const weeks_top = 2
const slip_top = 15
const meaning_top = 19
const advice_row = 22

const clock_width = 57
const hurry_seconds = 15

type Mode = evening | practice

table writing_keys(mode: Mode) -> Str {
  :evening  => "Space finish word   Enter serve   Backspace erase   Ctrl-U clear   Esc pause"
  :practice => "Space end word  Enter serve  Backspace erase  Ctrl-U clear  ? rules  Esc back"
}

const practice_keys = "? rules   Esc back"

fn verdict_keys(mode: Mode, other_fortune: Str) -> Text {
  match mode {
    :evening => "Enter go on   Tab see {other_fortune}"
    :practice => "Enter edit   Tab see {other_fortune}   {practice_keys}"
  }
}

pub fn draw(edit frame: Frame, app: App) {
  evening = app.evening
  draw_header(edit frame, app)
  draw_clock(edit frame, evening)
  draw_table(edit frame, :evening, evening.party, evening.draft, evening.served(), app.feedback)
}

pub fn draw_practice(edit frame: Frame, practice: Practice) {
  draw_name_and_course(edit frame, practice.course)
  frame.put(71, 0, "Practice", palette.strong)
  draw_table(
    edit frame,
    :practice,
    practice.party,
    practice.draft,
    practice.served,
    practice.feedback,
  )
}

// Draws all that's below the clock.
fn draw_table(
  edit frame: Frame,
  mode: Mode,
  party: Party,
  draft: Draft,
  served: Cookie?,
  feedback: Feedback,
) {
  cookie = served else return draw_writing(edit frame, mode, party, draft, feedback.was_refused)
  shown = if feedback.shows_house { party.house_fortune } else { cookie.fortune() }
  if shown is some(fortune) {
    draw_judged(edit frame, party, Reading { fortune, days: feedback.days_revealed() })
  } else {
    draw_unjudged(edit frame, party, draft.slip())
  }

  if not feedback.is_revealed() {
    draw_reveal(edit frame, mode, cookie, feedback.days_revealed())
  } else if feedback.shows_house {
    draw_house_caption(edit frame, mode)
  } else {
    draw_verdict(edit frame, mode, cookie, party, draft)
  }
}

fn draw_name_and_course(edit frame: Frame, course: Int) {
  frame.put(1, 0, "Fortunes That Come True", palette.gold)
  frame.put(39, 0, "Table {course + 1} of {menu.size}", palette.plain)
}

fn draw_header(edit frame: Frame, app: App) {
  standing = app.standing()
  draw_name_and_course(edit frame, app.evening.course)
  frame.put(58, 0, stars(standing.stars), palette.gold)
  frame.put(68, 0, "Score {"{standing.score}".pad_start(5)}", palette.strong)
}

fn draw_clock(edit frame: Frame, evening: Evening) {
  seconds = evening.seconds_left()
  style = if seconds <= hurry_seconds { palette.bad } else { palette.gold }
  soft = (evening.ticks_left * clock_width).ceil_div(ticks_to_harden)
  frame.put(1, 1, "Cookie is {texture(seconds)}", palette.plain)
  frame.put(18, 1, "█".repeat(soft), style)
  frame.append("░".repeat(clock_width - soft), palette.faint)
  frame.append("{seconds}s".pad_start(4), style)
}

table texture(seconds: Int) -> Str {
  0       => "hard"
  1..=15  => "crisp"
  16..=50 => "firm"
  else    => "soft"
}

// The weeks are centered above the slip, with a gap between the groups.
fn draw_weeks(edit frame: Frame, party: Party, lit: [Omen], reading: Reading?) {
  height = party.diners.size + party.passersby.size + 3
  top = weeks_top + (slip_top - weeks_top - height).ceil_div(2)
  timeline.draw_heading(edit frame, top, "Diners")
  draw_group(edit frame, top + 1, party.diners, lit, reading)

  outside = top + party.diners.size + 2
  timeline.draw_heading(edit frame, outside, "Passersby")
  draw_group(edit frame, outside + 1, party.passersby, lit, reading)
}

fn draw_group(edit frame: Frame, top: Int, people: [Person], lit: [Omen], reading: Reading?) {
  for at, person in people { timeline.draw(edit frame, top + at, person, lit, reading) }
}

fn draw_writing(edit frame: Frame, mode: Mode, party: Party, draft: Draft, was_refused: Bool) {
  draw_weeks(edit frame, party, draft.omens(), none)
  draw_draft(edit frame, draft, was_refused)
  frame.put(1, keys_row, writing_keys(mode), palette.faint)
}

fn draw_draft(edit frame: Frame, draft: Draft, was_refused: Bool) {
  border = if draft.has_typo() or was_refused { palette.bad } else { palette.gold }
  frame.cursor = slip.draw(edit frame, slip_top, draft.slip(), border)
  if draft.fortune() is some(fortune) {
    slip.draw_meaning(edit frame, meaning_top, fortune)
  } else if draft.has_typo() {
    frame.put(
      3,
      meaning_top,
      "\"{draft.letters}\" can't come next. Backspace erases it.",
      palette.bad,
    )
  } else if was_refused {
    frame.put(3, meaning_top, "That fortune isn't finished yet.", palette.bad)
  } else {
    frame.put(
      3,
      meaning_top,
      "Make it true for every diner, and false for passersby.",
      palette.faint,
    )
  }

  frame.put(1, advice_row, "Next word:", palette.plain)
  choices = draft.choices()
  for phrase in choices {
    frame.append("  {phrase.keyword()}", slip.style_of(phrase.keyword()))
    if phrase.shorthand().size > 1 { frame.append(" ({phrase.shorthand()})", palette.gold) }
  }

  if choices.is_empty() {
    frame.append("  none, since the slip is full", palette.faint)
  }
}

// The weeks and the slip, for the player's fortune or the house's.
fn draw_judged(edit frame: Frame, party: Party, reading: Reading) {
  draw_weeks(edit frame, party, reading.fortune.omens(), reading)
  whole = Slip { written: sentence(reading.fortune), suggested: "" }
  _ = slip.draw(edit frame, slip_top, whole, palette.faint)
  slip.draw_meaning(edit frame, meaning_top, reading.fortune)
}

// The weeks and the slip, for an empty cookie.
fn draw_unjudged(edit frame: Frame, party: Party, as_left: Slip) {
  draw_weeks(edit frame, party, [], none)
  kept = if as_left.is_begun() { as_left } else { Slip { written: "", suggested: "" } }
  _ = slip.draw(edit frame, slip_top, kept, palette.faint)
}

fn draw_reveal(edit frame: Frame, mode: Mode, cookie: Cookie, day: Int) {
  news = if cookie is :empty { "Time's up!" } else { "The week goes by… {timeline.day_names[day]}" }
  frame.put(1, advice_row, news, palette.gold)
  if mode is :practice { frame.put(1, keys_row, practice_keys, palette.faint) }
}

fn draw_house_caption(edit frame: Frame, mode: Mode) {
  frame.put(3, slip_top, " The house's fortune ", palette.gold)
  frame.put(1, advice_row, "This one fits every diner, and none of the passersby.", palette.gold)
  frame.put(1, keys_row, verdict_keys(mode, "your cookie"), palette.faint)
}

fn draw_verdict(edit frame: Frame, mode: Mode, cookie: Cookie, party: Party, draft: Draft) {
  news = match mode {
    :evening => outcome(cookie, party, draft.slip())
    :practice => practice_outcome(cookie, party)
  }

  frame.put(1, advice_row, news, palette.for_truth(not cookie.costs_a_star()))
  frame.put(1, keys_row, verdict_keys(mode, "the house's fortune"), palette.faint)
}

fn outcome(cookie: Cookie, party: Party, as_left: Slip) -> Text {
  match cookie {
    :empty if as_left.is_begun() => {
      "The cookie hardened before the fortune was finished. You lose a star."
    }
    :empty => "The cookie hardened with no fortune inside. You lose a star."
    :wrong(fortune) => {
      name = unlucky_diner(fortune, party)
      "Of course {name} gets the cookie, and it doesn't come true. You lose a star."
    }
    :right(_, earnings) if earnings.missed == 0 => {
      "It comes true, but so it does for everyone outside. No points."
    }
    :right(_, earnings) => {
      praise = if earnings.missed == party.passersby.size { "Uncanny!" } else { "It comes true!" }
      missed = "False for {earnings.missed} of {party.passersby.size} passersby"
      sum = "{earnings.missed} × {points_per_passerby} + {earnings.time_bonus} for time"
      "{praise} {missed}: {sum} = {cookie.points()}"
    }
  }
}

fn practice_outcome(cookie: Cookie, party: Party) -> Text {
  match cookie {
    :empty => panic("a cookie doesn't harden in practice")
    :wrong(fortune) => "It doesn't come true for {unlucky_diner(fortune, party)}."
    :right(_, earnings) => {
      praise = if cookie.solves(party.passersby.size) { "Solved!" } else { "It comes true!" }
      "{praise} False for {earnings.missed} of {party.passersby.size} passersby."
    }
  }
}

fn unlucky_diner(fortune: Fortune, party: Party) -> Text {
  party.diners.first_where(diner => not fortune.fits(diner.week))?.name
    else panic("a wrong fortune fails a diner")
}
