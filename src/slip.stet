// Draws the slip of paper, and says what the fortune on it means.
import extra/tui { Frame, Style }
import ./draft { Slip }
import ./fortune { Fortune, Prediction }
import ./palette
import ./week { Omen }

const inner_width = 77
const text_width = inner_width - 2
const text_column = 3

// The second prediction has a line of its own, which begins with this.
const second_line = "and you will"

// Takes four rows, and returns the cursor's column and row.
pub fn draw(edit frame: Frame, top: Int, slip: Slip, border: Style) -> (Int, Int) {
  frame.put(1, top, "╭{"─".repeat(inner_width)}╮", border)
  for row in 1..=2 {
    frame.put(1, top + row, "│{" ".repeat(inner_width)}│", border)
  }

  frame.put(1, top + 3, "╰{"─".repeat(inner_width)}╯", border)

  whole = slip.written + slip.suggested

  // A typo can stand in for the "will", and be too long for the first line.
  break_at = whole.find_bytes(if whole.size <= text_width { second_line } else { "and you" })
  var at = 0
  for word in whole.split(' ') {
    (column, row) = position(at, break_at)
    frame.put(column, top + row, word, palette.faint)
    frame.put(column, top + row, word.first_bytes(max(slip.written.size - at, 0)), style_of(word))
    at += word.size + 1
  }

  (column, row) = position(slip.written.size, break_at)
  (column, top + row)
}

fn position(at: Int, break_at: Int?) -> (Int, Int) {
  if break_at is some(start) and at >= start {
    (text_column + at - start, 2)
  } else {
    (text_column + at, 1)
  }
}

// An omen has the same color here as on the timelines.
pub fn style_of(word: Str) -> Style {
  omen = Omen.from_name(word) else return palette.strong
  Style { color: palette.color_of(omen), bold: true }
}

// Takes two rows.
pub fn draw_meaning(edit frame: Frame, top: Int, fortune: Fortune) {
  frame.put(text_column, top, "True if {meaning(fortune.first)}", palette.faint)
  if fortune.second is some(second) {
    frame.put(text_column, top + 1, "and if {meaning(second)}", palette.faint)
  }
}

fn meaning(prediction: Prediction) -> Text {
  omen = prediction.omen.name
  timing = prediction.timing else {
    return "{omen} is on {if prediction.is_never { "no" } else { "some" }} day"
  }

  other = timing.omen.name
  match (timing.link, prediction.is_never) {
    (:before, false) => "some {omen} is on an earlier day than some {other}"
    (:before, true) => "no {omen} is on an earlier day than any {other}"
    (:after, false) => "some {omen} is on a later day than some {other}"
    (:after, true) => "no {omen} is on a later day than any {other}"
    (:when, false) => "some day has both {omen} and {other}"
    (:when, true) => "no day has both {omen} and {other}"
    (:until, false) =>
      "{omen} is on Monday, {other} isn't, and {omen} goes on daily until a {other}"
    (:until, true) => "no {omen} is earlier than the first {other} (with no {other}, no {omen})"
  }
}
