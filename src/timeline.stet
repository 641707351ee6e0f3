// Draws people's weeks, one to a row.
import extra/tui { Frame, Style }
import ./fortune { Verdict }
import ./palette
import ./party { Person }
import ./week { Day, Events, Omen }

pub const day_names: [Str; 7] = [
  "Monday", "Tuesday", "Wednesday", "Thursday", "Friday", "Saturday", "Sunday",
]

// The mark and the name come first.
const first_column = 9

// A day is a divider and room for two verbs.
const day_width = 10

pub fn draw_heading(edit frame: Frame, row: Int, title: Str) {
  frame.put(1, row, title, palette.strong)
  for day, name in day_names {
    frame.put(first_column + day * day_width + 4, row, name[..3], palette.faint)
  }
}

// The omens in `lit` stand out. A verdict colors the line, from the day that settled it.
pub fn draw(edit frame: Frame, row: Int, person: Person, lit: [Omen], verdict: Verdict?) {
  if verdict is some(known) {
    mark = if known.is_true { "✓" } else { "✗" }
    frame.put(1, row, "{mark} {person.name}", palette.for_truth(known.is_true))
  } else {
    frame.put(3, row, person.name, palette.plain)
  }

  for day, events in person.week.days {
    column = first_column + day * day_width
    (line, style) = line_on(day, verdict)
    frame.put(column, row, "│", palette.faint)
    frame.append(line.repeat(day_width - 1), style)
    frame.append("│", palette.faint)
    draw_events(edit frame, column + 1, row, events, lit, is_judged: verdict is not none)
  }
}

fn line_on(day: Day, verdict: Verdict?) -> (Str, Style) {
  if verdict is some(known) and known.day <= day {
    (if known.is_true { "━" } else { "╍" }, palette.for_truth(known.is_true))
  } else {
    (" ", palette.faint)
  }
}

fn draw_events(
  edit frame: Frame,
  column: Int,
  row: Int,
  events: Events,
  lit: [Omen],
  is_judged: Bool,
) {
  for at, omen in events {
    color = palette.color_of(omen)
    style = if lit.has(omen) {
      Style { color, bold: true, reverse: true }
    } else if is_judged {
      palette.faint
    } else {
      Style { color }
    }

    frame.put(column + if events.size == 1 { 2 } else { 5 * at }, row, omen.name, style)
  }
}
