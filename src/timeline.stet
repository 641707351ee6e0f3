// Draws people's weeks, one to a row.
import extra/tui { Frame, Style }
import ./fortune { Fortune, Verdict }
import ./palette
import ./party { Person }
import ./week { Day, Events, Omen }

pub const day_names: [Str; 7] = [
  "Monday", "Tuesday", "Wednesday", "Thursday", "Friday", "Saturday", "Sunday",
]

// The mark and the name come first.
const first_column = 9

// A day is a divider and room for two verbs.
const day_width = 10

// A fortune that's being tried, and how many days of the week have played out.
pub data Reading { fortune: Fortune, days: Int }

pub fn draw_heading(edit frame: Frame, row: Int, title: Str) {
  frame.put(1, row, title, palette.strong)
  for day, name in day_names {
    frame.put(first_column + day * day_width + 4, row, name[..3], palette.faint)
  }
}

// The omens in `lit` stand out. A reading draws a line through the days that have played out, which
// turns green or red on the day that settles the fortune.
pub fn draw(edit frame: Frame, row: Int, person: Person, lit: [Omen], reading: Reading?) {
  days_past = reading?.days else 0
  verdict = reading.map(tried => tried.fortune.judge(person.week))
  if verdict is some(known) and known.day < days_past {
    mark = if known.is_true { "✓" } else { "✗" }
    frame.put(1, row, "{mark} {person.name}", palette.for_truth(known.is_true))
  } else {
    frame.put(3, row, person.name, palette.plain)
  }

  for day, events in person.week.days {
    column = first_column + day * day_width
    (line, style) = line_on(day, if day < days_past { verdict } else { none })
    frame.put(column, row, "│", palette.faint)
    frame.append(line.repeat(day_width - 1), style)
    frame.append("│", palette.faint)
    draw_events(edit frame, column + 1, row, events, lit, is_judged: reading is not none)
  }
}

fn line_on(day: Day, verdict: Verdict?) -> (Str, Style) {
  known = verdict else return (" ", palette.faint)
  if day < known.day { return ("─", palette.faint) }
  (if known.is_true { "━" } else { "╍" }, palette.for_truth(known.is_true))
}

fn draw_events(
  edit frame: Frame,
  column: Int,
  row: Int,
  events: Events,
  lit: [Omen],
  is_judged: Bool,
) {
  for at, omen in events {
    color = palette.color_of(omen)
    style = if lit.has(omen) {
      Style { color, bold: true, reverse: true }
    } else if is_judged {
      palette.faint
    } else {
      Style { color }
    }

    frame.put(column + if events.size == 1 { 2 } else { 5 * at }, row, omen.name, style)
  }
}
