import ./samples { week_of, will }
import ./week { Week }

fn drawn(week: Week, lit: [Omen], reading: Reading?) -> Frame {
  var frame = Frame.new((80, 1))
  draw(edit frame, 0, Person { name: "Quinn", week }, lit, reading)
  frame
}

fn text_where(frame: Frame, is_wanted: fn(Style) -> Bool) -> List<Text> {
  frame.runs()[0].filter(run => is_wanted(run.style)).map(run => run.text)
}

test "a day has room for two events" {
  expect drawn(week_of("lose, , meet sing, , , , kiss burn"), [], none).text().trim_end()
    == "   Quinn │  lose   │         │meet sing│         │         │         │kiss burn│"
}

test "each day's name is over its own events" {
  var frame = Frame.new((80, 2))
  draw_heading(edit frame, 0, "Diners")
  draw(edit frame, 1, Person { name: "Bo", week: week_of("lose, , , , , , burn") }, [], none)
  expect frame.text().lines().map(line => Text(line.trim_end())) == [
    " Diners      Mon       Tue       Wed       Thu       Fri       Sat       Sun",
    "   Bo    │  lose   │         │         │         │         │         │  burn   │",
  ]
}

test "a verdict marks the name, and colors the line from its day on" {
  week = week_of("lose, , , , , meet")
  fulfilled = drawn(week, [], Reading { fortune: will(:lose, :before, :meet), days: 7 })
  expect fulfilled.text().trim_end()
    == " ✓ Quinn │──lose───│─────────│─────────│─────────│─────────│━━meet━━━│━━━━━━━━━│"
  expect text_where(fulfilled, style => style.color == :red).is_empty()

  broken = drawn(week, [], Reading { fortune: will(:meet, :before, :lose), days: 7 })
  expect text_where(broken, style => style.color == :red) == ["✗ Quinn", "╍╍╍╍╍╍╍╍╍"]
}

test "a verdict stays hidden until its day has played out" {
  reading = Reading { fortune: will(:lose, :before, :meet), days: 2 }
  expect drawn(week_of("lose, , meet"), [], reading).text().trim_end()
    == "   Quinn │──lose───│─────────│  meet   │         │         │         │         │"
}

test "the omens of the fortune stand out" {
  frame = drawn(week_of("lose, sing meet, lose"), [:lose, :meet], none)
  expect text_where(frame, style => style.reverse) == ["lose", "meet", "lose"]
}

test "a timeline shows all of a week's events, each on its day" (week: Week, reading: Reading?) {
  cells = drawn(week, [], reading).text().split_text("│").list()
  for day, events in week.days {
    shown = cells[day + 1].replace("─", " ").replace("━", " ").replace("╍", " ")
    expect shown.words().list().join(" ") == events.map(omen => omen.name).join(" ")
  }
}
