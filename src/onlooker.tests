// Judges as someone would who can only read the screen. This checks the game's own judging, so it
// mustn't call that.
import ./samples { week_of }
import ./week { Omen, Week }

// A timeline. `mark` is ✓, ✗ or empty.
pub data Row { mark: Text, name: Text, week: Week }

// What can be read off the table's page.
pub data Sight {
  score: Int,
  stars: Int,
  seconds: Int,
  diners: List<Row>,
  passersby: List<Row>,
  slip: Text,
  conditions: List<Text>,
}

pub fn look_at(screen: Str) -> Sight {
  lines = screen.lines()
  Sight {
    score: last_number(lines[0]),
    stars: lines[0].count("★"),
    seconds: last_number(lines[1].trim().trim_suffix("s")),
    diners: rows_under("Diners", lines),
    passersby: rows_under("Passersby", lines),
    slip: lines[16..18].join(" ").replace("│", "").words().list().join(" "),
    conditions: lines.filter_map(line => {
      Text(try (line.trim().strip_prefix("True if ") else line.trim().strip_prefix("and if ")))
    }),
  }
}

// A practice table has no score, stars or clock to read.
pub fn look_at_practice(screen: Str) -> Sight { look_at("0\n0\n{screen.lines()[2..].join("\n")}") }

// The rows that aren't blank, with one space between their words.
pub fn rows_of(screen: Str) -> List<Text> {
  screen.lines().map(line => line.words().list().join(" ")).filter(row => row != "")
}

// The row that the pointer is on, in the book.
pub fn chosen_row(screen: Str) -> Text {
  [row] =
    rows_of(screen).filter(row => row.starts_with(">")) else panic("there isn't one chosen row")
  row
}

pub fn last_number(line: Str) -> Int {
  line.words().last()?.to_int() else panic("no number ends: {line}")
}

fn rows_under(title: Str, lines: [Str]) -> List<Row> {
  heading = "{title} Mon Tue Wed Thu Fri Sat Sun"
  top = lines.find_where(line => line.words().list().join(" ") == heading) else panic("no {title}")
  var rows = List<Row>()
  for line in lines[top + 1..] {
    bare = line.replace("─", " ").replace("━", " ").replace("╍", " ")
    cells = bare.split_text("│").list()
    if cells.size != 9 { break }
    week = week_of(cells[1..8].join(","))
    rows.push(match cells[0].words().list() {
      [name] => Row { mark: "", name, week }
      [mark, name] => Row { mark, name, week }
      else => panic("no name in: {line}")
    })
  }

  rows
}

pub fn Sight.comes_true_for(self, row: Row) -> Bool {
  @conditions.all(condition => is_met(condition, row.week))
}

pub fn Sight.mark_due(self, row: Row) -> Str {
  if @conditions.is_empty() { "" } else if @comes_true_for(row) { "✓" } else { "✗" }
}

// What README.md promises for serving this slip, or none if that costs a star.
pub fn Sight.reward(self, seconds_left: Int) -> Int? {
  if @conditions.is_empty() or not @diners.all(row => @comes_true_for(row)) { return none }
  missed = @passersby.count(row => not @comes_true_for(row))
  if missed == 0 { 0 } else { 100 * missed + seconds_left }
}

// Takes what follows "True if" at its word.
pub fn is_met(condition: Str, week: Week) -> Bool {
  bare = condition.replace(",", "").replace("(", "").replace(")", "")
  match bare.words().list() {
    [a, "is", "on", "some", "day"] => not days_of(a, week).is_empty()
    [a, "is", "on", "no", "day"] => days_of(a, week).is_empty()
    ["some", a, "is", "on", "an", "earlier", "day", "than", "some", b] =>
      gaps(a, b, week).any(gap => gap > 0)
    ["no", a, "is", "on", "an", "earlier", "day", "than", "any", b] =>
      gaps(a, b, week).all(gap => gap <= 0)
    ["some", a, "is", "on", "a", "later", "day", "than", "some", b] =>
      gaps(a, b, week).any(gap => gap < 0)
    ["no", a, "is", "on", "a", "later", "day", "than", "any", b] =>
      gaps(a, b, week).all(gap => gap >= 0)
    ["some", "day", "has", "both", a, "and", b] => gaps(a, b, week).has(0)
    ["no", "day", "has", "both", a, "and", b] => not gaps(a, b, week).has(0)
    [a, _, _, _, b, ..]
        if bare == "{a} is on Monday {b} isn't and {a} goes on daily until a {b}" => {
      is_daily_until(a, b, week)
    }
    [_, a, _, _, _, _, _, b, ..]
        if bare == "no {a} is earlier than the first {b} with no {b} no {a}" => {
      days_of(a, week).all(day => day >= days_before_first(b, week))
    }
    else => panic("can't make sense of: {condition}")
  }
}

// Takes a line of the rules page at its word, for the fortune that puts its link between a and b.
pub fn follows_rule(rule: Str, a: Str, b: Str, week: Week) -> Bool {
  match rule {
    "on an earlier day: the same day doesn't count" => gaps(a, b, week).any(gap => gap > 0)
    "on a later day" => gaps(a, b, week).any(gap => gap < 0)
    "on the same day" => gaps(a, b, week).has(0)
    "every day before it first happens, which can't be on Monday" => is_daily_until(a, b, week)
    else => panic("can't make sense of: {rule}")
  }
}

// The keys that the rules page teaches for a main word: its initial, unless the page names others.
pub fn keys_by_rules(page: Str, word: Str) -> Text {
  (before, some(_)) = page.cut_text(" for \"{word}\"") else return word[..1]
  before.words().last() else panic("no keys for {word}")
}

// A word on the "Next word" line. Its keys are its initial, unless others follow it in brackets.
pub data Offer { word: Text, keys: Text }

pub fn offers_on(screen: Str) -> List<Offer> {
  advice = screen.lines().filter_map(line => line.trim().strip_prefix("Next word:  ")).first()
    else panic("there's no advice")
  advice.split_text("  ").map(offer => match offer.words().list() {
    [word, keys] => Offer { word, keys: keys.trim_prefix("(").trim_suffix(")") }
    else => Offer { word: offer, keys: offer[..1] }
  })
}

fn is_daily_until(verb: Str, awaited: Str, week: Week) -> Bool {
  end = days_before_first(awaited, week)
  end > 0 and days_of(verb, week).count(day => day < end) == end
}

fn days_of(verb: Str, week: Week) -> List<Int> {
  omen = Omen.from_name(verb) else panic("no such omen: {verb}")
  [0, 1, 2, 3, 4, 5, 6].filter(day => week.days[day].has(omen))
}

fn days_before_first(verb: Str, week: Week) -> Int { days_of(verb, week).first() else 7 }

// The number of days from each `from` to each `to`.
fn gaps(from: Str, to: Str, week: Week) -> List<Int> {
  days_of(from, week).flat_map(start => days_of(to, week).map(end => end - start))
}
