// Judges as someone would who can only read the screen. This checks the game's own judging, so it
// mustn't call that.
import ./week { Omen, Week }

// Takes what follows "True if" at its word.
pub fn is_met(condition: Str, week: Week) -> Bool {
  bare = condition.replace(",", "").replace("(", "").replace(")", "")
  match bare.words().list() {
    [a, "is", "on", "some", "day"] => not days_of(a, week).is_empty()
    [a, "is", "on", "no", "day"] => days_of(a, week).is_empty()
    ["some", a, "is", "on", "an", "earlier", "day", "than", "some", b] =>
      gaps(a, b, week).any(gap => gap > 0)
    ["no", a, "is", "on", "an", "earlier", "day", "than", "any", b] =>
      gaps(a, b, week).all(gap => gap <= 0)
    ["some", a, "is", "on", "a", "later", "day", "than", "some", b] =>
      gaps(a, b, week).any(gap => gap < 0)
    ["no", a, "is", "on", "a", "later", "day", "than", "any", b] =>
      gaps(a, b, week).all(gap => gap >= 0)
    ["some", "day", "has", "both", a, "and", b] => gaps(a, b, week).has(0)
    ["no", "day", "has", "both", a, "and", b] => not gaps(a, b, week).has(0)
    [a, _, _, _, b, ..]
        if bare == "{a} is on Monday {b} isn't and {a} goes on daily until a {b}" => {
      end = days_before_first(b, week)
      end > 0 and days_of(a, week).count(day => day < end) == end
    }
    [_, a, _, _, _, _, _, b, ..]
        if bare == "no {a} is earlier than the first {b} with no {b} no {a}" => {
      days_of(a, week).all(day => day >= days_before_first(b, week))
    }
    else => panic("can't make sense of: {condition}")
  }
}

fn days_of(verb: Str, week: Week) -> List<Int> {
  omen = Omen.from_name(verb) else panic("no such omen: {verb}")
  [0, 1, 2, 3, 4, 5, 6].filter(day => week.days[day].has(omen))
}

fn days_before_first(verb: Str, week: Week) -> Int { days_of(verb, week).first() else 7 }

// The number of days from each `from` to each `to`.
fn gaps(from: Str, to: Str, week: Week) -> List<Int> {
  days_of(from, week).flat_map(start => days_of(to, week).map(end => end - start))
}
