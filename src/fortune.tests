import ./samples { every_week_of, week_of, will, will_never }
import ./week { Events }

fn true_on(day: Day) -> Verdict { Verdict { is_true: true, day } }
fn false_on(day: Day) -> Verdict { Verdict { is_true: false, day } }

const will_sing = Prediction { omen: :sing }
const will_never_burn = Prediction { is_never: true, omen: :burn }

test "a plain prediction is settled by its event, or else by the end of the week" {
  expect will_sing.judge(week_of("lose, , meet sing, sing")) == true_on(2)
  expect will_sing.judge(week_of("lose")) == false_on(6)
  expect will_never_burn.judge(week_of(", burn")) == false_on(1)
  expect will_never_burn.judge(Week.quiet()) == true_on(6)
}

test "before means an earlier day, and needs both events" {
  fortune = will(:lose, :before, :meet)
  expect fortune.judge(week_of("lose, , meet")) == true_on(2)
  expect fortune.judge(week_of("meet, lose, , , , , meet")) == true_on(6)
  expect fortune.judge(week_of(each("lose meet", "meet, lose", "lose", "meet", ""))) == false_on(6)
}

test "never before is broken by one pair in that order" {
  fortune = will_never(:lose, :before, :meet)
  expect fortune.judge(week_of("meet, lose, meet")) == false_on(2)
  expect fortune.judge(week_of(each("lose meet", "meet, lose", "lose", ""))) == true_on(6)
}

test "after means a later day, and when means the same one" {
  expect will(:lose, :after, :meet).judge(week_of("meet, lose")) == true_on(1)
  expect will(:lose, :after, :meet).judge(week_of("lose, meet lose")) == false_on(6)
  expect will(:lose, :when, :meet).judge(week_of("lose, meet lose")) == true_on(1)
  expect will(:lose, :when, :meet).judge(week_of("lose, meet")) == false_on(6)
}

test "never until forbids the days before the awaited event, or the whole week" {
  fortune = will_never(:sing, :until, :kiss)
  expect fortune.judge(week_of(", kiss, sing")) == true_on(1)
  expect fortune.judge(week_of("sing kiss")) == true_on(0)
  expect fortune.judge(week_of("")) == true_on(6)
  expect fortune.judge(week_of(each(", sing, kiss", ", sing"))) == false_on(1)
}

test "until needs every day from Monday up to the awaited event" {
  fortune = will(:sing, :until, :kiss)
  expect fortune.judge(week_of("sing, sing, kiss")) == true_on(2)
  expect fortune.judge(week_of("sing, sing, sing, sing, sing, sing, sing")) == true_on(6)
  expect fortune.judge(week_of("sing, , kiss")) == false_on(1)
  expect fortune.judge(week_of("sing kiss")) == false_on(0)
}

test "something before itself has to happen twice" {
  expect will(:sing, :before, :sing).fits(week_of("sing, , sing"))
  expect not will(:sing, :before, :sing).fits(week_of("sing"))
}

test "and comes true with its later half, and fails with its first false one" {
  fortune = Fortune { first: will_sing, second: will_never_burn }
  expect fortune.judge(week_of("sing")) == true_on(6)
  expect fortune.judge(week_of("sing, , burn")) == false_on(2)
  expect fortune.judge(week_of(", burn")) == false_on(1)
  expect fortune.judge(week_of("")) == false_on(6)
}

test "nothing after a verdict's day can change it" (fortune: Fortune, week: Week, other: Week) {
  verdict = fortune.judge(week)
  var changed = week
  for day in verdict.day + 1..days_in_week { changed.days[day] = other.days[day] }
  expect fortune.judge(changed) == verdict
}

// Whether the prediction turns out the same, whichever kind of day fills the rest of the week.
fn is_decided(prediction: Prediction, week: Week, today: Int) -> Bool {
  kinds_of_day: [Events; 4] = [[], [:sing], [:kiss], [:sing, :kiss]]
  kinds_of_day.all(events => {
    var changed = week
    for day in today + 1..days_in_week { changed.days[day] = events }
    prediction.judge(changed).is_true == prediction.judge(week).is_true
  })
}

test "each form is settled on the first day that decides it, in every week of its two omens" {
  link = each(none, Link.before, Link.after, Link.when, Link.until)
  timing = link.map(word => Timing { link: word, omen: :kiss })
  prediction = Prediction { is_never: each(false, true), omen: :sing, timing }
  for week in every_week_of(:sing, :kiss) {
    verdict = prediction.judge(week)
    if link != :until and verdict.is_true == prediction.is_never {
      expect verdict.day == last_day  // What doesn't happen is given the whole week.
    } else {
      expect is_decided(prediction, week, verdict.day)
      expect verdict.day == 0 or not is_decided(prediction, week, verdict.day - 1)
    }
  }
}

test "the order within a day doesn't matter" (fortune: Fortune, week: Week) {
  var flipped = week
  for day in 0..days_in_week { flipped.days[day] = week.days[day].reversed() }
  expect fortune.judge(flipped) == fortune.judge(week)
}
