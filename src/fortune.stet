// What a fortune can say, and how it turns out in someone's week.
import ./week { Day, Omen, Week, days_in_week, last_day }

pub type Link = before | after | when | until

// The end of a prediction, such as "before you meet a stranger".
pub data Timing { link: Link, omen: Omen }

// "You will", or "you will never", and then an omen.
pub data Prediction { is_never: Bool = false, omen: Omen, timing: Timing? = none }

// One prediction, or two that are joined by "and".
pub data Fortune { first: Prediction, second: Prediction? = none }

// `day` is the day whose events settled the outcome, or else the last day.
pub data Verdict { is_true: Bool, day: Day }

pub fn Fortune.omens(self) -> List<Omen> {
  if @second is some(second) { @first.omens() + second.omens() } else { @first.omens() }
}

fn Prediction.omens(self) -> List<Omen> {
  if @timing is some(timing) { [@omen, timing.omen] } else { [@omen] }
}

// What the words mean. This is only for claims, and `judge` is proved to agree with it.
spec fn is_fulfilled(prediction: Prediction, week: Week) -> Bool {
  omen = prediction.omen
  timing = prediction.timing
    else return prediction.is_never != any day in 0..7 { week.days[day].has(omen) }

  match timing.link {
    :before => prediction.is_never != is_earlier(week, omen, timing.omen)
    :after => prediction.is_never != is_earlier(week, timing.omen, omen)
    :when => prediction.is_never
      != any day in 0..7 { week.days[day].has(omen) and week.days[day].has(timing.omen) }
    :until if prediction.is_never => every day in 0..7 {
      if is_awaited(week, timing.omen, day) { not week.days[day].has(omen) }
    }
    :until => is_awaited(week, timing.omen, 0) and every day in 0..7 {
      if is_awaited(week, timing.omen, day) { week.days[day].has(omen) }
    }
  }
}

spec fn is_earlier(week: Week, first: Omen, second: Omen) -> Bool {
  any late in 0..7 {
    week.days[late].has(second) and any early in 0..late { week.days[early].has(first) }
  }
}

// Whether the omen still hasn't happened by the end of this day.
spec fn is_awaited(week: Week, omen: Omen, today: Int) -> Bool {
  every day in 0..7 {
    if day <= today { not week.days[day].has(omen) }
  }
}

pub spec fn comes_true(fortune: Fortune, week: Week) -> Bool {
  is_fulfilled(fortune.first, week)
    and if fortune.second is some(second) { is_fulfilled(second, week) }
}

fn first_day_with(week: Week, omen: Omen, from: Size = 0) -> Day? {
  for day in from..days_in_week {
    if week.has(omen, day) { return day }
  }

  none
}

// Returns the first day on which `second` happens after an earlier day's `first`.
fn first_day_in_order(week: Week, first: Omen, second: Omen) -> Day? {
  first_day_with(week, second, from: (try first_day_with(week, first)) + 1)
}

fn first_day_with_both(week: Week, one: Omen, other: Omen) -> Day? {
  for day in 0..days_in_week {
    if week.has(one, day) and week.has(other, day) { return day }
  }

  none
}

fn Prediction.judge_until(self, awaited: Omen, week: Week) -> Verdict {
  for day in 0..days_in_week {
    // "You will sing until…" promises some singing, so it can't end on the first day.
    if week.has(awaited, day) { return Verdict { is_true: @is_never or day > 0, day } }
    if week.has(@omen, day) == @is_never { return Verdict { is_true: false, day } }
  }

  Verdict { is_true: true, day: last_day }
}

pub fn Prediction.judge(self, week: Week) -> Verdict {
  claim result.is_true == is_fulfilled(self, week)

  sighting = match @timing {
    none => first_day_with(week, @omen)
    some(timing) => match timing.link {
      :before => first_day_in_order(week, @omen, timing.omen)
      :after => first_day_in_order(week, timing.omen, @omen)
      :when => first_day_with_both(week, @omen, timing.omen)
      :until => return @judge_until(timing.omen, week)
    }
  }

  day = sighting else return Verdict { is_true: @is_never, day: last_day }
  Verdict { is_true: not @is_never, day }
}

pub fn Fortune.judge(self, week: Week) -> Verdict {
  claim result.is_true == comes_true(self, week)

  one = @first.judge(week)
  other = (@second else return one).judge(week)
  match (one.is_true, other.is_true) {
    (true, true) => Verdict { is_true: true, day: max(one.day, other.day) }
    (true, false) => other
    (false, true) => one
    (false, false) => Verdict { is_true: false, day: min(one.day, other.day) }
  }
}

pub fn Fortune.fits(self, week: Week) -> Bool {
  claim result == comes_true(self, week)

  @judge(week).is_true
}

// Two things that share their only day are never one before the other.
pub proof fn the_same_day_is_not_before(week: Week, first: Omen, second: Omen, only: Day) {
  require every day in 0..7 {
    if day != only { not week.has(first, day) and not week.has(second, day) }
  }

  claim not Prediction { omen: first, timing: Timing { link: :before, omen: second } }.judge(
    week
  ).is_true
}

// Nothing is assumed to happen beyond the week that's shown.
pub proof fn before_needs_both_events(week: Week, first: Omen, second: Omen) {
  require Prediction { omen: first, timing: Timing { link: :before, omen: second } }.judge(
    week
  ).is_true
  claim week.days.any(events => events.has(first)) and week.days.any(events => events.has(second))
}

// A timeline never shows its verdict while a later day could still change it.
pub proof fn a_verdict_is_never_early(fortune: Fortune, week: Week, other: Week) {
  require every day in 0..7 {
    if day <= fortune.judge(week).day { other.days[day] == week.days[day] }
  }

  claim comes_true(fortune, other) == comes_true(fortune, week)
}
