// Deals the people at a table and outside its window.
//
// A deal starts from a fortune, the house's, and then finds weeks to suit it. Most passersby have a
// diner's events on other days, so it takes a fortune about timing to tell them apart.
import random { Rng }
import ./fortune { Fortune, Link, Prediction, Timing, comes_true }
import ./week { Day, Omen, Week, days_in_week, max_events_a_day }

// As many diners, and as many passersby, as the screen has rows for.
pub const max_group = 5

// After this many weeks that don't suit the house's fortune, the deal starts over with another.
const tries_per_week = 400

const names: List<Text> = [
  "Ada", "Bo", "Cleo", "Dev", "Elsa", "Femi", "Gus", "Hana", "Ivo", "June", "Kofi", "Lena", "Milo",
  "Nell", "Omar", "Pia", "Quinn", "Rosa", "Sven", "Tess", "Uma", "Vik", "Wen", "Xavi", "Yuri",
  "Zoe",
]

pub data Person { name: Text, week: Week }

// How hard a table is.
pub data Recipe {
  diners: GroupSize,
  passersby: GroupSize,
  // How many different omens are in play, and how many events each week has.
  omens: OmenCount,
  events: EventCount,
  // The house's fortune takes one of the first few forms, or two of them if it has an "and".
  forms: FormCount,
  has_and: Bool = false,
}

data Form { link: Link, is_never: Bool = false }

// The forms that a house's prediction can take, from the easiest to spot to the hardest.
const forms = [
  Form { link: :before },
  Form { link: :when },
  Form { link: :until, is_never: true },
  Form { link: :after },
  Form { link: :before, is_never: true },
  Form { link: :until },
  Form { link: :after, is_never: true },
  Form { link: :when, is_never: true },
]

type FormCount = Int where 1 <= it <= forms.size
type GroupSize = Int where 1 <= it <= max_group
type OmenCount = Int where 4 <= it <= 8
type EventCount = Int where 4 <= it <= 9

pub type Party {
  pub readonly diners: List<Person>,
  pub readonly passersby: List<Person>,
  pub readonly house_fortune: Fortune,
}
  // Every table can be won, and even with full marks.
  claim 1 <= @diners.size <= max_group and 1 <= @passersby.size <= max_group
  claim every diner in @diners { comes_true(@house_fortune, diner.week) }
  claim every passerby in @passersby { not comes_true(@house_fortune, passerby.week) }

// This is the only way to make a Party.
pub fn Party.checked(diners: [Person], passersby: [Person], house_fortune: Fortune) -> Party? {
  if not (1 <= diners.size <= max_group and 1 <= passersby.size <= max_group) { return none }
  if not diners.all(diner => house_fortune.fits(diner.week)) { return none }
  if passersby.any(passerby => house_fortune.fits(passerby.week)) { return none }
  Party { diners, passersby, house_fortune }
}

// The tables of an evening, in order.
pub const menu = [
  Recipe { diners: 2, passersby: 3, omens: 4, events: 4, forms: 1 },
  Recipe { diners: 3, passersby: 3, omens: 4, events: 5, forms: 2 },
  Recipe { diners: 3, passersby: 4, omens: 5, events: 5, forms: 3 },
  Recipe { diners: 3, passersby: 4, omens: 5, events: 6, forms: 5 },
  Recipe { diners: 4, passersby: 4, omens: 6, events: 6, forms: 8 },
  Recipe { diners: 4, passersby: 5, omens: 6, events: 7, forms: 8 },
  Recipe { diners: 4, passersby: 5, omens: 7, events: 7, forms: 5, has_and: true },
  Recipe { diners: 5, passersby: 5, omens: 8, events: 8, forms: 8, has_and: true },
]

// The table at this position on the menu, as the evening with this seed deals it. The book keeps
// only seeds, so what a seed deals mustn't ever change.
pub fn deal_again(seed: Int, course: Size) -> Party {
  var rng = random.new(seed)
  for recipe in menu[..course] { _ = deal(recipe, edit rng) }
  deal(menu[course], edit rng)
}

// This keeps trying, so a recipe has to be one that some weeks can suit.
pub fn deal(recipe: Recipe, edit rng: Rng) -> Party {
  loop {
    if try_deal(recipe, edit rng) is some(party) { return party }
  }
}

fn try_deal(recipe: Recipe, edit rng: Rng) -> Party? {
  omens = shuffled(Omen.all, edit rng)[..recipe.omens]
  fortune = fortune_for(recipe, omens, edit rng)

  // Every diner has the omens that the fortune names, and at least three, so that some mislead.
  common = omens[..if recipe.has_and { 4 } else { 3 }]
  var weeks = List<Week>()
  for _ in 0..recipe.diners {
    events = padded(common, recipe.events, omens, edit rng)
    weeks.push(try arranged(events, fortune, is_true: true, edit rng))
  }

  // One passerby goes without one of those, so there's always a simple fortune that scores.
  others = omens.filter(omen => omen != common.last())
  odd_events = padded(common[..common.size - 1], recipe.events, others, edit rng)
  var outside: List<Week> = [try arranged(odd_events, fortune, is_true: false, edit rng)]
  for at in 1..recipe.passersby {
    events = weeks[at % weeks.size].days.flat_map(day => day)
    outside.push(try arranged(events, fortune, is_true: false, edit rng))
  }

  rng.shuffle(edit outside)
  cast = shuffled(names, edit rng)
  Party.checked(people(weeks, cast), people(outside, cast[weeks.size..]), fortune)
}

// The omens are in a random order, so the fortune takes the first few.
fn fortune_for(recipe: Recipe, omens: [Omen], edit rng: Rng) -> Fortune {
  first = forms[rng.below(recipe.forms)].about(omens[0], omens[1])
  if not recipe.has_and { return Fortune { first } }
  Fortune { first, second: forms[rng.below(recipe.forms)].about(omens[2], omens[3]) }
}

fn Form.about(self, omen: Omen, other: Omen) -> Prediction {
  Prediction { is_never: @is_never, omen, timing: Timing { link: @link, omen: other } }
}

// Adds random omens to `needed`, until there are `count` events.
fn padded(needed: [Omen], count: Int, omens: [Omen], edit rng: Rng) -> List<Omen> {
  var events = copy needed
  while events.size < count { events.push(omens[rng.below(omens.size)]) }
  events
}

// Looks for a way to spread these events over a week, so that the fortune turns out as asked.
fn arranged(events: [Omen], fortune: Fortune, is_true: Bool, edit rng: Rng) -> Week? {
  for _ in 0..tries_per_week {
    if scattered(events, edit rng) is some(week) and fortune.fits(week) == is_true { return week }
  }

  none
}

// Returns none if an event is left with no day that has room for it.
fn scattered(events: [Omen], edit rng: Rng) -> Week? {
  var week = Week.quiet()
  for omen in shuffled(events, edit rng) {
    var free = List<Day>()
    for day in 0..days_in_week {
      if week.days[day].size < max_events_a_day and not week.has(omen, day) { free.push(day) }
    }

    day = try rng.choice(free)
    week.days[day].push(omen)
  }

  week
}

fn people(weeks: [Week], cast: [Text]) -> List<Person> {
  List.filled_by(weeks.size, at => Person { name: cast[at], week: weeks[at] })
}

fn shuffled<T: Copy>(items: [T], edit rng: Rng) -> List<T> {
  var list = copy items
  rng.shuffle(edit list)
  list
}
