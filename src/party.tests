import ./samples { week_of, will }

fn dealt(recipe: Recipe, seed: Int) -> Party {
  var rng = random.new(seed)
  deal(recipe, edit rng)
}

test "every table on the menu is dealt as its recipe says" (seed: Int) {
  for recipe in menu {
    party = dealt(recipe, seed)
    everyone = party.diners + party.passersby
    expect party.diners.size == recipe.diners and party.passersby.size == recipe.passersby
    expect Set.of(everyone.map(person => person.name)).size == everyone.size
    expect everyone.all(person => person.week.days.sum(day => day.size) == recipe.events)
    expect everyone.all(person => person.week.days.all(day => Set.of(day).size == day.size))
  }
}

test "a fortune of one omen always scores, but never gets full marks" (seed: Int) {
  for recipe in menu {
    party = dealt(recipe, seed)
    var best = 0
    for omen in Omen.all {
      for is_never in [false, true] {
        simple = Fortune { first: Prediction { is_never, omen } }
        if party.diners.all(diner => simple.fits(diner.week)) {
          best = max(best, party.passersby.count(passerby => not simple.fits(passerby.week)))
        }
      }
    }

    expect best == 1
  }
}

test "a deal seldom has to start over" {
  var rng = random.new(1)
  for recipe in menu {
    var dealt_count = 0
    for _ in 0..50 {
      if try_deal(recipe, edit rng) is not none { dealt_count += 1 }
    }

    expect dealt_count >= 25
  }
}

test "a seed repeats its table, and another seed doesn't" {
  expect dealt(menu[3], 7) == dealt(menu[3], 7) and dealt(menu[3], 7) != dealt(menu[3], 8)
}

test "a table that the house's fortune doesn't win is refused" {
  fits = Person { name: "Ada", week: week_of("lose, meet") }
  misses = Person { name: "Bo", week: week_of("lose meet") }
  fortune = will(:lose, :before, :meet)
  expect Party.checked([fits], [misses], fortune) is not none
  expect Party.checked([fits, misses], [misses], fortune) is none
  expect Party.checked([fits], [fits], fortune) is none
  expect Party.checked([fits], [], fortune) is none
}

test "a later table can call for any form of fortune" {
  var seen = Set<Form>()
  for seed in 0..100 {
    prediction = dealt(menu[5], seed).house_fortune.first
    timing = prediction.timing else panic("the house's fortunes are about timing")
    seen.add(Form { link: timing.link, is_never: prediction.is_never })
  }

  expect seen.size == 8
}
