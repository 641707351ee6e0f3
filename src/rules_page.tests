// What the rules page says, and that the game goes by it.
import ./draft { sentence }
import ./fortune { Fortune, Link }
import ./keys { escape }
import ./onlooker { follows_rule, keys_by_rules }
import ./player { Player }
import ./samples { every_prediction, every_week_of, main_words, read_aloud, typed, week_of, will }

fn expect_keys_give(keys: Str, fortune: Fortune) {
  slip = typed(keys).slip()
  expect read_aloud(slip.written + slip.suggested) == fortune
}

test "the rules say what each word of timing means" {
  var player = Player.new()
  player.types(escape)
  expect player.sees("before   on an earlier day: the same day doesn't count")
  expect player.sees("after    on a later day") and player.sees("when     on the same day")
  expect player.sees("until    every day before it first happens")
}

test "the title page and the pause show all of the rules, with nothing cut off" {
  (keys, hints) =
    each(("", "Enter start   B book   Q quit"), ("\r{escape}", "Enter resume   Q quit"))
  var player = Player.at_title(7)
  _ = player.frame()
  player.types(keys)
  expect player.frame().text().lines()[7..].map(line => Text(line.trim())) == [
    "You can see everyone's coming week, but not who will get the cookie.",
    "In the 90 seconds that it takes to harden, write one fortune that comes",
    "true for every diner, or lose one of your 3 stars. Be bold: each passerby",
    "that it's false for earns you 100 points. At each of tonight's 8 tables,",
    "there's a fortune that fits all the diners and none of the passersby.",
    "",
    "before   on an earlier day: the same day doesn't count",
    "after    on a later day",
    "when     on the same day",
    "until    every day before it first happens, which can't be on Monday",
    "never    not once, as in \"you will never sing in public until…\"",
    "and      joins two predictions, which both have to come true",
    "",
    "Type a fortune in full, or shorten it: af for \"after\", an for \"and\".",
    "One letter is enough for every other main word:",
    "l b m    you will lose something before you meet a stranger",
    hints,
  ]
}

test "each rule on that page agrees with the verdict, in every week of two omens" {
  link = each(Link.all)
  var player = Player.new()
  player.types(escape)
  page = player.frame().text()
  [rule] = page.lines().filter_map(line => line.trim().strip_prefix(link.name))
    else panic("there isn't one rule for {link}")
  for week in every_week_of(:sing, :kiss) {
    expect follows_rule(rule.trim(), "sing", "kiss", week) == will(:sing, link, :kiss).fits(week)
  }
}

test "the rules warn that until is false of what happens on Monday" {
  expect not will(:sing, :until, :kiss).fits(week_of("sing kiss"))
  var player = Player.new()
  player.types(escape)
  expect player.sees("can't be on Monday")
}

test "the rules say how to type after and and, which a lone a can't be trusted for" {
  var player = Player.new()
  player.types("m af s an n k{escape}")
  expect player.sees("af for \"after\"") and player.sees("an for \"and\"")
  player.types(escape)
  expect player.looks().slip
    == "you will meet a stranger after you sing in public and you will never kiss someone"
}

test "every fortune comes out on the slip when it's typed as the rules page teaches" {
  var player = Player.new()
  player.types(escape)
  page = player.frame().text()
  predictions = every_prediction()
  halves = predictions.map(first => {
    main_words(sentence(Fortune { first })).map(word => keys_by_rules(page, word)).join(" ")
  })

  joint = keys_by_rules(page, "and")
  for at, first in predictions {
    expect_keys_give(halves[at], Fortune { first })
    for other, second in predictions {
      expect_keys_give("{halves[at]} {joint} {halves[other]}", Fortune { first, second })
    }
  }
}
