import ./party { Person }
import ./samples { typed, week_of, will }

fn person(days: Str) -> Person { Person { name: "Bo", week: week_of(days) } }

fn baked(keys: Str, seconds_left: Seconds) -> Cookie {
  diners = [person("lose, meet, sing"), person(", lose, , meet")]
  passersby = [person("lose meet"), person("meet, lose"), person("lose")]
  party = Party.checked(diners, passersby, will(:lose, :before, :meet)) else panic("it can be won")
  bake(typed(keys).fortune() else panic("it's a fortune"), party, seconds_left)
}

test "each passerby that a fortune misses is worth 100, and each second left is worth 1" {
  expect baked("meet", 90).points() == 190
  expect baked("lose before meet", 0).points() == 300
  expect baked("lose before meet", 42).points() == 342
}

test "a fortune that fits everyone earns nothing, and keeps its star" {
  expect baked("lose", 90).points() == 0 and not baked("lose", 90).costs_a_star()
}

test "a fortune that fails one diner earns nothing, and costs a star" {
  expect baked("sing", 90).points() == 0 and baked("sing", 90).costs_a_star()
}
