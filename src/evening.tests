import crc
import ./draft { sentence }
import ./party { deal_again }
import ./samples { typed }

// Nothing can happen on an earlier day than its own first one.
const impossible = "sing until sing"

fn Evening.write(edit self, keys: Str) {
  @draft = typed(keys)
  @serve()
}

fn Evening.wait(edit self, ticks: Int) {
  for _ in 0..ticks { @tick() }
}

test "the house's fortunes win a whole evening" (seed: Int) {
  var evening = Evening.new(seed)
  for course in 0..8 {
    expect evening.course == course and not evening.is_over()
    evening.wait(100)
    evening.write(sentence(evening.party.house_fortune))
    evening.next_table()
  }

  expect evening.is_over() and evening.stars() == 3 and evening.score() == 33 * 100 + 8 * 80
}

test "three false fortunes end the evening" {
  var evening = Evening.new(1)
  for stars in reverse 0..3 {
    evening.write(impossible)
    expect evening.stars() == stars and evening.is_over() == (stars == 0)
    evening.next_table()
  }

  expect evening.course == 2 and evening.score() == 0
}

test "a cookie hardens after 90 seconds, and an empty one costs a star" {
  var evening = Evening.new(1)
  evening.draft = typed("lose before")
  evening.wait(899)
  expect evening.served() is none and evening.seconds_left() == 1
  evening.wait(50)
  expect evening.cookies == [Cookie.empty] and evening.stars() == 2
}

test "a whole fortune is served when time runs out" {
  var evening = Evening.new(1)
  evening.draft = typed(sentence(evening.party.house_fortune))
  evening.wait(900)
  expect evening.score() == 300 and evening.stars() == 3
}

test "a typo after a whole fortune makes an empty cookie when time runs out" {
  var evening = Evening.new(1)
  evening.draft = typed("{sentence(evening.party.house_fortune)} x")
  evening.wait(900)
  expect evening.cookies == [Cookie.empty]
}

test "a table can't be skipped, or served twice" {
  var evening = Evening.new(1)
  evening.write("lose before")
  evening.next_table()
  expect evening.course == 0 and evening.served() is none

  evening.write(impossible)
  evening.write(sentence(evening.party.house_fortune))
  expect evening.score() == 0 and evening.stars() == 2
}

test "each of an evening's tables can be dealt again from its seed" (seed: Int) {
  var evening = Evening.new(seed)
  for course in 0..8 {
    expect deal_again(seed, course) == evening.party
    evening.write(sentence(evening.party.house_fortune))
    evening.next_table()
  }
}

// If this fails, the evenings in everyone's books would be practiced at other tables.
test "seeds deal what they dealt before there was a book" {
  var checksum: u32 = 0
  for seed in [0, 1, 7, 20, 999_999, -1, Int.max_value(), Int.min_value()] {
    var evening = Evening.new(seed)
    for _ in 0..8 {
      party = evening.party
      for person in party.diners + party.passersby {
        days = person.week.days.map(events => events.map(omen => omen.name).join(" "))
        checksum = crc.crc32(checksum, "{person.name}: {days.join(",")}")
      }

      checksum = crc.crc32(checksum, sentence(party.house_fortune))
      evening.write(sentence(party.house_fortune))
      evening.next_table()
    }
  }

  expect checksum == 4_059_692_449
}
