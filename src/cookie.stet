// What a fortune earns at a table.
import ./fortune { Fortune, comes_true }
import ./party { Party }

pub const seconds_to_harden = 90

// This is more than all the seconds on the clock, so haste never beats boldness.
pub const points_per_passerby = 100

pub type Seconds = Int where 0 <= it <= seconds_to_harden

pub type Cookie =
  | empty           // It hardened with no whole fortune inside.
  | wrong(Fortune)  // The fortune is false for a diner.
  | right(Fortune, Earnings)

// `missed` counts the passersby that the fortune is false for.
pub data Earnings { missed: u8, time_bonus: Seconds }

pub fn Cookie.points(self) -> Int {
  :right(_, earnings) = self else return 0
  Int(earnings.missed) * points_per_passerby + earnings.time_bonus
}

pub fn Cookie.costs_a_star(self) -> Bool { self is not :right(_, _) }

// Whether its fortune fits all the diners, and none of this many passersby.
pub fn Cookie.solves(self, passersby: Int) -> Bool {
  self is :right(_, earnings) and earnings.missed == passersby
}

pub fn Cookie.fortune(self) -> Fortune? {
  match self {
    :empty => none
    :wrong(fortune) | :right(fortune, _) => fortune
  }
}

pub spec fn fits_every_diner(fortune: Fortune, party: Party) -> Bool {
  every diner in party.diners { comes_true(fortune, diner.week) }
}

pub spec fn boldness(fortune: Fortune, party: Party) -> Int {
  party.passersby.count(passerby => not comes_true(fortune, passerby.week))
}

// The points that the rules promise for a cookie with this inside.
pub spec fn points_due(inside: Fortune?, party: Party, seconds_left: Int) -> Int {
  fortune = inside else return 0
  if fits_every_diner(fortune, party) and boldness(fortune, party) > 0 {
    100 * boldness(fortune, party) + seconds_left
  } else {
    0
  }
}

pub spec fn stars_lost(inside: Fortune?, party: Party) -> Int {
  if inside is some(fortune) and fits_every_diner(fortune, party) { 0 } else { 1 }
}

pub fn bake(fortune: Fortune, party: Party, seconds_left: Seconds) -> Cookie {
  claim result.fortune() == fortune
  claim result.costs_a_star() == not fits_every_diner(fortune, party)
  claim result.points()
    == if fits_every_diner(fortune, party) and boldness(fortune, party) > 0 {
      100 * boldness(fortune, party) + seconds_left
    } else {
      0
    }

  if not party.diners.all(diner => fortune.fits(diner.week)) { return :wrong(fortune) }
  missed = party.passersby.count(passerby => not fortune.fits(passerby.week))

  // Without this, a fortune that's true of anyone would earn the whole clock at every table.
  time_bonus = if missed > 0 { seconds_left } else { 0 }
  :right(fortune, Earnings { missed: u8(missed), time_bonus })
}

pub proof fn bolder_scores_more(
  party: Party,
  bold: Fortune,
  timid: Fortune,
  slow: Seconds,
  quick: Seconds,
) {
  require fits_every_diner(bold, party), boldness(bold, party) > boldness(timid, party)
  claim bake(bold, party, slow).points() > bake(timid, party, quick).points()
}

pub proof fn every_table_can_be_won(party: Party, seconds_left: Seconds) {
  claim not bake(party.house_fortune, party, seconds_left).costs_a_star()
  claim bake(party.house_fortune, party, seconds_left).points() >= 100 * party.passersby.size
}
