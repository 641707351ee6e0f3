// What a table shows in answer to Enter, in an evening or in practice: a refusal, or else the week
// playing out and then the verdict.
import extra/tui { Key }
import ./week { days_in_week }

// Once a cookie is served, the week plays out at this pace.
const ticks_per_day = 3
pub const ticks_to_reveal = days_in_week * ticks_per_day

type RevealTicks = Int where 0 <= it <= ticks_to_reveal

pub type Feedback {
  // Enter was the last key, and the slip didn't hold a whole fortune.
  pub was_refused: Bool = false,
  pub readonly reveal_ticks: RevealTicks = 0,
  // After the reveal, the timelines can show the house's fortune in place of the player's.
  pub readonly shows_house: Bool = false,
}
  claim if @shows_house { @reveal_ticks == ticks_to_reveal }

pub fn Feedback.new() -> Feedback { Feedback {} }

// Whether the two are at the same point of the reveal, and show the same fortune.
pub spec fn Feedback.reveals_as(self, other: Feedback) -> Bool {
  @reveal_ticks == other.reveal_ticks and @shows_house == other.shows_house
}

pub fn Feedback.days_revealed(self) -> Int { @reveal_ticks / ticks_per_day }

pub fn Feedback.is_revealed(self) -> Bool { @reveal_ticks == ticks_to_reveal }

// A tick passes after the cookie has been served.
pub fn Feedback.tick(edit self) {
  if not @is_revealed() { @reveal_ticks += 1 }
}

// A key is pressed after the cookie has been served. Returns true if it dismisses the verdict.
// Keys do nothing during the reveal, so that a player who's still typing when time runs out
// doesn't skip the verdict.
pub fn Feedback.press(edit self, key: Key) -> Bool {
  if not @is_revealed() { return false }
  if key is :tab { @shows_house = not @shows_house }
  if key is :enter { self = Feedback.new() }
  key is :enter
}
