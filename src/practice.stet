// A table from the book, laid again with no clock, stars or score.
import extra/tui { Key }
import ./book { Sitting }
import ./cookie { Cookie, bake, boldness, fits_every_diner }
import ./draft { Draft }
import ./feedback { Feedback }
import ./party { Party, deal_again }

pub type Practice {
  pub readonly sitting: Sitting,
  pub readonly course: Size,
  pub readonly party: Party,
  pub readonly draft: Draft = Draft.new(),
  // The latest try, until the player takes it back to edit.
  pub readonly served: Cookie? = none,
  pub readonly feedback: Feedback = Feedback.new(),
  pub readonly shows_rules: Bool = false,
}
  // A try is the fortune on the slip, judged as in an evening.
  claim if @served is some(cookie) {
    @draft.fortune() is some(fortune) and cookie == bake(fortune, @party, 0)
  }

  claim if @feedback.reveal_ticks > 0 { @served is not none }

  // The table stays as it was laid.
  claim every pub method {
    identical(@party, old @party) and @sitting == old @sitting and @course == old @course
  }

  // Nothing hardens, and a verdict's words can't be cleared.
  claim every pub method except [press] {
    @served == old @served and if @served is not none { identical(@draft, old @draft) }
  }

pub fn Practice.new(sitting: Sitting, course: Size) -> Practice {
  Practice { sitting, course, party: deal_again(sitting.seed, course) }
}

pub fn Practice.is_solved(self) -> Bool {
  claim result
    == (@served is not none
      and @draft.fortune() is some(fortune)
      and fits_every_diner(fortune, @party)
      and boldness(fortune, @party) == @party.passersby.size)

  @served is some(cookie) and cookie.solves(@party.passersby.size)
}

pub fn Practice.tick(edit self) {
  claim identical(@draft, old @draft)

  if @served is not none and not @shows_rules { @feedback.tick() }
}

pub fn Practice.press(edit self, key: Key) {
  // Enter serves a whole fortune, and no other key serves anything.
  claim if old @served is none and not old @shows_rules {
    (@served is not none) == (key is :enter and (old @draft).fortune() is not none)
  }

  // The words that were served are the ones that come back.
  claim if old @served is not none or @served is not none { identical(@draft, old @draft) }

  if @shows_rules { return @hide_rules() }
  @feedback.was_refused = false
  if key is :char('?') {
    @shows_rules = true
  } else if @served is none {
    if key is :enter { @serve() } else { @draft.press(key) }
  } else {
    is_dismissed = @feedback.press(key)
    if is_dismissed { @served = none }
  }
}

fn Practice.serve(edit self) {
  if @draft.fortune() is some(fortune) { @served = bake(fortune, @party, 0) }
  @feedback.was_refused = @served is none
}

pub fn Practice.clear_slip(edit self) {
  if @shows_rules { return @hide_rules() }
  @feedback.was_refused = false
  if @served is none { @draft = Draft.new() }
}

pub fn Practice.hide_rules(edit self) { @shows_rules = false }
