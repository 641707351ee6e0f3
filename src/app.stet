// The state of the interface to an evening, and what each key does to it. There are no ports here.
import extra/tui { Key }
import ./cookie { boldness, fits_every_diner, points_due, stars_lost }
import ./draft { Draft }
import ./evening { Evening }
import ./feedback { Feedback, ticks_to_reveal }
import ./fortune { Fortune }

pub type Page = title | table | paused | bill

pub type App {
  pub readonly page: Page = :title,
  pub readonly seed: Int,
  pub readonly evening: Evening,
  pub readonly feedback: Feedback = Feedback.new(),
  pub readonly has_quit: Bool = false,
}
  claim if @feedback.reveal_ticks > 0 { @evening.served() is not none }
  claim if @page is :bill { @evening.is_over() }

  // Until the bill, nothing that the player does can undo a cookie, change who's at a table or win
  // back time.
  claim every pub method {
    if old @page is not :bill { @evening.follows(old @evening) }
  }

  // Nothing happens at the table while the player can't see it.
  claim every pub method {
    if old @page is :title | :paused { identical(@evening, old @evening) }
  }

  // However a cookie comes to be served, it holds the fortune that was on the slip.
  claim every pub method {
    if (old @evening).served() is none and @evening.served() is some(cookie) {
      cookie.fortune() == (old @evening).draft.fortune()
    }
  }

  // No key takes time off the clock.
  claim every pub method except [tick] {
    @evening.ticks_left == old @evening.ticks_left or @evening.is_freshly_laid()
  }

  // Any other key, such as Ctrl-U, can change the slip, but can't serve it or move the game on.
  claim every pub method except [tick, press] {
    @evening.cookies == old @evening.cookies
      and @evening.course == old @evening.course
      and @feedback.reveals_as(old @feedback)
      and identical(self, App { ..old self, evening: @evening, feedback: @feedback })
  }

pub fn App.new(seed: Int) -> App {
  claim result.page is :title and result.evening.course == 0 and result.evening.is_freshly_laid()

  App { seed, evening: Evening.new(seed) }
}

spec fn App.is_writing(self) -> Bool { @page is :table and @evening.served() is none }

pub data Standing { score: Int, stars: Int }

// What the header shows. It mustn't give away a verdict that's still being revealed.
pub fn App.standing(self) -> Standing {
  claim if @feedback.is_revealed() and @evening.served() is some(cookie) {
    result.score
        == @evening.earlier_score()
          + points_due(cookie.fortune(), @evening.party, @evening.seconds_left())
      and result.stars == @evening.earlier_stars() - stars_lost(cookie.fortune(), @evening.party)
  } else {
    result.score == @evening.earlier_score() and result.stars == @evening.earlier_stars()
  }

  var score = @evening.score(), stars = @evening.stars()
  if @evening.served() is some(cookie) and not @feedback.is_revealed() {
    score -= cookie.points()
    if cookie.costs_a_star() { stars += 1 }
  }

  Standing { score, stars }
}

pub fn App.tick(edit self) {
  // The cookie only hardens while the table is showing.
  claim if old @page is not :table { identical(self, old self) }

  // It does harden then, and it's served just as the clock runs out.
  claim if (old self).is_writing() {
    @evening.ticks_left == max(old @evening.ticks_left - 1, 0)
      and (@evening.served() is not none) == (@evening.ticks_left == 0)
      and identical(@evening.draft, old @evening.draft)
      and identical(self, App { ..old self, evening: @evening })
  } else if old @page is :table {
    @feedback.reveal_ticks == min(old @feedback.reveal_ticks + 1, ticks_to_reveal)
      and @feedback.was_refused == old @feedback.was_refused
      and @feedback.shows_house == old @feedback.shows_house
      and identical(self, App { ..old self, feedback: @feedback })
  }

  if @page is not :table { return }
  if @evening.served() is none { @evening.tick() } else { @feedback.tick() }
}

pub fn App.press(edit self, key: Key) {
  // Enter serves a whole fortune, and no other key serves anything.
  claim if (old self).is_writing() {
    (@evening.served() is not none)
      == (key is :enter and (old @evening).draft.fortune() is not none)
  }

  // A pause or a refusal leaves the slip as it was.
  claim if key is :escape or @feedback.was_refused { identical(@evening, old @evening) }

  // Only Enter leaves a table, and only once its verdict has been shown.
  claim if old @page is :table {
    if key is :enter and (old @feedback).is_revealed() {
      if (old @evening).is_over() {
        @page is :bill and identical(@evening, old @evening)
      } else {
        @page is :table
          and @evening.course == old @evening.course + 1
          and @standing() == (old self).standing()
      }
    } else {
      @page == (if key is :escape { Page.paused } else { Page.table })
        and @evening.course == old @evening.course
        and @feedback.reveal_ticks == old @feedback.reveal_ticks
    }
  }

  // The player can always come to the table, and finds it just as it was left.
  claim if old @page is :title | :paused {
    (@page is :table) == (key is :enter or key is :escape and old @page is :paused)
      and (@page is :table or @page == old @page)
      and @feedback.reveals_as(old @feedback)
  }

  // Another evening starts afresh, on the next seed.
  claim if old @page is :bill {
    if key is :enter {
      @page is :table
        and @evening.course == 0
        and @evening.is_freshly_laid()
        and @seed == old @seed +% 1
    } else {
      @page is :bill and identical(@evening, old @evening)
    }
  }

  // Typing can't end the game by accident.
  claim @has_quit == (old @has_quit or old @page is not :table and key is :char('q' | 'Q'))

  @feedback.was_refused = false
  match (@page, key) {
    (:table, :escape) => @page = :paused
    (:table, _) => @press_at_table(key)
    (_, :char('q' | 'Q')) => @has_quit = true
    (:title, :enter) | (:paused, :enter | :escape) => @page = :table
    (:bill, :enter) => @start_again()
    else => {}
  }
}

fn App.start_again(edit self) {
  self = App { ..App.new(@seed +% 1), page: :table, has_quit: @has_quit }
}

fn App.press_at_table(edit self, key: Key) {
  if @evening.served() is none { return @write(key) }
  is_dismissed = @feedback.press(key)
  if not is_dismissed { return }
  if @evening.is_over() { @page = :bill } else { @evening.next_table() }
}

fn App.write(edit self, key: Key) {
  if key is not :enter { return @evening.draft.press(key) }
  @evening.serve()
  @feedback.was_refused = @evening.served() is none
}

pub fn App.clear_slip(edit self) {
  claim if (old self).is_writing() { @evening.draft.is_blank() }

  @feedback.was_refused = false
  if @page is :table and @evening.served() is none { @evening.draft = Draft.new() }
}

spec fn App.has_judged(self, fortune: Fortune) -> Bool {
  @feedback.is_revealed() and @evening.served() is some(cookie) and cookie.fortune() == fortune
}

pub proof fn only_a_false_fortune_is_punished(app: App, fortune: Fortune) {
  require app.has_judged(fortune)
  claim if fits_every_diner(fortune, app.evening.party) {
    app.standing().score >= app.evening.earlier_score()
      and app.standing().stars == app.evening.earlier_stars()
  } else {
    app.standing().score == app.evening.earlier_score()
      and app.standing().stars == app.evening.earlier_stars() - 1
  }
}

// Two players come to the same table with the same score, and take any time over their fortunes.
pub proof fn the_bolder_player_leads(one: App, bold: Fortune, other: App, timid: Fortune) {
  require identical(one.evening.party, other.evening.party)
  require one.evening.earlier_score() == other.evening.earlier_score()
  require one.has_judged(bold), other.has_judged(timid), fits_every_diner(bold, one.evening.party)
  require boldness(bold, one.evening.party) > boldness(timid, one.evening.party)
  claim one.standing().score > other.standing().score
}
