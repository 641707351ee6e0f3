// One game: a row of tables, each with one cookie.
import random { Rng }
import ./cookie { Cookie, Seconds, bake, points_due, seconds_to_harden, stars_lost }
import ./draft { Draft }
import ./party { Party, deal, menu }
import ./tally

// Time passes in ticks, so the clock stops whenever nobody calls `tick`.
pub const ticks_per_second = 10
pub const ticks_to_harden = seconds_to_harden * ticks_per_second

type Ticks = Int where 0 <= it <= ticks_to_harden

pub type Evening {
  rng: Rng,
  // The table's position on the menu.
  pub readonly course: Size = 0,
  pub readonly party: Party,
  pub draft: Draft = Draft.new(),
  pub readonly ticks_left: Ticks = ticks_to_harden,
  // The cookies that have been served, which are all that the score and the stars depend on.
  pub readonly cookies: List<Cookie> = [],
}
  // Each earlier table has had exactly one cookie, and this one has had at most one.
  claim @course < menu.size and @course <= @cookies.size <= @course + 1

  // No table is laid after the last star has gone.
  claim @cookies[..@course].count(cookie => cookie.costs_a_star()) < 3

  // This table's cookie was judged by this party, and by the time that's still on the clock.
  claim if @cookies.get(@course) is some(cookie) {
    cookie.points() == points_due(cookie.fortune(), @party, @ticks_left.ceil_div(10))
      and cookie.costs_a_star() == (stars_lost(cookie.fortune(), @party) == 1)
  }

// The score and the stars that the player came to this table with.
pub spec fn Evening.earlier_score(self) -> Int {
  @cookies[..@course].sum(cookie => cookie.points())
}

pub spec fn Evening.earlier_stars(self) -> Int {
  3 - @cookies[..@course].count(cookie => cookie.costs_a_star())
}

// The table has no cookie yet, a blank slip and all of its 90 seconds.
pub spec fn Evening.is_freshly_laid(self) -> Bool {
  @cookies.size == @course and @draft.is_blank() and @ticks_left == 900
}

// Whether one fair step leads from `earlier` to this. No cookie is taken back, and a table keeps
// its party until it has had a cookie and the next one is laid.
pub spec fn Evening.follows(self, earlier: Evening) -> Bool {
  if @course != earlier.course {
    @course == earlier.course + 1 and @cookies == earlier.cookies and @is_freshly_laid()
  } else if earlier.served() is none {
    @cookies[..@course] == earlier.cookies
      and identical(@party, earlier.party)
      and @ticks_left <= earlier.ticks_left
  } else {
    identical(self, earlier)
  }
}

pub fn Evening.new(seed: Int) -> Evening {
  claim result.course == 0 and result.is_freshly_laid()

  var rng = random.new(seed)
  party = deal(menu[0], edit rng)
  Evening { rng, party }
}

pub fn Evening.score(self) -> Int {
  claim result
    == @earlier_score()
      + if @served() is some(cookie) {
        points_due(cookie.fortune(), @party, @seconds_left())
      } else {
        0
      }

  tally.score(@cookies)
}

pub fn Evening.stars(self) -> Int {
  claim 0 <= result <= 3
  claim result
    == @earlier_stars()
      - if @served() is some(cookie) { stars_lost(cookie.fortune(), @party) } else { 0 }

  tally.stars(@cookies)
}

pub fn Evening.seconds_left(self) -> Seconds {
  // A second counts until its last tick is gone.
  claim 10 * (result - 1) < @ticks_left <= 10 * result

  @ticks_left.ceil_div(ticks_per_second)
}

// This table's cookie, once it has been served.
pub fn Evening.served(self) -> Cookie? { @cookies.get(@course) }

pub fn Evening.is_over(self) -> Bool {
  claim result == (@served() is not none and (@stars() == 0 or @course == 7))

  tally.is_finished(@cookies)
}

// Bakes the fortune on the slip, if it's a whole one and this table is still waiting.
pub fn Evening.serve(edit self) {
  claim @cookies
    == if (old self).served() is none and (old self).draft.fortune() is some(fortune) {
      old @cookies + [bake(fortune, old @party, (old self).seconds_left())]
    } else {
      old @cookies
    }

  claim identical(self, Evening { ..old self, cookies: @cookies })

  if @served() is none and @draft.fortune() is some(fortune) {
    @cookies.push(bake(fortune, @party, @seconds_left()))
  }
}

// When time runs out, the cookie goes to the table with whatever is on the slip.
pub fn Evening.tick(edit self) {
  claim if (old self).served() is not none {
    identical(self, old self)
  } else {
    @ticks_left == max(old @ticks_left - 1, 0)
  }

  claim @cookies
    == if (old self).served() is not none or @ticks_left > 0 {
      old @cookies
    } else if (old self).draft.fortune() is some(fortune) {
      old @cookies + [bake(fortune, old @party, 0)]
    } else {
      old @cookies + [Cookie.empty]
    }

  claim identical(self, Evening { ..old self, cookies: @cookies, ticks_left: @ticks_left })

  if @served() is not none { return }
  if @ticks_left > 0 { @ticks_left -= 1 }
  if @ticks_left == 0 {
    @serve()
    if @served() is none { @cookies.push(:empty) }
  }
}

pub fn Evening.next_table(edit self) {
  claim @cookies == old @cookies
  claim if (old self).served() is none or (old self).is_over() {
    identical(self, old self)
  } else {
    @course == old @course + 1
      and @is_freshly_laid()
      and @earlier_score() == (old self).score()
      and @earlier_stars() == (old self).stars()
  }

  if @served() is none or @is_over() { return }
  @party = deal(menu[@course + 1], edit @rng)
  @course += 1
  @draft = Draft.new()
  @ticks_left = ticks_to_harden
}
