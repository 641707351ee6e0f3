// What an evening's cookies add up to, whether it's in play or in the book.
import ./cookie { Cookie }
import ./party { menu }

pub const starting_stars = 3

pub fn score(cookies: [Cookie]) -> Int { cookies.sum(cookie => cookie.points()) }

pub fn stars(cookies: [Cookie]) -> Int {
  starting_stars - cookies.count(cookie => cookie.costs_a_star())
}

// An evening ends with its last star or its last table.
pub fn is_finished(cookies: [Cookie]) -> Bool { stars(cookies) <= 0 or cookies.size == menu.size }
