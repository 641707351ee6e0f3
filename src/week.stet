// What can happen to someone in the coming week.

// Each verb has four letters, so that two fit in a day of a timeline, and its own initial, so that
// one key picks it.
pub table Omen | object: Str {
  lose         | "something"
  meet         | "a stranger"
  find         | "a coin"
  sing         | "in public"
  hear         | "a secret"
  ride         | "a train"
  kiss         | "someone"
  burn         | "the rice"
}

pub const days_in_week = 7
pub const last_day = days_in_week - 1

// A timeline has no room for more, and an event that isn't shown mustn't be judged.
pub const max_events_a_day = 2

// A day of the week, counted from Monday.
pub type Day = Int where 0 <= it <= last_day

// What happens on one day. The order means nothing.
pub type Events = List<Omen> where it.size <= max_events_a_day

pub data Week { days: [Events; days_in_week] }

pub fn Week.quiet() -> Week { Week { days: [[], [], [], [], [], [], []] } }

pub fn Week.has(self, omen: Omen, day: Day) -> Bool { @days[day].has(omen) }
