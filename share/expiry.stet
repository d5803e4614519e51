// When a confirmation stops counting. That's always at midnight in UTC, so only the day matters.
import time
import ./stages { Fact }

// Days in UTC, counted from January 1, 1970.
pub type Day = time.DayNumber

// No confirmation is older than this, so on this day nothing has expired.
pub const first_day: Day = -719_528

pub fn day_of(now: Moment) -> Day { time.date(now).day_number() }

// The first day on which a word that was given on `given` no longer counts, if there is one.
pub fn expires_on(fact: Fact, given: Day) -> Day? { Day.of(given + try fact.lifetime) }

pub fn has_expired(fact: Fact, given: Day, today: Day) -> Bool {
  claim result == (fact.lifetime is some(lifetime) and today - given >= lifetime)
  claim if today == first_day { not result }

  expires_on(fact, given) is some(day) and day <= today
}
