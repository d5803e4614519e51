// The days on which people say that things happened.
import calls
import time

pub fn name(day: time.Date) -> Text {
  "{time.month_names[day.month - 1][..3]} {day.day}, {day.year}"
}

// The server doesn't know the user's time zone, so a day has come once it has begun anywhere.
pub fn has_come(day: time.Date, now: Moment) -> Bool { day.start_of_day() <= now + 14h }

pub fn check_is_past(day: time.Date, now: Moment) {
  if not has_come(day, now) {
    fail calls.invalid("That day hasn't come yet.", field: "day")
  }

  // A browser reads a year that's typed as 27 as the year 27.
  if day.year < 2000 {
    fail calls.invalid("Enter a year from 2000 on.", field: "day")
  }
}
