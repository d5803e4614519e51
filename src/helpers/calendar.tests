// Names days, and moves the clock to them. Scenes start on March 1, 2027.
import time
import server/scenarios { checkpoint, move_clock }

pub fn february(day: Int) -> time.Date { time.Date.of(2027, 2, day) else panic("no such day") }
pub fn march(day: Int) -> time.Date { time.Date.of(2027, 3, day) else panic("no such day") }
pub fn april(day: Int) -> time.Date { time.Date.of(2027, 4, day) else panic("no such day") }

// No background work has had a turn when this returns.
pub fn set_clock(moment: Moment) { move_clock(Duration.from_ms(moment.ms() - checkpoint().at)) }

pub fn skip_to(day: time.Date) { set_clock(day.start_of_day()) }
