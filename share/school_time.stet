// The school's calendar and clock, which hold wherever a guardian's device happens to be. Japan
// doesn't change its clocks, so one offset is enough.
import time { Date, TimeOfDay }

const ahead_of_utc = 9h

pub fn date(at: Moment) -> Date { time.date(at + ahead_of_utc) }
pub fn time_of_day(at: Moment) -> TimeOfDay { time.time_of_day(at + ahead_of_utc) }
pub fn moment(day: Date, of_day: TimeOfDay) -> Moment { day.at(of_day) - ahead_of_utc }
