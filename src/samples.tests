// Helpers that the other tests share.
import time
import ./almanac { Day, Weekday }
import ./times { Hours }

// This doesn't ask Python.
pub fn day_at(text: Str) -> Day {
  date = time.Date.parse(text) else panic("that's a date")
  Day { date, weekday: Weekday.all[date.weekday() - 1], week: date.iso_week().1 }
}

pub fn hours_at(text: Str) -> Hours { Hours.read(text) else panic("those are hours") }
