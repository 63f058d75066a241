// Helpers that the other tests share.
import time
import ./almanac { Day, Weekday }
import ./rota { Count, Tally }
import ./times { Hours }

// This doesn't ask Python.
pub fn day_at(text: Str) -> Day {
  date = time.Date.parse(text) else panic("that's a date")
  Day { date, weekday: Weekday.all[date.weekday() - 1], week: date.iso_week().1 }
}

pub fn hours_at(text: Str) -> Hours { Hours.read(text) else panic("those are hours") }

// Three ordinary sessions and a popular evening, every day.
pub const four_a_day = `{"hours":"07:00-10:00"},{"hours":"10:00-13:00"},{"hours":"13:00-17:00"},`
  + `{"hours":"17:00-21:00","popular":true}`

pub const evenings = `{"hours":"17:00-21:00","popular":true}`
pub const mornings = `{"hours":"07:00-10:00"}`

pub const tuesday_leak = `{"dates":"2027-01-05","reason":"Leak"}`

pub fn with_evenings(had: Size) -> Tally { Tally { popular: Count { had } } }

// Each argument but the name is the inside of a JSON list.
pub fn building_file(
  sessions: Str,
  households: Str,
  closures: Str = "",
  name: Str = "Linden",
) -> Text {
  `{"name":"`
    + name
    + `","sessions":[`
    + sessions
    + `],"households":[`
    + households
    + `],"closures":[`
    + closures
    + "]}"
}

// Households with no wishes, one for each letter.
pub fn named(letters: Str) -> Text {
  letters.char_list().map(letter => `{"name":"` + "{letter}" + `"}`).join(",")
}

// `when` is the inside of the household's list of regular times.
pub fn with_regular(name: Str, when: Str) -> Text {
  `{"name":"` + name + `","regular":[` + when + "]}"
}

pub fn days_from(first: Str, count: Size) -> List<Day> {
  start = day_at(first).date
  List.filled_by(count, n => day_at("{start.plus_days(n) else panic("that's in the calendar")}"))
}
