// The days of a year, with their ISO week numbers. almanac.py answers the port.
import time

// These are the years that Python's datetime has.
pub type Year = Int where 1 <= it <= 9999
pub type Week = Int where 1 <= it <= 53
pub type Weekday = monday | tuesday | wednesday | thursday | friday | saturday | sunday

pub data Day { date: time.Date, weekday: Weekday, week: Week }

pub port Almanac {
  days(year: Year) readonly -> List<Day>
}

pub type WrongDays {}

WrongDays is Shown {
  fn text(self) -> LogLine {
    "Python's calendar didn't give each day of the year once, in order"
  }
}

pub spec fn is_in_order(days: [Day]) -> Bool {
  every later in 0..days.size {
    every earlier in 0..later { days[earlier].date < days[later].date }
  }
}

// Nothing is proved about Python, and a repeated day would be dealt twice, so this checks the
// dates.
pub fn days_of(year: Year) -> List<Day> {
  claim if succeeds { is_in_order(result) }

  days = Almanac.days(year)
  first = time.Date { year, month: 1, day: 1 }
  last = time.Date { year, month: 12, day: 31 }
  if days.map(day => day.date) != first.through(last) { fail WrongDays {} }
  days
}
