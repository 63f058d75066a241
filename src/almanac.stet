// The days of a year, with their ISO week numbers. almanac.py answers the port.
import time

// These are the years that Python's datetime has.
pub type Year = Int where 1 <= it <= 9999
pub type Week = Int where 1 <= it <= 53
pub type Weekday = monday | tuesday | wednesday | thursday | friday | saturday | sunday

pub data Day { date: time.Date, weekday: Weekday, week: Week }

pub port Almanac {
  days(year: Year) readonly -> List<Day>
}

pub type WrongDays {}

WrongDays is Shown {
  fn text(self) -> LogLine {
    "Python's calendar didn't give each day of the year once, in order, with its weekday and week"
  }
}

pub spec fn is_in_order(days: [Day]) -> Bool {
  every later in 0..days.size {
    every earlier in 0..later { days[earlier].date < days[later].date }
  }
}

pub spec fn is_whole_year(days: [Day], year: Year) -> Bool {
  every date: time.Date {
    (date.year == year) == any day in days { day.date == date }
  }
}

pub spec fn is_as_in_calendar(day: Day) -> Bool {
  day.weekday == Weekday.all[day.date.weekday() - 1] and day.week == day.date.iso_week().1
}

// Nothing is proved about Python, so this checks its answer. A repeated day would be dealt twice,
// and a wrong weekday or week would give a household a session that it ruled out.
pub fn days_of(year: Year) -> List<Day> {
  claim if succeeds { is_in_order(result) }
  claim if succeeds { is_whole_year(result, year) }
  claim if succeeds {
    every day in result { is_as_in_calendar(day) }
  }

  days = Almanac.days(year)
  first = time.Date { year, month: 1, day: 1 }
  last = time.Date { year, month: 12, day: 31 }
  if days.map(day => day.date) != first.through(last) { fail WrongDays {} }
  for day in days {
    if Int(day.weekday) + 1 != day.date.weekday() or day.week != day.date.iso_week().1 {
      fail WrongDays {}
    }
  }

  days
}
